"""What the scripts in this folder share. Each starts in an empty folder of its own."""
import contextlib
import json
import os
import socket
import subprocess
import sys
import threading
import time

PROGRAM, PORT = os.environ["PROGRAM"], int(os.environ["PORT"])
ADDRESS = f"127.0.0.1:{PORT}"
RUN = [PROGRAM, "run", "--site", "site.json", "--modem", ADDRESS, "--state", "state"]

# With this turnaround, an instrument's first frame stays open throughout a script.
HOUR_MS = 3_600_000


def instrument(allowance_mj=10**9, **fields):
    battery = {"allowance_mj": allowance_mj, "wake_mj": 300, "reply_byte_mj": 40}
    return {"address": 1, "range_m": 100, "turnaround_ms": 20, "battery": battery, **fields}


def write_site(instruments, **modem_fields):
    modem = {"bits_per_second": 9600, "preamble_ms": 10, **modem_fields}
    with open("site.json", "w") as file:
        json.dump({"modem": modem, "max_tries": 1000, "instruments": instruments}, file)


def command(id, instrument="probe", **fields):
    return {"id": id, "instrument": instrument, **fields}


def not_run(id, reason):
    return {"id": id, "status": "not_run", "reason": reason}


def without_queued(reports):
    return [report for report in reports if report["status"] != "queued"]


def silent_modem():
    """Takes the worker's connections, and never answers."""
    return socket.create_server(("127.0.0.1", PORT))


@contextlib.contextmanager
def simulator(*options):
    """Runs the simulator, which logs to the file `sea`."""
    simulate = [PROGRAM, "simulate", "--site", "site.json", "--listen", ADDRESS, *options]
    with open("sea", "w") as log, subprocess.Popen(simulate, stdout=log) as process:
        try:
            wait_for_simulator()
            yield
        finally:
            process.kill()


def wait_for_simulator():
    for _ in range(600):
        try:
            return socket.create_connection(("127.0.0.1", PORT)).close()
        except ConnectionRefusedError:
            time.sleep(0.05)
    sys.exit("the simulator didn't start")


def as_input(lines):
    return "".join(json.dumps(line) + "\n" for line in lines)


def run_worker(lines, timeout):
    """Gives a worker these lines, and returns all of its reports once it has exited with 0."""
    output = subprocess.check_output(RUN, input=as_input(lines), text=True, timeout=timeout)
    return list(map(json.loads, output.splitlines()))


@contextlib.contextmanager
def open_worker(stdin=subprocess.PIPE):
    """Starts a worker, and kills it afterwards."""
    with subprocess.Popen(RUN, stdin=stdin, stdout=subprocess.PIPE, text=True) as worker:
        try:
            yield worker
        finally:
            worker.kill()


@contextlib.contextmanager
def talk_to(worker, lines, timeout):
    """Gives a running worker these lines, and yields its next reports, which end at the timeout."""
    watchdog = threading.Timer(timeout, worker.kill)
    watchdog.start()
    try:
        worker.stdin.write(as_input(lines))
        worker.stdin.flush()
        yield map(json.loads, worker.stdout)
    finally:
        watchdog.cancel()
