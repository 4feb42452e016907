#!/usr/bin/env python3
"""Has the built worker hurry, expire and cancel a long queue, each of which would take minutes
if it went through the queue for every command."""
import json
import os
import socket
import subprocess
import threading

ROUNDS = 100_000
PROGRAM, PORT = os.environ["PROGRAM"], int(os.environ["PORT"])
RUN = [PROGRAM, "run", "--site", "site.json", "--modem", f"127.0.0.1:{PORT}", "--state", "state"]

# The turnaround is so long that the first frame stays open throughout.
probe = {
    "address": 1,
    "range_m": 100,
    "turnaround_ms": 3_600_000,
    "battery": {"allowance_mj": 10**9, "wake_mj": 300, "reply_byte_mj": 40},
    "settings": {"gain": 1},
    "actions": {"sample": {"code": 1}, "voltage": {"code": 2, "depends_on": []}},
}
with open("site.json", "w") as file:
    json.dump({"modem": {"bits_per_second": 9600, "preamble_ms": 10}, "instruments": {"probe": probe}}, file)


def command(id, **fields):
    return {"id": id, "instrument": "probe", **fields}


def exchange(worker, lines, count, timeout):
    """Gives the worker these lines, and returns its next `count` reports."""
    watchdog = threading.Timer(timeout, worker.kill)
    watchdog.start()
    try:
        worker.stdin.write("".join(json.dumps(line) + "\n" for line in lines))
        worker.stdin.flush()
        return [json.loads(worker.stdout.readline()) for _ in range(count)]
    finally:
        watchdog.cancel()


def ended(id, reason):
    return {"id": id, "status": "not_run", "reason": reason}


# Every third command expires, so they leave from all along the queue. The last setting takes along
# every gain and sample, and passes every voltage.
lines = []
for number in range(ROUNDS):
    lines.append(command(f"g{number}", set="gain", value=number))
    lines.append(command(f"s{number}", run="sample", expires_in_s=10))
    lines.append(command(f"v{number}", run="voltage"))
lines.append(command("u", set="gain", value=0, urgent=True))

with socket.create_server(("127.0.0.1", PORT)):
    with subprocess.Popen(RUN, stdin=subprocess.PIPE, stdout=subprocess.PIPE, text=True) as worker:
        try:
            exchange(worker, [command("first", run="voltage")], 1, 60)
            reports = exchange(worker, lines, 4 * ROUNDS + 1, 60)
            assert [report for report in reports if report["status"] != "queued"] == [
                ended(f"s{number}", "expired") for number in range(ROUNDS)
            ]

            ids = [f"g{number}" for number in range(ROUNDS)]
            ids += [f"v{number}" for number in reversed(range(ROUNDS))]
            reports = exchange(worker, [{"cancel": id} for id in ids], 2 * len(ids), 30)
            assert reports[::2] == [{"id": id, "status": "cancelling"} for id in ids]
            assert reports[1::2] == [ended(id, "cancelled") for id in ids]
        finally:
            worker.kill()
