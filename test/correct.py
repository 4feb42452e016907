#!/usr/bin/env python3
"""Has the built worker withdraw actions from all along a long queue after the site file has been
corrected, which would take minutes if it went through the queue for each."""
import json
import os
import socket
import subprocess
import sys
import threading

ROUNDS = int(sys.argv[1]) if len(sys.argv) > 1 else 100_000
PROGRAM, PORT = os.environ["PROGRAM"], int(os.environ["PORT"])
RUN = [PROGRAM, "run", "--site", "site.json", "--modem", f"127.0.0.1:{PORT}", "--state", "state"]


def write_site(gain_code, fire_needs):
    # The turnaround is so long that the first frame stays open throughout.
    probe = {
        "address": 1,
        "range_m": 100,
        "turnaround_ms": 3_600_000,
        "battery": {"allowance_mj": 10**9, "wake_mj": 300, "reply_byte_mj": 40},
        "settings": {"gain": gain_code, "delay": 2},
        "actions": {
            "sample": {"code": 1, "depends_on": ["gain"]},
            "voltage": {"code": 2, "depends_on": []},
            "fire": {"code": 3, "depends_on": fire_needs},
        },
    }
    modem = {"bits_per_second": 9600, "preamble_ms": 10}
    with open("site.json", "w") as file:
        json.dump({"modem": modem, "instruments": {"probe": probe}}, file)


def run(lines):
    """Gives a worker these lines, and returns its outcomes until the last line is queued."""
    with subprocess.Popen(RUN, stdin=subprocess.PIPE, stdout=subprocess.PIPE, text=True) as worker:
        watchdog = threading.Timer(60, worker.kill)
        watchdog.start()
        try:
            worker.stdin.write("".join(json.dumps(line) + "\n" for line in lines))
            worker.stdin.flush()
            outcomes = []
            for report in map(json.loads, worker.stdout):
                if report["status"] != "queued":
                    outcomes.append(report)
                elif report["id"] == lines[-1]["id"]:
                    return outcomes
            sys.exit("the worker didn't take every line")
        finally:
            watchdog.cancel()
            worker.kill()


def command(id, action):
    return {"id": id, "instrument": "probe", "run": action}


actions = ["voltage", "sample", "fire"]
lines = [command(f"{action}{number}", action) for number in range(ROUNDS) for action in actions]
with socket.create_server(("127.0.0.1", PORT)):
    write_site(1, [])
    assert run(lines) == []
    write_site(3, ["delay"])
    assert run([command("last", "voltage")]) == [
        {"id": line["id"], "status": "not_run", "reason": "site_changed"}
        for line in lines
        if line["run"] != "voltage"
    ]
