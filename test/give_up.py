#!/usr/bin/env python3
"""Has the built worker give up on a long queue, which mustn't take much longer than reading it.
Then it renames the instrument and sends the queue again, to get every outcome back."""
import json
import os
import socket
import subprocess
import time

COMMANDS = 300_000
PROGRAM, PORT = os.environ["PROGRAM"], int(os.environ["PORT"])
RUN = [PROGRAM, "run", "--site", "site.json", "--modem", f"127.0.0.1:{PORT}", "--state", "state"]


def write_site(allowance_mj, name="probe"):
    probe = {
        "address": 1,
        "range_m": 100,
        "turnaround_ms": 20,
        "battery": {"allowance_mj": allowance_mj, "wake_mj": 300, "reply_byte_mj": 40},
        "actions": {"sample": {"code": 1, "safe_to_repeat": True}},
    }
    modem = {"bits_per_second": 9600, "preamble_ms": 10, "frame_bytes": 15, "reach_m": 300}
    with open("site.json", "w") as file:
        json.dump({"modem": modem, "max_tries": 1000, "instruments": {name: probe}}, file)


def queue_commands():
    with subprocess.Popen(RUN, stdin=open("commands"), stdout=subprocess.PIPE) as worker:
        try:
            for _ in range(COMMANDS):
                assert b'"queued"' in worker.stdout.readline()
        finally:
            worker.kill()


def write_commands(name="probe"):
    with open("commands", "w") as file:
        for number in range(COMMANDS):
            print(json.dumps({"id": str(number), "instrument": name, "run": "sample"}), file=file)


write_commands()

# This modem never answers.
with socket.create_server(("127.0.0.1", PORT)):
    write_site(allowance_mj=10**9)
    started = time.monotonic()
    queue_commands()
    reading_seconds = time.monotonic() - started

    write_site(allowance_mj=0)
    output = subprocess.check_output(RUN, stdin=subprocess.DEVNULL, timeout=10 + 10 * reading_seconds)

    write_site(allowance_mj=0, name="sonde")
    write_commands(name="sonde")
    repeated = subprocess.check_output(RUN, stdin=open("commands"), timeout=10 + 10 * reading_seconds)

# A frame holds one command, so only the first was ever sent.
outcomes = [report for report in map(json.loads, output.splitlines()) if report["status"] != "queued"]
assert outcomes == [
    {"id": str(number), "status": "not_run" if number else "unknown", "reason": "battery"}
    for number in range(COMMANDS)
]
assert list(map(json.loads, repeated.splitlines())) == [
    {"id": report["id"], "status": "duplicate", "outcome": {"status": report["status"], "reason": "battery"}}
    for report in outcomes
]
