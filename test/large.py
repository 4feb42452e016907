#!/usr/bin/env python3
"""Gives the built worker a large queue for the largest site, over a fast and lossy link."""
import collections
import json
import os
import socket
import subprocess
import sys
import time

COMMANDS = int(sys.argv[1]) if len(sys.argv) > 1 else 100_000
PROGRAM, PORT = os.environ["PROGRAM"], int(os.environ["PORT"])


def write_site():
    instruments = {
        str(address): {
            "address": address,
            "range_m": 2 * address,
            "range_error_m": 1,
            "turnaround_ms": 20,
            "battery": {"allowance_mj": 10**9, "wake_mj": 300, "reply_byte_mj": 40},
            "settings": {"gain": 1},
            "actions": {"sample": {"code": 1, "safe_to_repeat": True}, "fire": {"code": 2}},
        }
        for address in range(256)
    }
    modem = {"bits_per_second": 10**6, "preamble_ms": 0, "frame_bytes": 255, "guard_ms": 8, "reach_m": 600}
    with open("site.json", "w") as file:
        json.dump({"modem": modem, "max_tries": 1000, "instruments": instruments}, file)


# Each instrument fires once, and then takes a sample after every 199 settings.
def command(number):
    turn, address = divmod(number, 256)
    if turn == 0:
        task = {"run": "fire"}
    elif turn % 200 == 0:
        task = {"run": "sample"}
    else:
        task = {"set": "gain", "value": number}
    return {"id": str(number), "instrument": str(address), **task}


def wait_for_simulator():
    for _ in range(600):
        try:
            return socket.create_connection(("127.0.0.1", PORT)).close()
        except ConnectionRefusedError:
            time.sleep(0.05)
    sys.exit("the simulator didn't start")


write_site()
with open("commands", "w") as file:
    file.writelines(json.dumps(command(number)) + "\n" for number in range(COMMANDS))

address = f"127.0.0.1:{PORT}"
simulate = [PROGRAM, "simulate", "--site", "site.json", "--listen", address, "--loss", "2"]
run = [PROGRAM, "run", "--site", "site.json", "--modem", address, "--state", "state"]
simulator = subprocess.Popen(simulate, stdout=open("sea", "w"))
try:
    wait_for_simulator()
    output = subprocess.check_output(run, stdin=open("commands"), timeout=600)
finally:
    simulator.kill()
    simulator.wait()

statuses = collections.defaultdict(list)
for report in map(json.loads, output.splitlines()):
    statuses[int(report["id"])].append(report["status"])

for number in range(COMMANDS):
    may_be_replaced = "set" in command(number) and "set" in command(number + 256)
    outcomes = ["done", "replaced"] if may_be_replaced else ["done"]
    assert statuses[number] in [["queued", outcome] for outcome in outcomes], (number, statuses[number])

fired = [line for line in open("sea") if "once" in line]
assert len(fired) == len(set(fired)) == 256
