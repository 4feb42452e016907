#!/usr/bin/env python3
"""Has the built worker leave out a long queue's settings, which mustn't take much longer than
reading them. A rejected line holds back every sample, so they all end without a frame."""
import json
import os
import socket
import subprocess
import sys
import time

ROUNDS = int(sys.argv[1]) if len(sys.argv) > 1 else 150_000
PROGRAM, PORT = os.environ["PROGRAM"], int(os.environ["PORT"])
ADDRESS = f"127.0.0.1:{PORT}"
RUN = [PROGRAM, "run", "--site", "site.json", "--modem", ADDRESS, "--state", "state"]

probe = {
    "address": 1,
    "range_m": 100,
    "turnaround_ms": 20,
    "battery": {"allowance_mj": 10**9, "wake_mj": 300, "reply_byte_mj": 40},
    "settings": {"gain": 1, "interval": 2},
    "actions": {"sample": {"code": 1, "safe_to_repeat": True}},
}
with open("site.json", "w") as file:
    modem = {"bits_per_second": 9600, "preamble_ms": 10, "frame_bytes": 255, "reach_m": 300}
    json.dump({"modem": modem, "max_tries": 1000, "instruments": {"probe": probe}}, file)


def command(id, **fields):
    return {"id": id, "instrument": "probe", **fields}


def wait_for_simulator():
    for _ in range(600):
        try:
            return socket.create_connection(("127.0.0.1", PORT)).close()
        except ConnectionRefusedError:
            time.sleep(0.05)
    sys.exit("the simulator didn't start")


# Only the first setting is ever sent.
lines = [command("first", set="gain", value=2), command("bad", set="interval")]
expected = [{"id": "first", "status": "done"}]
for number in range(ROUNDS):
    lines.append(command(f"s{number}", run="sample"))
    lines.append(command(f"g{number}", set="gain", value=2, if_changed=True))
    expected.append({"id": f"s{number}", "status": "not_run", "reason": "setting_failed"})
    expected.append({"id": f"g{number}", "status": "unchanged"})

text = "".join(json.dumps(line) + "\n" for line in lines)
simulate = [PROGRAM, "simulate", "--site", "site.json", "--listen", ADDRESS]
simulator = subprocess.Popen(simulate, stdout=subprocess.DEVNULL)
try:
    wait_for_simulator()
    output = subprocess.check_output(RUN, input=text, text=True, timeout=60)
finally:
    simulator.kill()
    simulator.wait()

reports = map(json.loads, output.splitlines())
assert [report for report in reports if report["status"] not in ["queued", "rejected"]] == expected
