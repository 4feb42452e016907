#!/usr/bin/env python3
"""Has the built worker give up on a long queue, which mustn't take much longer than reading it.
Then it renames the instrument and sends the queue again, to get every outcome back."""
import time

from harness import as_input, command, instrument, without_queued, write_site
from harness import open_worker, run_worker, silent_modem

COMMANDS = 300_000


def write_probe(name, allowance_mj):
    probe = instrument(allowance_mj, actions={"sample": {"code": 1, "safe_to_repeat": True}})
    write_site({name: probe}, frame_bytes=15, reach_m=300)


def samples(name):
    return [command(str(number), name, run="sample") for number in range(COMMANDS)]


def time_queuing(lines):
    """Has a worker queue these lines, and returns how many seconds that took."""
    with open("commands", "w") as file:
        file.write(as_input(lines))

    started = time.monotonic()
    with open_worker(stdin=open("commands")) as worker:
        for _ in lines:
            assert '"queued"' in worker.stdout.readline()
    return time.monotonic() - started


with silent_modem():
    write_probe("probe", allowance_mj=10**9)
    timeout = 10 + 10 * time_queuing(samples("probe"))

    write_probe("probe", allowance_mj=0)
    outcomes = without_queued(run_worker([], timeout))

    write_probe("sonde", allowance_mj=0)
    repeated = run_worker(samples("sonde"), timeout)

# A frame holds one command, so only the first was ever sent.
assert outcomes == [
    {"id": str(number), "status": "not_run" if number else "unknown", "reason": "battery"}
    for number in range(COMMANDS)
]
assert repeated == [
    {"id": report["id"], "status": "duplicate", "outcome": {"status": report["status"], "reason": "battery"}}
    for report in outcomes
]
