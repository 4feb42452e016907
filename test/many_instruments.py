#!/usr/bin/env python3
"""Gives the built worker a large queue for the largest site, over a fast and lossy link."""
import collections
import sys

from harness import command, instrument, run_worker, simulator, write_site

COMMANDS = int(sys.argv[1]) if len(sys.argv) > 1 else 100_000


# Each instrument fires once, and then takes a sample after every 199 settings.
def line(number):
    turn, address = divmod(number, 256)
    if turn == 0:
        task = {"run": "fire"}
    elif turn % 200 == 0:
        task = {"run": "sample"}
    else:
        task = {"set": "gain", "value": number}
    return command(str(number), str(address), **task)


actions = {"sample": {"code": 1, "safe_to_repeat": True}, "fire": {"code": 2}}
instruments = {
    str(address): instrument(
        address=address, range_m=2 * address, range_error_m=1, settings={"gain": 1}, actions=actions
    )
    for address in range(256)
}
write_site(instruments, bits_per_second=10**6, preamble_ms=0, frame_bytes=255, guard_ms=8, reach_m=600)
with simulator("--loss", "2"):
    reports = run_worker(map(line, range(COMMANDS)), timeout=600)

statuses = collections.defaultdict(list)
for report in reports:
    statuses[int(report["id"])].append(report["status"])

for number in range(COMMANDS):
    may_be_replaced = "set" in line(number) and "set" in line(number + 256)
    outcomes = ["done", "replaced"] if may_be_replaced else ["done"]
    assert statuses[number] in [["queued", outcome] for outcome in outcomes], (number, statuses[number])

fired = [entry for entry in open("sea") if "once" in entry]
assert len(fired) == len(set(fired)) == 256
