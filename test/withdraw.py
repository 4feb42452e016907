#!/usr/bin/env python3
"""Has the built worker hurry, expire and cancel a long queue, each of which would take minutes
if it went through the queue for every command."""
from harness import HOUR_MS, command, instrument, not_run, without_queued, write_site
from harness import open_worker, silent_modem, talk_to

ROUNDS = 100_000


def exchange(worker, lines, count, timeout):
    """Gives the worker these lines, and returns its next `count` reports."""
    with talk_to(worker, lines, timeout) as reports:
        return [next(reports) for _ in range(count)]


# Every third command expires, so they leave from all along the queue. The last setting takes along
# every gain and sample, and passes every voltage.
lines = []
for number in range(ROUNDS):
    lines.append(command(f"g{number}", set="gain", value=number))
    lines.append(command(f"s{number}", run="sample", expires_in_s=10))
    lines.append(command(f"v{number}", run="voltage"))
lines.append(command("u", set="gain", value=0, urgent=True))

actions = {"sample": {"code": 1}, "voltage": {"code": 2, "depends_on": []}}
write_site({"probe": instrument(turnaround_ms=HOUR_MS, settings={"gain": 1}, actions=actions)})
with silent_modem(), open_worker() as worker:
    exchange(worker, [command("first", run="voltage")], 1, 60)
    reports = exchange(worker, lines, 4 * ROUNDS + 1, 60)
    assert without_queued(reports) == [not_run(f"s{number}", "expired") for number in range(ROUNDS)]

    ids = [f"g{number}" for number in range(ROUNDS)]
    ids += [f"v{number}" for number in reversed(range(ROUNDS))]
    reports = exchange(worker, [{"cancel": id} for id in ids], 2 * len(ids), 30)
    assert reports[::2] == [{"id": id, "status": "cancelling"} for id in ids]
    assert reports[1::2] == [not_run(id, "cancelled") for id in ids]
