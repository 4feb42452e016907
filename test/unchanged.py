#!/usr/bin/env python3
"""Has the built worker leave out a long queue's settings, which mustn't take much longer than
reading them. A rejected line holds back every sample, so they all end without a frame."""
import sys

from harness import command, instrument, not_run, run_worker, simulator, write_site

ROUNDS = int(sys.argv[1]) if len(sys.argv) > 1 else 150_000

# Only the first setting is ever sent.
lines = [command("first", set="gain", value=2), command("bad", set="interval")]
expected = [{"id": "first", "status": "done"}]
for number in range(ROUNDS):
    lines.append(command(f"s{number}", run="sample"))
    lines.append(command(f"g{number}", set="gain", value=2, if_changed=True))
    expected.append(not_run(f"s{number}", "setting_failed"))
    expected.append({"id": f"g{number}", "status": "unchanged"})

actions = {"sample": {"code": 1, "safe_to_repeat": True}}
probe = instrument(settings={"gain": 1, "interval": 2}, actions=actions)
write_site({"probe": probe}, frame_bytes=255, reach_m=300)
with simulator():
    reports = run_worker(lines, timeout=60)

assert [report for report in reports if report["status"] not in ["queued", "rejected"]] == expected
