#!/usr/bin/env python3
"""Has the built worker withdraw actions from all along a long queue after the site file has been
corrected, which would take minutes if it went through the queue for each."""
import sys

from harness import HOUR_MS, command, instrument, not_run, write_site
from harness import open_worker, silent_modem, talk_to

ROUNDS = int(sys.argv[1]) if len(sys.argv) > 1 else 100_000


def write_probe(gain_code, fire_needs):
    settings = {"gain": gain_code, "delay": 2}
    actions = {
        "sample": {"code": 1, "depends_on": ["gain"]},
        "voltage": {"code": 2, "depends_on": []},
        "fire": {"code": 3, "depends_on": fire_needs},
    }
    write_site({"probe": instrument(turnaround_ms=HOUR_MS, settings=settings, actions=actions)})


def queue(lines):
    """Gives a worker these lines, and returns its outcomes until the last line is queued."""
    outcomes = []
    with open_worker() as worker, talk_to(worker, lines, timeout=60) as reports:
        for report in reports:
            if report["status"] != "queued":
                outcomes.append(report)
            elif report["id"] == lines[-1]["id"]:
                return outcomes
    sys.exit("the worker didn't take every line")


actions = ["voltage", "sample", "fire"]
lines = [command(f"{action}{number}", run=action) for number in range(ROUNDS) for action in actions]
with silent_modem():
    write_probe(1, [])
    assert queue(lines) == []
    write_probe(3, ["delay"])
    assert queue([command("last", run="voltage")]) == [
        not_run(line["id"], "site_changed") for line in lines if line["run"] != "voltage"
    ]
