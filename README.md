# seabed

A worker that sends commands to seabed instruments through one acoustic modem. Sound takes seconds to travel, so it doesn't wait for each reply. It packs commands into small frames, and times them so that replies from near and far instruments arrive separately, and never while the modem transmits. It refines its travel estimates, retries losses within each battery's allowance, and reports every command's outcome.

## Try it
No hardware is needed, since `simulate` plays the modem and the instruments.

    stet build    # writes tmp/main
    timeout 60 tmp/main simulate --site demo/site.json --listen 127.0.0.1:7000 > tmp/sea.log &
    sleep 1
    tmp/main run --site demo/site.json --modem 127.0.0.1:7000 --state tmp/state < demo/commands.jsonl

That takes about ten seconds, and tmp/sea.log shows what the instruments did. Give `simulate` the option `--loss 20` to see retries and status queries. Remove tmp/state before another run, or its commands are duplicates.

The worker runs until its input has ended and every command has an outcome, and then exits with 0. It exits with 2 for a bad option or site file, and with 1 if the modem's link, the state folder or the output fails. [PROTOCOL.md](PROTOCOL.md) says what a real modem and instruments have to do.

## Commands and outcomes
Each line of standard input changes a setting or runs an action. Values and arguments are signed 32-bit numbers. An instrument carries out its commands in the order that they came.

    {"id":"gain-2","instrument":"probe","set":"gain","value":2}
    {"id":"sample","instrument":"probe","run":"sample","argument":0}

Each line of standard output has an `id` and a `status`. A command is first `queued`, and then gets one outcome.

| Status | Meaning |
|-|-|
| `queued` | It's saved, and will get an outcome |
| `rejected` | It wasn't queued, because input line `line` has this `problem`. There's an `id` only if the line had one |
| `duplicate` | It wasn't queued, because its id has been used before |
| `done` | It was carried out. An action has a `result` |
| `refused` | The instrument refused it with this `error`. If `may_have_run` is true, an earlier try went unanswered |
| `replaced` | It was dropped for the newer setting `by` |
| `not_run` | It was given up, and certainly wasn't carried out |
| `unknown` | It was given up, and may have been carried out |

The last two have a `reason`: `no_reply`, `battery`, `setting_failed` or `instrument_forgot`.

**Stop it at any time,** even by a power cut. The next run with the same `--state` carries on, and may print the last few lines again. If you're unsure which commands it took, send them all again with the same ids.

## The site file
[demo/site.json](demo/site.json) is an example. These are its fields, with defaults in parentheses.

| In | Fields |
|-|-|
| the site | `modem`, `instruments` by name, `sound_speed_m_per_s` (1500), and `max_tries` for each command (8) |
| `modem` | `bits_per_second`, `preamble_ms`, `frame_bytes` (64), `reach_m` (10000), and `guard_ms` (100), the margin for delays in this machine and the link |
| an instrument | `address`, `range_m`, `range_error_m` (150), `turnaround_ms`, `battery`, `settings` as codes by name, and `actions` by name |
| `battery` | `allowance_mj` in total, and what an exchange costs: `wake_mj`, plus `reply_byte_mj` for each byte of the reply |
| an action | `code`, `safe_to_repeat` (false), and `depends_on`, a list of settings (all of them) |

## What's proved, and what's only tested
| Proved | Only tested |
|-|-|
| No two transmissions or reply windows that are booked on a timeline overlap. Every frame gets a booking, which covers it and any reply that's within the travel estimate. | That the worker has one timeline, transmits only in its slots, and keeps quiet after a restart. The formula for a frame's duration. That estimates converge. |
| A new command drops nothing from the queue but an unsent older value of the same setting, and only if no action after that depends on it. The rest keep their order. | That actions find the intended settings despite losses, repeats and refusals. |
| An unsafe action is only packed when no earlier try of it is in doubt. Packing puts it in doubt, and neither silence nor a reply to another frame lifts that. Only a reply that says "not run" or "refused" can. | That such a reply lifts just the right doubt, and that the status query is sent. |
| Each frame is charged to its instrument, and none is packed that would take the total past the allowance. | The formula for a frame's cost, and that losses are retried. |
| As many outcomes are reported as commands leave the queue. One that's given up is `not_run` only if no try of it is in doubt. | That each outcome is true, and is printed. |

Everything about the frames' bytes, the state folder and restarts is only tested. src/voyage.tests runs generated stories against the simulated sea, and judges them by what the instruments did. src/together.tests runs the whole program with kills, power cuts and failing disks. The scripts in test/ run it in real time, with up to 256 instruments and 100,000 commands. It hasn't met a real modem.

Each save rewrites the whole queue and every id used so far. With a million commands waiting, that's 37 MB for each frame, and the worker needs 500 MB of memory.
