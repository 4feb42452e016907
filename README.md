# seabed

A worker that sends commands to seabed instruments through one acoustic modem. Sound takes seconds to travel, so it doesn't wait for each reply. It packs commands into small frames, and times them so that replies from near and far instruments arrive separately, and never while the modem transmits. It refines its travel estimates, retries losses within each battery's allowance, and reports every command's outcome.

## Try it
No hardware is needed, since `simulate` plays the modem and the instruments.

    stet build    # writes tmp/main
    timeout 60 tmp/main simulate --site demo/site.json --listen 127.0.0.1:7000 > tmp/sea.log &
    sleep 1
    tmp/main run --site demo/site.json --modem 127.0.0.1:7000 --state tmp/state < demo/commands.jsonl

That takes about ten seconds, and tmp/sea.log shows what the instruments did. Give `simulate` the option `--loss 20` to see retries and status queries. Remove tmp/state before another run, or its commands are duplicates.

The worker runs until its input has ended and every command has an outcome, and then exits with 0. It exits with 2 for a bad option or site file, and with 1 if the modem's link, the state folder or the output fails. [PROTOCOL.md](PROTOCOL.md) says what a real modem and instruments have to do.

**Late echoes.** An instrument only ignores an echo of the last frame that it accepted. An echo that arrives after its next frame would be carried out again, even if it holds an unsafe action. The next frame can follow about a second later at 600 m, so where echoes can be that late, firmware has to remember its last few frame numbers.

## Commands and outcomes
Each line of standard input changes a setting or runs an action. Values and arguments are signed 32-bit numbers. An instrument carries out its commands in the order that they came, unless one is urgent.

    {"id":"gain-2","instrument":"probe","set":"gain","value":2}
    {"id":"sample","instrument":"probe","run":"sample","argument":0}

Each line of standard output has an `id` and a `status`. A command is first `queued`, and then gets one outcome.

| Status | Meaning |
|-|-|
| `queued` | It's saved, and will get an outcome |
| `rejected` | It wasn't queued, because input line `line` has this `problem`. There's an `id` only if the line had one |
| `duplicate` | It wasn't queued, because the same command came before with this id. Once that has an outcome, `outcome` repeats its report, without the id |
| `cancelling` | Its withdrawal is saved. It still gets one outcome |
| `finished` | It's too late to cancel it. `outcome` is as for a `duplicate` |
| `done` | It was carried out. An action has a `result` |
| `unchanged` | It wasn't sent, because it has `if_changed` and the instrument has that value |
| `refused` | The instrument refused it with this `error`. If `may_have_run` is true, an earlier try went unanswered |
| `replaced` | It was dropped for the newer setting `by` |
| `not_run` | It was given up, and certainly wasn't carried out |
| `unknown` | It was given up, and may have been carried out |

The last two have a `reason`: `no_reply`, `battery`, `setting_failed`, `instrument_forgot`, `cancelled`, `expired` or `site_changed`.

**A `rejected` setting counts as failed,** at its place in the order and each time that it's sent. Later actions that depend on it are `not_run`, even after a restart, until a later command for that setting is done or unchanged. That takes a line that's a JSON object, with an `instrument` from the site file and one of that instrument's settings as its `set`. **Any other rejected line holds nothing back,** so after a misspelled name or broken JSON, an action runs with the old value. To be sure, wait for a setting's `queued` before you send an action that needs it. A rejected line doesn't use up its id.

**Stop it at any time,** even by a power cut. The next run with the same `--state` carries on, and may print the last few lines again. If you're unsure which commands it took, send them all again with the same ids. That also recovers an outcome that the reader has lost:

    {"id":"drop","status":"duplicate","outcome":{"status":"done","result":2}}

The same command means the same instrument, setting or action, and value or argument, where a missing argument is 0. A different command under a used id is `rejected`. An id that was saved by a version that kept no outcomes gets a bare `duplicate`, whatever command it comes with.

**If an older copy of the state folder is put back,** new commands are carried out as usual, however often that's done. But the worker can't know what has happened since the copy was made:

- **Actions can be repeated,** even unsafe ones. Those that were waiting in the copy may run again, and so will any that's sent again with an id that the copy doesn't have.
- **Values can be outdated.** A setting may be `unchanged` by a value that the instrument no longer has, one that was waiting may undo a newer one, and later failures are forgotten. Send each setting again without `if_changed`.
- **Energy goes uncounted.** Lower each allowance by what has been spent since the copy.

## Hurrying, cancelling and time limits
    {"id":"drop","instrument":"lander","run":"drop_weight","urgent":true,"expires_in_s":60}
    {"cancel":"drop"}

A command is *under way* from when it's packed until it has an outcome, or the instrument's answers show that no try of it was carried out.

**An `urgent` command** moves up its instrument's queue, to just behind the last command that's under way or urgent. It takes along the commands that it must follow, and they become urgent too. An action must follow earlier commands for the settings that it depends on. A setting must follow earlier commands for that setting, and earlier actions that depend on it. It passes all the others, even unsafe actions. A setting that replaces an urgent one is urgent. Slots that are already booked don't move.

**It also cuts a retry's pause short.** The pause doubles with each silence, and can reach several minutes. When an urgent command is queued, its instrument's pauses start again from the shortest, and double as before. The present one then ends half an exchange's length after its window closes, or at once if that's past. A duplicate, a cancellation or an ordinary command shortens nothing, and a restart's pause is never shortened.

**A `cancel` line** withdraws the command with that id, and gets `cancelling` or `finished`. It's `rejected` if the id is unused or the line has any other field. A command that isn't under way ends at once, as `not_run`. One that's under way is never packed again, but its reply and status queries still count, so it may be `done` or `refused`. Otherwise it ends for `cancelled` where it would have been packed again, unless it's given up for another reason first.

**A frame that's already packed still goes out,** even if it's still waiting for its slot, or has missed one and waits for another. A frame is packed as soon as its instrument is free, so outside a restart's pause, a command for an idle instrument is under way by the time that it's `queued`. Neither a cancellation nor a time limit can stop that frame, so **`cancelling` doesn't mean that a command won't run.** Only its outcome says.

**`expires_in_s`,** from 1 to 100000000, withdraws a command that has no outcome that many seconds after it was queued, with the reason `expired` and no `cancelling` line. Time while the worker is stopped counts, by the machine's clock. The first withdrawal gives the reason, and a limit doesn't pass to a replacement.

**A withdrawn setting has failed unless it's `done`.** The actions after it that depend on it are given up for `setting_failed`, until a later command for that setting is done or unchanged. Those before it aren't affected.

All of this survives a restart. Neither `urgent` nor `expires_in_s` counts toward being the same command, and a duplicate changes neither.

## Sending a setting only if it has changed
    {"id":"gain-2","instrument":"probe","set":"gain","value":2,"if_changed":true}

If the instrument has that value from an earlier command that's `done`, this setting isn't transmitted and costs no energy. It ends as `unchanged`, which counts as `done` for the actions that depend on it, and the commands on either side of it can share a frame. That's decided when its turn comes, so the earlier command may still be waiting when this one is queued. Otherwise it's handled like any other setting, and so is one that has already been packed. The field has to be true or false, is only for settings, and doesn't count toward being the same command.

The worker remembers the value of every setting that's done, with the field or without, through restarts and renamings. It forgets one, until a command for that setting is next `done`, when:

- that setting is queued without `"if_changed":true`,
- a rejected line counts against it, or its code changes, or
- a command for it is `unknown`, or is refused with `may_have_run`.

It forgets all of an instrument's values if its address changes or names are swapped, and a state folder from before `if_changed` starts with none.

**After an instrument has been replaced or changed by hand, send each of its settings without `if_changed`.** The worker can't see such a change, and until then it goes by the old values. Once those lines are queued it no longer does, even if they're replaced or fail.

## The site file
[demo/site.json](demo/site.json) is an example. These are its fields, with defaults in parentheses.

| In | Fields |
|-|-|
| the site | `modem`, `instruments` by name, `sound_speed_m_per_s` (1500), and `max_tries` for each command (8) |
| `modem` | `bits_per_second`, `preamble_ms`, `frame_bytes` (64), `reach_m` (10000), and `guard_ms` (100), the margin for delays in this machine and the link |
| an instrument | `address`, `range_m`, `range_error_m` (150), `turnaround_ms`, `battery`, `settings` as codes by name, and `actions` by name |
| `battery` | `allowance_mj` in total, and what an exchange costs: `wake_mj`, plus `reply_byte_mj` for each byte of the reply |
| an action | `code`, `safe_to_repeat` (false), and `depends_on`, a list of settings (all of them) |

**Correcting `safe_to_repeat`.** A waiting action is unsafe if it was queued as unsafe, or if the site file now says that of its code. If it has already gone out as safe and may have worked, the instrument can't be asked about it, so it ends as `unknown` for `no_reply`.

**Correcting a setting's code.** A setting whose code differs from the one that it last had counts as failed, as if a line for it were rejected at that start. So send it again, with a new id, before any action that depends on it. That holds whatever became of its earlier commands, and also if the instrument is renamed. Commands that are already waiting keep the old code. There are two limits:

- **A new name with a new code is a new setting,** which hasn't failed. To rename a setting and change its code, run the worker between the two changes.
- **A state folder from a version that kept no codes takes them from its next run.** Run the worker on it once before you correct any.

**Correcting `depends_on`.** A start withdraws each waiting action that has gained a dependency, even on a new setting, or that depends on a setting whose code has changed. It ends as an expired one would, but for the reason `site_changed`: at once unless it's under way, and otherwise it's never packed again, though it may turn out to be `done`. Send it again with a new id. Losing a dependency withdraws nothing. An action with no `depends_on` gains every setting that's added.

**Renaming.** If one name has left the site file and another is at its address, that's the same instrument. Its spent energy, its failed settings, its settings' codes, its known values and its ids carry over, also when it's renamed back. So a replacement needs a higher allowance, as a new battery does. A name that moves to another address keeps its past too, apart from its values, and if two names or addresses are swapped, each takes the worse of the two pasts. But **a new name at a new address starts from nothing.** The worker won't start if an instrument with commands waiting has lost its name or address.

## What's proved, and what's only tested
The numbers are those of the rules in [NOTES.md](NOTES.md). The proofs don't rule out a panic. Most of them are about one part of the worker, such as one instrument's queue and the frames made from it. It's only tested that the code around those parts passes each command, frame, reply and report to the right place unchanged. *Against the model* means for an imagined instrument, under the assumptions that follow the table.

| Rule | Proved | Only tested |
|-|-|-|
| 1. No overlaps | Within a run, no two booked transmissions or reply windows overlap. Every frame has a booking with room for itself and its reply, if the travel estimate is right, allowing for the link's delay. The first estimate covers the site file's ranges. A frame is only handed to the modem after a wait for its slot, and if the clock then says that it isn't too late. | That the wait lasts until the slot, and that each booked frame is sent, once. That replies are timed correctly, and estimates improve. That a restart pauses when it needs to, and for long enough. That each frame gets the earliest free slot. |
| 2. Settings | A new command only replaces an unsent older value of the same setting, and only if no action between them depends on it. A withdrawn setting holds back just the actions that needed its value, unless it's answered or given up for another reason. A rejected line queues and drops nothing, and doesn't use up its id. *Against the model,* each setting that an action depends on has the value that was queued last before that action, whatever is hurried, withdrawn or unchanged. The action doesn't run if the latest line before it for that setting was rejected. Once the queue is empty, each setting has its last queued value, unless it has failed or was withdrawn. | That a line's names become the right codes, dependencies and safety. Which setting a rejected line counts against. |
| 2. Corrections | A run starts with each setting counted as rejected that had another code in what was saved for its instrument's address. Each waiting action is withdrawn by then, unless it was queued with every setting that the site file now gives its code to depend on. | That codes are saved, and follow a name to a new address. That an action is also withdrawn if it gains a dependency under its name, or its setting's code changes. That nothing else fails or is withdrawn. So it's only tested, as a whole, that no correction lets an action run with a failed or outdated setting. |
| 3. Unsafe actions | While an unsafe action may or may not have run, its instrument is sent nothing but status queries. If the queries or the energy for them run out, it ends as `unknown`. It's only sent again if a query is answered "not run", or the reply to its frame stops at a refusal before it. If the site file says that an action is unsafe, a run starts with every waiting one marked so. *Against the model,* no action is carried out again once it's unsafe, even if it was safe the first time. | That the frames' bytes say what was meant. |
| 4. Batteries | Each frame is charged for waking its instrument and for every byte of a full reply. None is packed that would take the total past the allowance, and no try or energy is spent during a restart's pause. Whatever an instrument is called, a run starts it with at least the spent energy, and all the failed and rejected settings, that were saved for its address. | That it starts with no more than it should, that several names' energy is added up, and that a name keeps its past at a new address. |
| 5. Outcomes | Each command that leaves an instrument's queue gets one outcome, with its own id. That's the reply's answer to it, or the setting that replaced it, or `unchanged`, or a true reason for giving up. One that's given up is `unknown` if it was in a frame that may have worked, and otherwise `not_run`. One that's withdrawn ends at once unless it's under way, and the first withdrawal gives the reason. | That every command gets an outcome in the end, and that each report is printed as the right JSON. |
| 6. Duplicates | A used id is never queued again. If its command was recorded, a different one is rejected, and the same one gets the recorded outcome. Only an outcome that was reported under an id is recorded for it. | That every outcome is recorded, that a line is read as the right command, and that ids follow a renaming. |
| 7. Withdrawals | A withdrawn command is never packed again, though a frame that's already packed still goes out. Between reading its latest line and packing, the worker withdraws just the commands whose time is up. Cancelling an id that has an outcome on record changes nothing. | That a `cancel` line reaches its command's instrument, that the clock counts runs and stops correctly, and that the worker wakes when a limit runs out. |
| 8. Unchanged settings | A setting only ends as `unchanged` if it has `if_changed` and the remembered value, has never been packed, and has no command for that setting ahead of it. Such a setting is never packed and costs no energy. It's only given up if it's withdrawn. *Against the model,* a setting that ends as `unchanged` was never in any frame, and the instrument has its value. No value is known from when its setting is queued without the field, or rejected, until a command for it is done. | That the commands on either side of it share a frame, or that any commands do. That the field is read correctly, and which values are kept through a restart or a renaming. That input without the field is otherwise handled as before. |
| Hurrying | An urgent command and just those that it must follow move, in their order, to just behind the last that's under way or urgent. The rest keep their order, and none is lost. A setting that replaces an urgent one is urgent. A command that has `urgent` clears the count of silences and leaves the shortest present pause, and no pause ends before its window has closed. | That each urgent command is moved as it arrives, that later pauses double, and that nothing else shortens one. |
| Saving | A run saves before it books anything. Packed frames and expiries are saved before any frame is booked, and reports are saved before they're printed. What's handed over to be saved includes every used id, its recorded command and outcome, and every unprinted report. A run starts with the ids that it has read back. | That a save also holds the queues with their urgency, withdrawals and limits, the known values, the codes and the spent energy. That it survives a power cut, and is read back. |

**The model** is src/proofs/trial.stet. It's one instrument that follows PROTOCOL.md, and it gets its frames from the worker's own code. It may refuse any command or forget its latest unsafe action. Any request or reply may be lost, and any reply may be late or repeated. Any setting may be rejected or have `if_changed`, any command may be hurried, cancelled or given a time limit, any waiting action may be marked unsafe or withdrawn for `site_changed`, and frame numbers may start again from anywhere. It leaves out renaming and changes of code, and assumes that:

- Requests arrive in order and are accepted at most once, so no echo comes after the next frame.
- Nothing but this worker's settings changes a value: no person, no action, and no worker with another state folder.
- No frame reuses the number of the unsafe action that the instrument remembers. Each run starts its numbers at random, so the chance is about one in 2³² for each frame. That they do start afresh is only tested.
- No older copy of the state folder is put back. It's only tested that a command that's `done` after that was itself carried out.

**Checked at run time:** the site file's rules, a snapshot's checksum, and that a snapshot's open frames fit its queues.

**The tests.** src/voyage.tests runs generated stories against the simulated sea, which works out time and energy for itself. They have generated sites, losses, random refusals, late and repeated replies, a modem that hears its own requests, instruments that move or reset, spoiled and repeated lines, urgent commands, cancellations, time limits, repeated values, stalls, and restarts that rename an instrument or correct an action's safety or dependencies. They're judged by what the instruments did, and src/witness.tests checks each frame and outcome on the way. src/cruise.tests runs stories that correct codes and dependencies, or put back older copies of the state, and judges them by the settings' names. src/scenes/ runs the whole program with kills, power cuts and failing disks. The scripts in test/ run it in real time, with up to 256 instruments and 300,000 commands. It hasn't met a real modem.

Each save rewrites the whole queue and every id used so far, with its command and outcome. With a million commands waiting, that's about 90 MB for each frame, and the worker needs 1 GB of memory. Once they've finished, it's 42 MB. An urgent line takes about 3 ms for every 100,000 commands that it passes, and a cancellation in the middle of such a queue takes about 1 ms.
