# seabed

This is a worker that sends commands to seabed instruments through one acoustic modem. Sound takes seconds to travel, so the worker doesn't wait for each reply. It packs commands into small frames, and times them so that replies from near and far instruments arrive separately, and never while the modem transmits. It refines its travel estimates, retries losses within each battery's allowance, and reports every command's outcome.

## Try it
You need no hardware, since `simulate` plays the modem and the instruments.

    stet build
    timeout 60 tmp/main simulate --site demo/site.json --listen 127.0.0.1:7000 > tmp/sea.log &
    sleep 1
    tmp/main run --site demo/site.json --modem 127.0.0.1:7000 --state tmp/state < demo/commands.jsonl

The worker takes about ten seconds, and prints this:

    {"id":"volts","status":"queued"}
    {"id":"gain-1","status":"queued"}
    {"id":"gain-2","status":"queued"}
    {"id":"gain-1","status":"replaced","by":"gain-2"}
    {"id":"sample","status":"queued"}
    {"id":"gain-3","status":"queued"}
    {"id":"drop","status":"queued"}
    {"id":"gain-2","status":"done"}
    {"id":"sample","status":"done","result":1}
    {"id":"gain-3","status":"done"}
    {"id":"volts","status":"done","result":1}
    {"id":"drop","status":"done","result":2}

`volts` came first, but the near probe finished all of its work while the far lander's reply was on its way. tmp/sea.log shows what the instruments did. To see retries, give `simulate` the option `--loss 20`. Remove tmp/state before another run, or its commands are duplicates.

## Everyday use
Run the last command above with your own site file, modem and state folder. [PROTOCOL.md](PROTOCOL.md) says what the modem and the instruments have to do. Workers with different state folders mustn't share a modem, though nothing stops them.

The worker exits with 0 once its input has ended and every command has an outcome. It exits with 2 for a bad option or site file, and with 1 if the modem's link, the state folder or the output fails.

### The site file
[demo/site.json](demo/site.json) is an example. These are the fields, with their defaults in parentheses.

| In | Fields |
|-|-|
| the site | `modem`, `instruments` by name, `sound_speed_m_per_s` (1500), `max_tries` for each command (8) |
| `modem` | `bits_per_second`, `preamble_ms`, `frame_bytes` (64), `reach_m` (10000), `guard_ms` (100) |
| an instrument | `address`, `range_m`, `range_error_m` (150), `turnaround_ms`, `battery`, `settings` as codes by name, `actions` by name |
| `battery` | `allowance_mj`, `wake_mj`, `reply_byte_mj` |
| an action | `code`, `safe_to_repeat` (false), `depends_on` as a list of settings (all of them) |

`guard_ms` is the margin for delays in this machine and the link. Get `turnaround_ms` right, since one that's too long makes replies collide, and the retries cost energy.

The allowance is a total, which doesn't refill. An exchange costs `wake_mj`, plus `reply_byte_mj` for each byte of the reply. Every frame is charged, even if it's never answered, so a modem that's connected but doesn't transmit uses up the allowance.

### Commands and outcomes
Each line of standard input changes a setting or runs an action. Values and arguments are signed 32-bit numbers. An instrument carries out its commands in the order that they came, unless one is urgent.

    {"id":"gain-2","instrument":"probe","set":"gain","value":2}
    {"id":"sample","instrument":"probe","run":"sample","argument":0}

A command is first `queued`, and then gets one of these outcomes on standard output.

| Status | Meaning |
|-|-|
| `done` | It was carried out. An action has a `result`. |
| `unchanged` | It has `if_changed`, and the instrument already had that value. |
| `replaced` | It was dropped for the newer setting `by`. |
| `refused` | The instrument refused it with this `error`. If `may_have_run` is true, an earlier try went unanswered. |
| `not_run` | It was given up, and certainly wasn't carried out. |
| `unknown` | It was given up, and may have been carried out. |

The last two have a `reason`, which is `no_reply`, `battery`, `setting_failed`, `instrument_forgot`, `cancelled`, `expired` or `site_changed`.

These statuses answer a line, and aren't outcomes.

| Status | Meaning |
|-|-|
| `queued` | The command is saved, and will get an outcome. |
| `rejected` | Input line `line` has this `problem`. There's an `id` only if the line had one, and that id isn't used up. |
| `duplicate` | The same command came before with this id. Once that has an outcome, `outcome` repeats it. |
| `cancelling` | The cancellation is saved. The command still gets one outcome. |
| `finished` | It's too late to cancel the command, and `outcome` repeats its outcome. |

### When a setting fails
A setting has *failed* if it's refused, given up or rejected. The actions after it that depend on it are then given up for `setting_failed`, even after a restart. That lasts until a later command for that setting is done or unchanged.

A rejected line only counts as a failure if it's a JSON object whose `instrument` and `set` are in the site file. **Any other rejected line holds nothing back, so the next action runs with the old value.** That happens after a misspelled name, or broken JSON such as `NaN` or text that isn't UTF-8. To be sure, wait for a setting's `queued` before you send an action that needs it.

### Stopping and starting again
You can stop the worker at any time, even by a power cut. The next run with the same `--state` carries on, and may print the last few lines again. If frames were on their way, it pauses until their replies have passed, and counts them as lost tries. So with `max_tries` at 1, a command can end as `unknown` without having been sent.

If you're unsure which commands it took, or have lost an outcome, send them all again with the same ids. You get answers like this:

    {"id":"drop","status":"duplicate","outcome":{"status":"done","result":2}}

Two lines are the same command if they have the same instrument, setting or action, and value or argument. A missing argument is 0, and `urgent`, `expires_in_s` and `if_changed` don't count. A duplicate changes nothing, and a different command under a used id is `rejected`.

**Sending everything again can mislead in two ways.** A rejected setting fails again each time that it's sent, even if you've since mended it. And a command whose action has left the site file is `rejected`, even if it ran.

### Urgent commands
    {"id":"drop","instrument":"lander","run":"drop_weight","urgent":true}

A command is *under way* from when it's packed into a frame. That lasts until it has an outcome, or the instrument's answers show that no try of it was carried out.

An urgent command moves up its instrument's queue, to just behind the last command that's under way or urgent. It takes along the commands that it must follow, and they become urgent too:

- An action must follow earlier commands for the settings that it depends on.
- A setting must follow earlier commands for that setting, and earlier actions that depend on it.

It passes all the others, even unsafe actions, but slots that are already booked don't move. A setting that replaces an urgent one is urgent.

The pause before a retry doubles with each silence, and can reach several minutes. An urgent command starts its instrument's pauses again from the shortest, including the present one. A duplicate, a cancellation or an ordinary command shortens nothing, and a restart's pause is never shortened.

### Cancelling and time limits
    {"cancel":"drop"}
    {"id":"volts","instrument":"lander","run":"voltage","expires_in_s":60}

A `cancel` line *withdraws* the command with that id. It's `rejected` if the id is unused or the line has any other field.

`expires_in_s` withdraws a command that has no outcome after that many seconds, from 1 to 100000000. There's no `cancelling` line. Time while the worker is stopped counts, by the machine's clock, and a limit doesn't pass to a replacement.

A withdrawn command that isn't under way ends at once, as `not_run`. One that's under way is never packed again, but its reply and status queries still count, so it may be `done` or `refused`. Otherwise it ends where it would have been packed again, unless it's given up first. Its reason is `cancelled` or `expired`, whichever came first.

A withdrawn setting has failed unless it's `done`, though the actions before it aren't affected. Urgency, withdrawals and limits all survive a restart.

**`cancelling` doesn't mean that a command won't run.** Only its outcome says. A frame that's already packed still goes out, even if it's waiting for its slot or has missed one. Outside a restart's pause, a command for an idle instrument is packed by the time that it's `queued`.

**A time limit can't stop a packed frame either.** If nothing reads the worker's output, that frame waits too, so its action can start long after the limit.

### Sending a setting only if it has changed
    {"id":"gain-2","instrument":"probe","set":"gain","value":2,"if_changed":true}

If the instrument has that value from an earlier command that's `done`, this setting isn't transmitted and costs no energy. It ends as `unchanged`, which counts as `done` for later actions, and the commands on either side of it can share a frame. The field has to be true or false, and is only for settings.

That's decided when the setting's turn comes, so the earlier command may still be waiting when you queue it. Until then it's like any other setting. It can even expire, and hold back actions, though the instrument has its value.

The worker remembers the value of every setting that's done, with the field or without, through restarts and renamings. It forgets one, until a command for that setting is next `done`, when:

- that setting is queued without `"if_changed":true`,
- a rejected line counts against it, or its code changes, or
- a command for it is `unknown`, or is refused with `may_have_run`.

**The worker only knows what its own state folder did.** If an instrument has been replaced, or changed by hand or from another folder, send each of its settings without `if_changed`. Once those lines are queued, the old values are forgotten, even if the lines are replaced or fail.

## Limits
**The worker hasn't met a real modem.**

**A late echo is carried out again,** even if it holds an unsafe action, since an instrument only ignores an echo of the last frame that it accepted. An echo can also put back an old value, which `if_changed` won't notice. The next frame can follow about a second later at 600 m. Where echoes can be that late, the firmware has to remember its last few frame numbers.

**Long queues are costly.** Each save rewrites the whole queue, and every id used so far with its command and outcome. These figures are from a machine with four cores.

| Case | Cost |
|-|-|
| A million commands are waiting | Each frame saves about 83 MB, and the worker needs up to 1.2 GB of memory. |
| Those commands have finished | Each frame saves about 45 MB. |
| An urgent line passes 100,000 commands | It takes about 7 ms, so thousands of such lines take many seconds. |
| A command in the middle of 100,000 is cancelled | It takes about 1 ms. |

## Correcting the site file
Change the file between runs. The worker won't start if an instrument with commands waiting has lost its name or its address.

### Safety
A waiting action is unsafe if it was queued as unsafe, or if the site file now says that of its code. If it has already gone out as safe and may have worked, the instrument can't be asked about it. It then ends as `unknown` for `no_reply`.

### A setting's code
A setting whose code has changed counts as failed, as if a line for it were rejected at that start. So send it again, with a new id, before any action that depends on it. That holds whatever became of its earlier commands, and also if the instrument is renamed. Commands that are already waiting keep the old code.

**A new name with a new code is a new setting,** which hasn't failed. To rename a setting and change its code, run the worker between the two changes.

### Dependencies
A start withdraws each waiting action that has gained a dependency, or that depends on a setting whose code has changed. An action with no `depends_on` gains every setting that's added. Losing a dependency withdraws nothing.

The action ends as an expired one would, but for the reason `site_changed`. So if it's under way, it may still turn out to be `done`. Otherwise, send it again with a new id.

### Names and addresses
An instrument's *past* is its spent energy, its failed settings and its settings' codes.

- If one name has left the site file and another is at its address, that's the same instrument. It keeps its past, its known values and its ids, also when it's renamed back. So a replacement needs a higher allowance, as a new battery does.
- A name that moves to another address keeps its past, but not its values.
- If two names or addresses are swapped, each takes the worse of the two pasts, and no values.
- **A new name at a new address starts from nothing,** so it can spend its allowance again. So can a name that comes back at a new address, after another has taken its old one.

## Older state folders
### A copy that's put back
New commands are carried out as usual, however often you put back an older copy of the folder. But the worker can't know what has happened since the copy was made:

- **Actions can be repeated,** even unsafe ones. Those that were waiting in the copy may run again, and so will any that's sent again with an id that the copy doesn't have.
- **Values can be outdated.** A setting may be `unchanged` by a value that the instrument no longer has, one that was waiting may undo a newer one, and later failures are forgotten. Send each setting again without `if_changed`.
- **Energy goes uncounted.** Lower each allowance by what has been spent since the copy.

### A folder from an earlier version
Every such folder opens, but it may lack what later versions keep.

- An id from before outcomes were kept gets a bare `duplicate`, whatever command it comes with. **A new value under such an id is lost,** and the next action runs with the old one.
- A folder from before `if_changed` starts with no known values.
- A folder from before codes were kept takes them from its next run. **Run the worker on it once before you correct a code.**

## What's proved, and what's only tested
Most proofs are about one part of the worker, such as one instrument's queue. It's only tested that the parts pass each command, frame, reply and report on correctly. The proofs don't rule out a panic. *Against the model* means for the imagined instrument that's described below. The numbers are those of the rules in [NOTES.md](NOTES.md).

### Proved
- **Overlaps (1).** Within a run, no two booked transmissions or reply windows overlap. Each booking has room for its frame and reply, if the travel estimate is right. No frame is sent once the clock says that it's too late for its slot.
- **Settings (2).** A setting only replaces an unsent older one, and only if no action between them depends on it. A rejected line queues and drops nothing. Against the model, an action finds the values that were queued last before it, and doesn't run if the latest line for one of them was rejected.
- **Corrections (2).** A run starts with a setting failed if it had another code at that address. A waiting action is withdrawn by then, unless it was queued with every setting that its code now depends on.
- **Unsafe actions (3).** While one may or may not have run, its instrument is sent nothing but status queries. It's only sent again once the instrument's answers show that it didn't run. Against the model, none is carried out twice, even if it was marked safe the first time.
- **Batteries (4).** Each frame is charged in full, and none is packed that would pass the allowance. Whatever an instrument is called, it starts with at least the spent energy and failed settings that were saved for its address.
- **Outcomes (5).** Each command that leaves a queue gets one outcome, under its own id. That's the instrument's answer, its replacement, `unchanged`, or a true reason for giving up. It's never `not_run` after a frame that may have worked.
- **Duplicates (6).** A used id is never queued again. If its command was recorded, a different one is rejected, and the same one gets the recorded outcome. Only an outcome that was reported under an id is recorded for it.
- **Withdrawals (7).** A withdrawn command ends at once unless it's under way, and is never packed again. Between reading its latest line and packing, the worker withdraws just the commands whose time is up.
- **Unchanged settings (8).** A setting is only `unchanged` if it has `if_changed` and the remembered value, and has never been packed. Against the model, the instrument then has that value.
- **Urgent commands.** One that's moved takes along just those that it must follow. The rest keep their order, and none is lost. A command with `urgent` leaves the shortest pause, but no pause ends before its reply window has closed.
- **Saving.** Frames are saved before they're booked, and reports before they're printed. What's handed over to be saved has every used id and every unprinted report.

### Only tested
- Lines are read as the right commands and cancellations, and a rejected line counts against the right setting. Frames and reports are written correctly.
- Each frame gets the earliest free slot, waits for it and is sent once. Commands share frames, replies are timed correctly, and estimates improve.
- Every command gets an outcome in the end, and every outcome is recorded.
- Each urgent command is moved as it arrives. Pauses double, and only urgent commands shorten them.
- Time limits count runs and stops correctly, and the worker wakes when one runs out.
- A save holds everything else, survives a power cut and is read back. A restart pauses for long enough, and keeps the right values.
- Ids follow a renaming, and a past follows a name to a new address. An instrument starts with no more of a past than it should, and several names' energy is added up.
- A correction fails just the right settings, and withdraws just the right actions. So it's only tested, as a whole, that no correction lets an action run with a failed or outdated setting.

The site file's rules, a snapshot's checksum and the fit of its open frames to its queues are checked at run time.

### The model
The model, in src/proofs/trial.stet, is one instrument that follows PROTOCOL.md and gets its frames from the worker's own code. It may refuse any command or forget its latest unsafe action. Any frame may be lost, and any reply may be late or repeated. Commands may be rejected, hurried, withdrawn, marked unsafe or have `if_changed`, and frame numbers may start again from anywhere. It leaves out renaming and changes of code, and makes four assumptions:

- Requests arrive in order and are accepted at most once, so no echo comes after the next frame.
- Nothing but this worker's settings changes a value. No person, action or other worker does.
- No frame reuses the number of the unsafe action that the instrument remembers. Each run starts its numbers at random, so the chance is about one in 2³² for each frame. That they do start afresh is only tested.
- No older copy of the state folder is put back. It's only tested that a command that's `done` after that was itself carried out.

### The tests
To check everything, run `stet prove --thorough` and then `stet test --thorough --scripts`. Most modules have their tests beside them, and these go further:

- src/voyage.tests runs generated stories against the simulated sea, with losses, refusals, late replies, bad lines and restarts. They're judged by what the instruments did, and src/witness.tests checks each frame and outcome on the way.
- src/cruise.tests runs generated stories that correct the site file or put back older copies of the state.
- src/scenes/ runs the whole program on a simulated machine, with kills, power cuts and failing disks.
- src/store.tests opens snapshots that earlier versions saved.
- The scripts in test/ run the built program in real time, with up to 256 instruments and 300,000 commands.
