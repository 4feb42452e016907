# Reviews

## 2027-01-08, after `if_changed` (e4a99d8)
One bug, which only shows after an older copy of the state folder has been put back. I found none in ordinary use of `if_changed`.

### What I tried
All of it was with the built program, against `simulate` or a fake modem and instruments of my own.

- 800 random stories of 70 lines, with losses, refusals, resets, low batteries, hurrying, cancelling, time limits and kills. Every action found its settings, no unsafe one ran twice, no allowance was passed, and the outcomes agreed with what the instruments did.
- 150 stories without the field gave the same frames and reports from this build and the one before the ticket. That build's state folders open, even one from a kill with an unsafe action in doubt.
- Bad and repeated fields, odd text, the extreme values, a 50 MB id, and the worker's own output as its input.
- Renaming, renaming back, retiring, swapping names and moving addresses.
- A snapshot cut short, a state folder that's linked, locked or removed while in use, and an older snapshot put back.
- Up to a million lines, and 256 settings. None took over 20 s.
- In a scratch copy, the ticket's edit (resend after three unanswered queries) now fails the proof.

### Bug 1: after an older snapshot is put back, new commands that never ran are reported `done`
An operator would put one back when the worker says that its snapshot is damaged. Use demo/site.json, an empty state folder, and one `simulate` with no losses for all four runs.

1. Run `{"id":"d1","instrument":"lander","set":"delay","value":600}`. Then copy the folder's `snapshot`.
2. Run `{"id":"w1","instrument":"lander","run":"drop_weight","argument":1}`. Then put the copy back.
3. Run these two lines at once:

       {"id":"d2","instrument":"lander","set":"delay","value":900}
       {"id":"w2","instrument":"lander","run":"drop_weight","argument":2}

4. Run `{"id":"d3","instrument":"lander","set":"delay","value":900,"if_changed":true}`.

**The right answer:** `d2` and `w2` are carried out, and `w2` has result 2, or else they aren't reported `done`. Rule 5 in NOTES.md says that every outcome is true, and PROTOCOL.md that each request has a new number. The worker can't be expected to remember `w1`, but these commands came after the copy was put back. With an empty folder in place of the copy, a new unsafe action runs as it should.

**What it did:** `d2` was `done`, `w2` was `done` with result 1, which is `w1`'s, and `d3` was `unchanged`. There was no warning. The lander carried out neither command, and its delay is still 600. The whole of the sea's log is:

    address 2: set 1 to 600: done
    address 2: run 2 once with 1: done
    address 2: status query: done

Here the copy is one frame old. With one that's three frames old, I saw the same when the third new frame held an unsafe action and was lost, and not otherwise.

### For the owner to decide
I saw each of these, and each follows from what README.md or NOTES.md says. In the first four, `gain` is known to be 2, and `sample` depends on it.

- **A setting that's sent outright can come to nothing, and leave the old value trusted.** The instrument has been replaced, and `gain` is sent without the field. If that's refused, is `not_run` for `battery`, or is replaced by `gain` 3 with the field, a following `gain` 2 with the field is `unchanged`. `sample` then runs with the new instrument's own gain. The same happens if the outright value is 3 and the next line replaces it, which is the open question in NOTES.md. Should a setting without the field make the worker forget the value until it's `done`?
- **A late echo now does lasting harm.** `gain` 3 is done, and then an echo of the earlier frame sets it back to 2. `gain` 3 with the field is `unchanged`, and `sample` runs with 2. A script that sent `gain` every time used to mend that. A late echo also ran an unsafe action twice.
- **The worker only knows what its own state folder did.** After `gain` 3 was sent from another folder, or after the copy that's been put back was made, `gain` 2 with the field is `unchanged`, and `sample` runs with 3. README.md only warns of an instrument that's replaced or changed by hand.
- **A setting that needn't be sent can still expire.** `gain` 2, with the field and a time limit, waited behind an unanswered action and was `expired`. The `sample` after it was given up for `setting_failed`, though the instrument had that value.
- **A misspelled setting holds nothing back.** After `"set":"gian"` was rejected, an unsafe action ran with the old value.
- **`cancelling` doesn't stop a frame that's still waiting for its slot.** An unsafe action went out and ran after that report.
- **Sending everything again can give a misleading answer.** A rejected setting that had since been corrected counted as failed again, and held back a new action. An unsafe action that had run was `rejected`, since it had left the site file.
- **A new name at a new address starts from nothing.** The same instrument then spent 1720 mJ of an allowance of 1000.
- **With `max_tries` at 1,** a restart ended a command as `unknown` that had never been sent.

## 2027-01-08, a second look at the same code (65f862e)
One new bug, which shows when a setting's code is changed in the site file. No code has changed since the review above, so its bug is still open.

### What I tried
I looked where that review didn't: timing, the modem's link, the site file and older versions. All of it was with the built program, against `simulate` or a fake modem of my own that works out travel times and collisions.

- 48 stories in real time at the demo's bit rate, with 5 or 10 instruments up to 6 km away. They had link delays, losses, a drifting ship, kills or stalls of up to 4 s. Every command was done, and each unsafe action ran once, with its setting. Sounds only collided after a range had jumped, or if a turnaround was wrong.
- 300 stories that killed up to three older builds in turn (dbc1fab, 71c719d and 43cdd7a) and finished with today's, with losses, refusals, and a new `frame_bytes` and `max_tries` for each run. Every folder opened, and every outcome was true.
- Correcting codes and dependencies between runs. Site files with zeros, the largest numbers, a typo or no instruments, and `guard_ms` down to 1.
- Modem lines with CRLF, upper-case hex, repeats, binary noise or 200 kB of chatter.
- Signals, closed standard streams, a full or stalled output, and a save that fails part way.
- A restart with a million commands waiting, and cancelling 100,000 in random order (29 s).

### Bug 2: changing a setting's code lets an unsafe action run after that setting has failed
An operator would change a code on finding that it's wrong, as when the instrument refuses that setting. Use a copy of demo/site.json, an empty state folder, and one `simulate` with no losses for all four runs. It refuses negative values.

1. Run `{"id":"d1","instrument":"lander","set":"delay","value":600}`, which is `done`.
2. Run these two lines. `d2` is `refused`, and `w1` is `not_run` for `setting_failed`.

       {"id":"d2","instrument":"lander","set":"delay","value":-1}
       {"id":"w1","instrument":"lander","run":"drop_weight"}

3. Run `{"id":"w2","instrument":"lander","run":"drop_weight"}`, which is also `not_run` for `setting_failed`.
4. In the site file, change `"delay": 1` to `"delay": 3`. Run `{"id":"w3","instrument":"lander","run":"drop_weight"}`.

**The right answer:** `w3` is `not_run` for `setting_failed`, since no command for `delay` has been done since `d2`. Rule 2 in NOTES.md says that an action never runs with an outdated value, and a later line that it's given up "until that setting is next done or `unchanged`". NOTES.md says that known values go by the setting's code, but no page says that of failures.

**What it did:** `w3` was `done` with result 1, and there was no warning. The whole of the sea's log is:

    address 2: set 1 to 600: done
    address 2: set 1 to -1: refused
    address 2: run 2 once with 0: done

The weight also dropped after a change of code in each of these cases:
- The setting had been `rejected`, or cancelled.
- The site file's code was wrong, and my instrument refused it. After the correction, the setting's line was sent again and got a `duplicate` that said `refused`. The new `drop_weight` on the next line still ran, on a lander whose delay had never been set.
- The setting was still waiting when the code was corrected. It was refused in the next run, and a `drop_weight` that was queued behind it in that run went ahead.

### For the owner to decide
I saw each of these too. None is in the list above, and none breaks what README.md or NOTES.md says.

- **An urgent command waits out a retry's pause, even if that retry is cancelled.** With the demo site, six tries of `voltage` were lost. Then the lander could hear again, `voltage` was cancelled, and two urgent `drop_weight`s were queued. Nothing was sent for 222 s, and the one with a limit of 60 s expired. Should a cancellation or an urgent command cut that pause short?
- **A stalled reader lets an action start long after its time limit.** A `drop_weight` with a limit of 2 s came with 3000 other lines, and nothing read the output for 20 s. It was first transmitted after those 20 s, and ran, since it had already been packed.
- **Correcting `depends_on` doesn't protect a waiting action,** though correcting `safe_to_repeat` does. `gain` 1 and `sample` were waiting when `gain` was added to the dependencies of `sample`. A new `gain` 2 replaced `gain` 1, and `sample` ran with neither.
- **A broken setting holds nothing back, and ordinary scripts can write one.** One had `"value":NaN`, as Python writes it, and another had the id `måling` in Latin-1. Each was rejected without its id, and the `sample` after it ran.
- **An id from before outcomes were kept hides a new value.** `delay` 900 under an id that had set 600 got a bare `duplicate`, and the next `drop_weight` ran with 600.
- **A modem that's connected but doesn't transmit uses up the allowance.** Three frames that never reached the lander took 4680 mJ of its 5000. An urgent `drop_weight` was then `not_run` for `battery`.
- **An instrument that comes back loses its past if another has had its address.** `lander` left the site file, `spare` took its address, and `lander` came back at a new one under its own name. It spent 3120 mJ of an allowance of 2000.
- **Many urgent lines are slow.** 100,000 lines for one instrument took 86 s to queue when every other one was urgent. That's about 7 ms for every 100,000 commands passed, where README.md says 3. A million ordinary lines took under 3 s.
- **A turnaround that's stated too long causes collisions.** With each one a second too long, there were 8 to 16 collisions in each story of 38 to 76 frames. Every command was still done, but the retries cost energy.
