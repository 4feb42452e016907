# Reviews

## 2027-01-08, after `if_changed` (e4a99d8)
One bug, which only shows after an older copy of the state folder has been put back. I found none in ordinary use of `if_changed`.

### What I tried
All of it was with the built program, against `simulate` or a fake modem and instruments of my own.

- 800 random stories of 70 lines, with losses, refusals, resets, low batteries, hurrying, cancelling, time limits and kills. Every action found its settings, no unsafe one ran twice, no allowance was passed, and the outcomes agreed with what the instruments did.
- 150 stories without the field gave the same frames and reports from this build and the one before the ticket. That build's state folders open, even one from a kill with an unsafe action in doubt.
- Bad and repeated fields, odd text, the extreme values, a 50 MB id, and the worker's own output as its input.
- Renaming, renaming back, retiring, swapping names and moving addresses.
- A snapshot cut short, a state folder that's linked, locked or removed while in use, and an older snapshot put back.
- Up to a million lines, and 256 settings. None took over 20 s.
- In a scratch copy, the ticket's edit (resend after three unanswered queries) now fails the proof.

### Bug 1: after an older snapshot is put back, new commands that never ran are reported `done`
An operator would put one back when the worker says that its snapshot is damaged. Use demo/site.json, an empty state folder, and one `simulate` with no losses for all four runs.

1. Run `{"id":"d1","instrument":"lander","set":"delay","value":600}`. Then copy the folder's `snapshot`.
2. Run `{"id":"w1","instrument":"lander","run":"drop_weight","argument":1}`. Then put the copy back.
3. Run these two lines at once:

       {"id":"d2","instrument":"lander","set":"delay","value":900}
       {"id":"w2","instrument":"lander","run":"drop_weight","argument":2}

4. Run `{"id":"d3","instrument":"lander","set":"delay","value":900,"if_changed":true}`.

**The right answer:** `d2` and `w2` are carried out, and `w2` has result 2, or else they aren't reported `done`. Rule 5 in NOTES.md says that every outcome is true, and PROTOCOL.md that each request has a new number. The worker can't be expected to remember `w1`, but these commands came after the copy was put back. With an empty folder in place of the copy, a new unsafe action runs as it should.

**What it did:** `d2` was `done`, `w2` was `done` with result 1, which is `w1`'s, and `d3` was `unchanged`. There was no warning. The lander carried out neither command, and its delay is still 600. The whole of the sea's log is:

    address 2: set 1 to 600: done
    address 2: run 2 once with 1: done
    address 2: status query: done

Here the copy is one frame old. With one that's three frames old, I saw the same when the third new frame held an unsafe action and was lost, and not otherwise.

### For the owner to decide
I saw each of these, and each follows from what README.md or NOTES.md says. In the first four, `gain` is known to be 2, and `sample` depends on it.

- **A setting that's sent outright can come to nothing, and leave the old value trusted.** The instrument has been replaced, and `gain` is sent without the field. If that's refused, is `not_run` for `battery`, or is replaced by `gain` 3 with the field, a following `gain` 2 with the field is `unchanged`. `sample` then runs with the new instrument's own gain. The same happens if the outright value is 3 and the next line replaces it, which is the open question in NOTES.md. Should a setting without the field make the worker forget the value until it's `done`?
- **A late echo now does lasting harm.** `gain` 3 is done, and then an echo of the earlier frame sets it back to 2. `gain` 3 with the field is `unchanged`, and `sample` runs with 2. A script that sent `gain` every time used to mend that. A late echo also ran an unsafe action twice.
- **The worker only knows what its own state folder did.** After `gain` 3 was sent from another folder, or after the copy that's been put back was made, `gain` 2 with the field is `unchanged`, and `sample` runs with 3. README.md only warns of an instrument that's replaced or changed by hand.
- **A setting that needn't be sent can still expire.** `gain` 2, with the field and a time limit, waited behind an unanswered action and was `expired`. The `sample` after it was given up for `setting_failed`, though the instrument had that value.
- **A misspelled setting holds nothing back.** After `"set":"gian"` was rejected, an unsafe action ran with the old value.
- **`cancelling` doesn't stop a frame that's still waiting for its slot.** An unsafe action went out and ran after that report.
- **Sending everything again can give a misleading answer.** A rejected setting that had since been corrected counted as failed again, and held back a new action. An unsafe action that had run was `rejected`, since it had left the site file.
- **A new name at a new address starts from nothing.** The same instrument then spent 1720 mJ of an allowance of 1000.
- **With `max_tries` at 1,** a restart ended a command as `unknown` that had never been sent.
