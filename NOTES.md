# Notes

## Open questions
There are none.

## Rules that must always hold
1. A planned reply window never overlaps another one or a transmission.
2. A newer setting replaces an unsent older one only if no action between them depends on it, so every action runs with the settings that were queued before it. It never runs with an outdated value, whether the latest line before it for that setting was queued or rejected, if that line names its instrument and setting. That holds whatever is hurried or withdrawn, and however codes or dependencies are corrected.
3. An action that isn't safe to repeat is never carried out twice. If it goes unanswered, it's only sent again once the instrument has said that it didn't run. That holds whatever is hurried or withdrawn.
4. No instrument is made to spend more than its battery allowance, even if it's renamed.
5. Every command gets one outcome, and that outcome is true. A command that's `done` was itself carried out, even after an older copy of the state folder has been put back.
6. A command that's sent again is never carried out again, and any outcome that it repeats is that command's own.
7. Once a command is cancelled, has expired or is withdrawn for `site_changed`, it's never packed again, even after a restart.
8. An `unchanged` setting was never transmitted, and cost no energy.

Apart from that part of rule 5, none of these can cover what a state folder has forgotten by being put back.

## Other rules
- **Lines.** A line is checked before its id is. Whether two lines are the same command goes by the name of the setting or action, and not by its code. An id is never forgotten. `null` is a bad value for `urgent` and `expires_in_s`.
- **Rejected lines.** One that has `instrument` or `set` more than once counts against every setting that it could mean. A rejected `cancel` line has no `id` in its report unless it had an `id` field, so it can't be taken for the command's own rejection.
- **Replacing.** A setting counts as sent once it's packed, even while its frame waits for a slot. It counts as unsent again if the instrument says that it never got to it. One that becomes urgent by replacing another shortens the retry pauses too.
- **Failed actions.** An action that fails, or whose outcome is unknown, doesn't hold back the commands after it.
- **Frames.** A frame is for one instrument, which has one frame open at a time. An unsafe action ends its frame, and shares it only with settings. A frame that would start more than half of `guard_ms` late is logged and waits for another slot, at no cost.
- **Tries.** A frame doesn't count toward a command's `max_tries` if its reply shows that the instrument stopped before that command. Each try of an unsafe action gets up to `max_tries` status queries. A retry waits half an exchange's length after its window closes, and that doubles with each silence in a row, up to 16 lengths. A late reply counts until the retry is packed.
- **Energy.** An unsafe action is only sent if the allowance would also cover one status query. A command that the allowance can't cover is given up at once, and doesn't wait for it to be raised.
- **Withdrawals.** Withdrawing a command undoes nothing: a setting that it replaced stays replaced, and the commands that it took along stay urgent. Once it has ended, it neither keeps a setting from being replaced nor makes an urgent command take anything along. If it was under way and turns out not to have run, it ends for `setting_failed`, `no_reply` or `battery` if it would have been given up anyway. An action that follows a withdrawn setting is given up when its turn comes, even if a later command for that setting is hurried.
- **Time limits.** A limit counts from when the worker reads the line. Setting the machine's clock during a run doesn't affect it, and a stop counts as no time if the clock has gone back. A limit that ran out during a stop gives the reason `expired`, and not `site_changed`.
- **Unchanged settings.** A setting that has been packed is never `unchanged`, even if the instrument stopped before it.
- **Known values.** They go by the setting's code. A command with `if_changed` that fails leaves the value known, unless it may have been carried out. A forgotten value is known again once any command for that setting is `done`, even one that was queued earlier. A renaming loses the values if the old name stays in the site file or the new name has a past of its own. A state folder from a version that kept no codes loses those of the settings that have failed, or that have a command without `if_changed` waiting.
- **Codes.** A setting's last code is remembered by its name, even while it's out of the site file. Where instruments' names or addresses are swapped, a code that differs from either past has changed. Failures go by the code, so a new name that takes an old code takes its failure too.
- **Dependencies.** A queued command keeps the code and the dependencies that the site file gave it when it arrived. A waiting action has gained a dependency if the site file's action with its name, or the one with its code, depends on a code that it wasn't queued with. So renaming a setting withdraws nothing. The action is also withdrawn if a setting moves from or to a code that it was queued with, even if it loses that dependency in the same change.
- **Renaming.** A new instrument at an address that another leaves in the same change to the site file takes that one's past. Otherwise an address that an instrument has moved from has no past, and nor has a name that was given up in a renaming. If names are swapped, ids go with the name. If an earlier version saved an instrument under several names, what they spent is added up, and a setting that had failed under any of them has failed.
- **Restarts.** A restart's pause goes by the site file as it is now. Nothing is packed, sent or given up in it, so another restart then costs no try and no energy. Only two endings don't wait: an action's that's `unknown` because it's now marked unsafe, and a withdrawn command's that isn't under way. Travel estimates start again from the site file.
- **The modem.** The worker doesn't reconnect to it. It saves and exits, for its supervisor to start it again. A run that can't reach the modem saves nothing, so its site file doesn't count as one that the instruments had. A state folder takes one worker at a time.
