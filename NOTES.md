# Notes

## Open questions
- **Does a setting without `urgent` shorten the retry pauses if it replaces an urgent one?** The ticket says that an ordinary command shortens nothing, and README.md that such a setting is urgent. It's assumed that it does.

## Rules that must always hold
1. A planned reply window never overlaps another one or a transmission.
2. A newer setting replaces an unsent older one only if no action between them depends on it, so every action runs with the settings that were queued before it. It never runs with an outdated value, whether the latest line before it for that setting was queued or rejected, if that line names its instrument and setting. That holds whatever is hurried or withdrawn, and however codes or dependencies are corrected.
3. An action that isn't safe to repeat is never carried out twice. If it goes unanswered, it's only sent again once the instrument has said that it didn't run. That holds whatever is hurried or withdrawn.
4. No instrument is made to spend more than its battery allowance, even if it's renamed.
5. Every command gets one outcome, and that outcome is true. A command that's `done` was itself carried out, even after an older copy of the state folder has been put back.
6. A command that's sent again is never carried out again, and any outcome that it repeats is that command's own.
7. Once a command is cancelled, has expired or is withdrawn for `site_changed`, it's never packed again, even after a restart.
8. An `unchanged` setting was never transmitted, and cost no energy.
9. Input that doesn't use `if_changed` is handled as it was before there was such a field.

Apart from that part of rule 5, none of these can cover what a state folder has forgotten by being put back.

## Other rules
- A setting counts as sent once it's packed, even while its frame waits for a slot. It counts as unsent again if the instrument says that it never got to it.
- Once a setting is refused or given up, every action that depends on it is given up too, even a later one, until that setting is next done or `unchanged`.
- A setting is found to be `unchanged` when its turn comes to be packed, and no earlier command for that setting is waiting. Until then it can be replaced, hurried or withdrawn like any other.
- A setting that has been packed is never `unchanged`, even if the instrument stopped before it.
- A command with `if_changed` that fails leaves its setting's value known, unless it may have been carried out. A forgotten value is known again once any command for that setting is `done`, even one that was queued earlier.
- A state folder from a version that kept no codes loses the values of the settings that have failed, or that have a command without `if_changed` waiting.
- Values are remembered by the setting's code. They're forgotten if the instrument's address changes, or if it's renamed while its old name stays in the site file or its new name has a past of its own, as when names are swapped.
- A setting's last code is remembered by its name, even while it's out of the site file. It's part of its instrument's past, so where names or addresses are swapped, a code that differs from either past has changed.
- Failures go by the setting's code, so a new name that takes an old code takes its failure too.
- A run that can't reach the modem saves nothing, so its site file doesn't count as one that the instruments had.
- A rejected line that has `instrument` or `set` more than once counts against every setting that it could mean.
- An action that follows a withdrawn setting is given up when its turn comes, and not at once. It stays held back even if a later command for that setting is hurried.
- A command that's withdrawn while under way, and then turns out not to have run, ends for `setting_failed`, `no_reply` or `battery` if it would have been given up anyway.
- A withdrawn command that has ended no longer orders the others. It doesn't keep a setting from being replaced, and an urgent command takes nothing along for its sake.
- Withdrawing a command undoes nothing. A setting that it replaced stays replaced, and the commands that it took along stay urgent.
- A time limit counts from when the worker reads the line. Setting the machine's clock while the worker runs doesn't affect it, and a stop counts as no time if the clock has gone back.
- `null` is a bad value for `urgent` and `expires_in_s`.
- A rejected `cancel` line has no `id` in its report unless it had an `id` field, so it can't be taken for the command's own rejection.
- An action that fails, or whose outcome is unknown, doesn't hold back the commands after it.
- A frame is for one instrument, which has one frame open at a time. An unsafe action ends its frame, and shares it only with settings.
- An allowance is a total, which doesn't refill with time. The operator raises it in the site file.
- Every frame is charged in full, even if it's never answered. An unsafe action is only sent if the allowance would also cover one status query.
- A command that the allowance can't cover is given up at once, and doesn't wait for it to be raised.
- A frame doesn't count toward a command's `max_tries` if its reply shows that the instrument stopped before that command.
- Each try of an unsafe action gets up to `max_tries` status queries.
- A retry waits half an exchange's length after its window closes, and that doubles with each silence in a row, up to 16 lengths, until an urgent command is queued. A late reply counts until the retry is packed.
- A frame that would start more than half of `guard_ms` late is logged and waits for another slot, at no cost.
- After a restart, frames that were open count as lost tries, even one that was still waiting for its slot. With `max_tries` at 1, its command can end as `unknown` without having been sent.
- If any frames were open at a restart, nothing is packed, sent or given up until their replies must have passed, by the site file as it is now. So another restart during that pause costs no try and no energy. Only two endings don't wait: an action's that's `unknown` because it's now marked unsafe, and a withdrawn command's that isn't under way. Travel estimates start again from the site file.
- A new instrument at an address that another leaves in the same change to the site file takes that one's spent energy and failed settings. If names are swapped, ids go with the name.
- An address that an instrument has moved from has no past, unless another took it in the same change to the site file. Nor has a name that was given up in a renaming.
- If an earlier version saved an instrument under several names, what they spent is added up, and a setting that had failed under any of them has failed.
- A queued command keeps the code and the dependencies that the site file gave it when it arrived.
- A waiting action has gained a dependency if the site file's action with its name, or the one with its code, depends on a code that it wasn't queued with. So renaming a setting withdraws nothing.
- It's also withdrawn if a setting moves from or to a code that it was queued with, even if it loses that dependency in the same change.
- If its time limit ran out while the worker was stopped, its reason is `expired`, and not `site_changed`.
- An id is never forgotten.
- Whether two lines are the same command goes by the name of the setting or action, and not by its code.
- A line is checked before its id is, so a command that's sent again after its action has left the site file is `rejected`, even if it ran.
- The worker doesn't reconnect to the modem. It saves and exits, for its supervisor to start it again.
- A state folder takes one worker at a time. Nothing stops workers with different folders from sharing a modem, and they mustn't.
