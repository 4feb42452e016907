# Notes

## Open questions
- **Which modem, and which instrument protocol?** SPEC.md names neither, so this project defines both.
- **What is a battery allowance?** It's taken to be a total of energy for each instrument, which doesn't refill with time. The operator raises it in the site file.
- **Should one command be able to use up a whole allowance?** It's assumed not, since an instrument may be out of reach for hours. So a command is also given up after the site's `max_tries`.
- **Should an action run after a setting that it depends on has failed?** It's assumed not, which is the safer choice.

## Rules that must always hold
1. A planned reply window never overlaps another one or a transmission.
2. A newer setting replaces an unsent older one only if no action between them depends on it, so every action runs with the settings that were given before it.
3. An action that isn't safe to repeat is never carried out twice. If it goes unanswered, it's only sent again once the instrument has said that it didn't run.
4. No instrument is made to spend more than its battery allowance.
5. Every command gets one outcome, and that outcome is true.
