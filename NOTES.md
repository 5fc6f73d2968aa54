# Notes

## Open questions
- **May a trial share its wave with other types?** It may here. It's the only machine of its own type in that wave. A wave for each trial would use up much of a window.
- **Does "twice" reach across windows?** The library saves nothing, so the rules below are about one run. In the next window, the caller lists only the machines that still need a restart, and each type gets a new trial.
- **Is a machine whose restart failed still down if the health check says it's up?** Here it counts as down for the rest of the run, since a health check can lag. That can block its partners needlessly.
- **Has a trial failed if it comes back and later goes down?** Here it's reported as finished, but the rest of its type is held back for as long as it's down.

## Rules that must always hold
1. No wave starts unless our tool has just approved it, together with every machine that's already down.
2. No machine is restarted twice, and none that we didn't list is restarted at all.
3. Each type starts with a single trial, and if that fails, no other machine of the type is touched.
4. No wave starts without its estimated time left in the window.
5. The report tells the truth about every machine, even if the run is cut short.
6. No machine is left out that could safely have been restarted in the time that was left at the end.
