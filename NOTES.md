# Notes

## Open questions
- **May a trial share its wave with other types?** It may here. It's the only machine of its own type in that wave. A wave for each trial would use up much of a window.
- **Does "twice" reach across windows?** The library saves nothing, so the rules below are about one run. In the next window, the caller lists only the machines that still need a restart, and each type gets a new trial.
- **Is a machine whose restart failed still down if the health check says it's up?** Here it counts as down for the rest of the run, since a health check can lag. That can block its partners needlessly.
- **Has a trial failed if it comes back and later goes down?** Here it's reported as finished, but the rest of its type is held back for as long as it's down.
- **Should a run wait for a health check that's slow to show a recovery?** It doesn't here. If `Down` still lists the trials just after `Restart` said that they came back, the run ends at once, with the rest of their types blocked. So `Restart` has to wait until `Down` agrees.
- **Does rule 6 cover a machine whose answers keep flapping?** A run has to end, so here it's left out once its last try, in a wave of its own, has been turned away, even if it then looks free again. That takes three waves turned away in a row. The alternative is to keep trying until the window closes.
- **Does rule 6 cover machines that may only be down together?** Not here. A machine that the judge refuses by itself can be blocked, though it would be allowed with a partner. Finding such groups could take a question for every combination.
- **Should a run notice when the judge relaxes a limit?** Here it can go on with the smaller waves that it planned or learned, and `Report.Forbidden` can list sets that are now allowed. The alternative is to ask again before each wave, which costs many more questions.

## Rules that must always hold
1. No wave starts unless our tool has just approved it, together with every machine that's already down.
2. No machine is restarted twice, and none that we didn't list is restarted at all.
3. Each type starts with a single trial, and if that fails, no other machine of the type is touched.
4. No wave starts without its estimated time left in the window.
5. The report tells the truth about every machine, even if the run is cut short.
6. No machine is left out that could safely have been restarted in the time that was left at the end.

## Other rules
- A machine that's already down isn't restarted, since someone may be working on it. It gets its turn if it recovers before the run ends.
- A failure after a type's trial doesn't hold back the type.
- A run never waits for a machine to recover. It ends as soon as no wave can start.
- If the judge refuses the machines that are already down, by themselves, everything is blocked, even in other services. A judge that wants work to go on has to allow that.
- A machine that's both blocked and out of time is reported as blocked.
- If waves are turned away twice for one machine, with no wave run in between, it's set aside until another wave has run. If no other wave can start, it gets a last try by itself. If that's turned away too, and nothing then stands in its way, it's postponed as unsettled.
- A plan is revised after a failed restart or a wave that's turned away. If the health check or the time changes, it's only revised once that would change its next wave, so the later waves that `OnPlan` last heard can be out of date.
- If two or more waves in a row are turned away, and one of them for time, the next plan takes the time that those retries cost off the window. A machine that only just fits can lose its place by that, unless no other could go.
- Before a run ends, the judge is asked again about each machine that it refused. If it now allows one, that gets a wave of its own, and the run goes on.
- If the judge lets a machine into a plan although a learned set ruled it out, every learned set is forgotten. Until then, a set that's out of date can make waves smaller.
- If `Restart` gives the wrong number of results, its whole wave is unconfirmed, and the run stops.
- Only `WindowEnd` sets the window. A context's deadline just cancels the run, and a wave that overruns the window isn't interrupted.
- Names and types are UTF-8 and are compared exactly. A name that's listed twice is an error.
