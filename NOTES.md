# Notes

## Open questions
None.

## Rules that must always hold
1. No wave starts unless our tool has just approved it, together with every machine that's already down.
2. No machine is restarted twice, and none that we didn't list is restarted at all.
3. Each type starts with a single trial, and if that fails, no other machine of the type is touched.
4. No wave starts without its estimated time left in the window.
5. The report tells the truth about every machine, even if the run is cut short.
6. No machine is left out that could safely have been restarted in the time that was left at the end. The exceptions are halted machines, those left by the operator's no, one whose last try was turned away, and those that may only be down together.
7. No wave holds more of a type than its growth allows, by all that the run has heard, up to and including that wave's own health check.
8. By that same knowledge, no machine starts once its type's or the job's casualties have reached their limit.
9. The report lists exactly the machines that relapsed, and calls a machine halted only if that limit was reached.
10. In a job that asks, no wave starts unless the operator's latest answer was a yes to exactly its machines.
11. After a no, nothing more is restarted, and the operator isn't asked again.
12. A machine is called declined only if the operator said no.
13. If the restart step changes the names or the order of its list, no result of that wave is believed, and nothing more is restarted.
14. Health that keeps changing doesn't make a run spend its window on retries, while machines wait that could safely go by every answer.
15. A wave that's been cut down or tried again still passes every check just before it starts, and in a job that asks, it has a yes to exactly its machines.

## Other rules
- Every rule is about one run, since the library saves nothing. In the next window, each type gets a new trial, and has no sound machines or casualties.
- A trial may share its wave with other types. It's the only machine of its own type in that wave.
- A machine whose restart failed counts as down for the rest of the run, even if the health check says it's up.
- A trial that relapses holds back the rest of its type for as long as it's down. Once it recovers, its type goes on, unless a limit halts it.
- A run doesn't wait for a health check that's slow to show a recovery. If `Down` still lists a machine after `Restart` said that it came back, it has relapsed. So `Restart` has to wait until `Down` agrees.
- A machine that's already down isn't restarted, since someone may be working on it. It gets its turn if it recovers before the run ends.
- A failure after a type's trial doesn't hold back the type, unless a limit halts it.
- A negative number is an error even in a policy for a type that isn't in the job.
- A casualty limit doesn't make a wave smaller, so one wave can take the casualties past it.
- If a wave's own health check rules out any of its machines, as when one is down or a relapse makes the wave too large, the whole wave is turned away and planned again. But a wary run (see below) cuts those machines out, and goes on to the other checks. It never cuts a wave after the operator's yes, and `OnPlan` doesn't hear of a cut.
- A run never waits for a machine to recover. It ends as soon as no wave can start.
- If the judge refuses the machines that are already down, by themselves, everything is blocked, even in other services. A judge that wants work to go on has to allow that.
- A machine that the judge refuses by itself can be blocked, though it would be allowed with a partner.
- A machine that's both blocked and out of time is reported as blocked.
- After two waves in a row are turned away, a run is *wary*. It plans one wave at a time, of machines that could go by each of its last six health checks. If there are none, it goes by the latest alone.
- A run stays wary until it has run a wave, and its waves' estimates add up to 50 times what its retries took. That's counted from the health check after the first wave in a row that was turned away.
- Once two waves have been turned away while a run is wary, a machine gets one mark if it has ever been listed as down, and one if its type stood in the way of two of those waves. It waits for as long as any with fewer marks can go, so it can lose its place as a trial. From the third such wave on, the next try is the half of that wave without the machine that stood in its way. All this is forgotten when the run stops being wary.
- If waves are turned away twice for one machine, with no wave run in between, it's set aside until another wave has run. If no other wave can start, it gets a last try by itself. If that's turned away too, and nothing then stands in its way, it's postponed as unsettled.
- A plan is revised after a failed restart or a wave that's turned away. If the health check or the time changes, it's only revised once that would change its next wave, so the later waves that `OnPlan` last heard can be out of date.
- Unless the run is wary, a revision plans the whole run afresh after a failed restart, or if that keeps the planned waves that the run has thrown away to 32 in all. Otherwise the run plans one wave at a time. `OnPlan` then hears that wave, followed by what's left of the last whole plan, without the machines that are down or held back by a trial or a halt.
- If two or more waves in a row are turned away, and one of them for time, the next plan takes the time that those retries cost off the window. A machine that only just fits can lose its place by that, unless no other could go.
- Before a run ends, the judge is asked again about each machine that it refused. If it now allows one, that gets a wave of its own, and the run goes on.
- If the judge lets a machine into a plan although a learned set ruled it out, every learned set is forgotten. Until then, a set that's out of date can make waves smaller.
- If the judge relaxes a limit, a run can go on with the smaller waves that it planned, and `Report.Forbidden` can list sets that are now allowed.
- A wave that's turned away after a yes counts like any other that's turned away, and the operator's time is part of what its retries cost.
- After a no, the only further call is the empty plan to `OnPlan`, so halts and relapses go by the health check from before the question. If the run has been canceled by then, or `OnPlan` panics, it returns that error, but its machines are still declined.
- If `Restart` gives the wrong number of results, its whole wave is unconfirmed, and the run stops.
- `Restart` may change the types and estimates in its list, or reorder it and put it back, since only the names are compared, as it returns. If it also returns an error, that's the run's error.
- Only `WindowEnd` sets the window. A context's deadline just cancels the run, and a wave that overruns the window isn't interrupted.
- Names and types are UTF-8 and are compared exactly. A name that's listed twice is an error.
- The small caller's yes is exactly `y`, so `Y`, `yes` and a `y` with spaces are each a no. Input that can't be read is an error.
- The small caller refuses any word that isn't a flag or a flag's value, before it plans anything. It names the first, and exits with 2, as for a bad flag.
