# Notes

## Open questions
None.

## Rules that must always hold
Each is about one run. In the next window, each type gets a new trial, and has no sound machines or casualties. README.md defines the terms.

1. No wave starts, even one that's been cut down or tried again, unless all of these hold just before it:
   - Our tool has just approved it, together with every machine that's already down.
   - Its estimated time is left in the window.
   - It holds no more of a type than its growth allows, and neither that type's nor the job's casualties have reached their limit. Both go by all that the run has heard, up to and including that wave's own health check.
   - In a job that asks, the operator's latest answer was a yes to exactly its machines.
2. No machine is restarted twice, and none that we didn't list is restarted at all.
3. Each type starts with a single trial, and if that fails, no other machine of the type is touched.
4. After a no, nothing more is restarted, and the operator isn't asked again.
5. If the restart step changes the names or the order of its list, no result of that wave is believed, and nothing more is restarted.
6. The report tells the truth about every machine, even if the run is cut short. It lists exactly the machines that relapsed, calls a machine halted only if that limit was reached, and calls one declined only if the operator said no.
7. No machine is left out that could safely have been restarted in the time that was left at the end. The exceptions are halted machines, those left by the operator's no, one whose last try was turned away, and those that may only be down together.
8. Health that keeps changing doesn't make a run spend its window on retries, while machines wait that could safely go by every answer.

## Other rules

### Machines that have to wait
- A machine that's already down gets its turn if it recovers before the run ends, and so does the type of a trial that relapsed. But a run never waits for that, and ends as soon as no wave can start.
- A failure after a type's trial doesn't hold back the type, unless a limit halts it.
- A machine that's both blocked and out of time is reported as blocked.

### Revising a plan
- If health or the time changes, a plan is only revised once that would change its next wave, so the later waves that `OnPlan` last heard can be out of date.
- Unless the run is wary, a revision plans the whole run afresh after a failed restart, or if that keeps the planned waves that the run has thrown away to 32 in all. Otherwise the run plans one wave at a time. `OnPlan` then hears that wave, followed by what's left of the last whole plan, without the machines that are down or held back by a trial or a halt.
- If the judge lets a machine into a plan although a learned set ruled it out, every learned set is forgotten. Until then, a limit that the judge has relaxed can still make waves smaller, and `Report.Forbidden` can list sets that are now allowed.
- Before a run ends, the judge is asked again about each machine that it refused. If it now allows one, that gets a wave of its own, and the run goes on.

### Retries
- **Turning away.** If a wave's own health check rules out any of its machines, as when one is down or a relapse makes the wave too large, the whole wave is turned away. But a wary run cuts those machines out, and goes on to the other checks. It never cuts a wave after the operator's yes, and `OnPlan` doesn't hear of a cut. A wave that's turned away after a yes counts like any other.
- **Their cost.** This is the time from the health check after the first wave in a row that was turned away, including the operator's. A run stays wary until it has run a wave, and its waves' estimates add up to 50 times that cost. If two or more waves in a row are turned away, and one of them for time, the next plan also takes the cost off the window. A machine that only just fits can lose its place by that, unless no other could go.
- **Wary plans.** A wary run plans one wave at a time, of machines that could go by each of its last six health checks, or if there are none, by the latest alone. Once two wary waves have been turned away, a machine gets one mark if it has ever been listed as down, and one if its type stood in the way of two of those waves. It waits for as long as any with fewer marks can go, so it can lose its place as a trial. From the third such wave on, the next try is the half of that wave without the machine that stood in its way. Those waves are forgotten when the run stops being wary.
- **Giving up.** If waves are turned away twice for one machine, with no wave run in between, it's set aside until another wave has run. If no other wave can start, it gets a last try by itself. If that's turned away too, and nothing then stands in its way, it's postponed as unsettled.

### The Go package and the small caller
- After a no, the only further call is the empty plan to `OnPlan`, so halts and relapses go by the health check from before the question. If the run has been canceled by then, or `OnPlan` panics, it returns that error, but its machines are still declined.
- `Restart` may change the types and estimates in its list, or reorder it and put it back, since only the names are compared, as it returns. If it also returns an error, that's the run's error.
- Only `WindowEnd` sets the window. A context's deadline just cancels the run, and a wave that overruns the window isn't interrupted.
- It's an error if a name or a type isn't UTF-8, if a name is listed twice, or if a number is negative, even in a policy for a type that isn't in the job.
- For the small caller, `Y`, `yes` and a `y` with spaces are each a no. Input that can't be read is an error.
- The small caller refuses any word that isn't a flag or a flag's value, before it plans anything. It names the first, and exits with 2, as for a bad flag.
