# waves
A library for Go programs that restarts servers in safe waves.

Your tool says which machines are down, judges whether a set of them may be down together, and performs the restarts. The library packs the machines into waves, starts each type with a single trial, has each wave approved just before it starts, and plans again when something fails. It can also grow its waves with the evidence, halt when the damage mounts, and ask an operator before each wave. It's written in Stet, and called through cgo.

## Try it
You need Stet, Go 1.24 or later, and a C compiler.

```sh
stet release waves.stet --lib c -o hosts/go/lib
cd hosts/go
go run ./cmd/campus
go run ./cmd/campus -down db3 -fail smtp1,imap6 -window 2h
go run ./cmd/campus -confirm
go test ./...
```

[cmd/campus](hosts/go/cmd/campus) is a small caller, which restarts the 400 servers of a simulated university.

## Use it
After that build, add the package to your module. If this folder is ../waves, that's:

```sh
go mod edit -require waves@v0.0.0 -replace waves=../waves/hosts/go
```

```go
package main

import (
	"context"
	"fmt"
	"log"
	"time"

	"waves"
)

type fleet struct{}

// Ask your monitoring here. Include machines that aren't part of the job.
func (fleet) Down(context.Context) ([]string, error) { return []string{"web4"}, nil }

func (fleet) MayBeDown(_ context.Context, outage []string) (bool, error) {
	return len(outage) <= 3, nil
}

// Restart the wave side by side, and wait. A machine's result is nil once Down would see it as up.
func (fleet) Restart(_ context.Context, wave []waves.Machine) ([]error, error) {
	return make([]error, len(wave)), nil
}

func main() {
	job := waves.Job{WindowEnd: time.Now().Add(2 * time.Hour)}
	for _, name := range []string{"web1", "web2", "web3", "web4"} {
		job.Machines = append(job.Machines, waves.Machine{Name: name, Type: "web", Estimate: 5 * time.Minute})
	}

	// A run that's cut short still has a report, so read it before the error.
	report, err := waves.Run(context.Background(), fleet{}, job)
	fmt.Println(report.Waves, report.Names(waves.Blocked)) // [[web1] [web2 web3]] [web4]
	if err != nil {
		log.Fatal(err)
	}
}
```

`waves.Preview` gives the same report without restarting anything, and `Job.OnPlan` hears each revised plan. [waves.go](hosts/go/waves.go) has the whole interface.

| In the report, a machine is | If |
|-|-|
| finished, or failed | `Restart` said so |
| unconfirmed | its restart began, and `Restart` gave an error or the wrong number of results, or changed its list |
| postponed | there was no time, the run was interrupted, the operator said no, or your tool's answers kept changing |
| blocked | it's already down, its type's trial failed or is down, its type or the job is halted, or the judge refuses it with what's down |

`Restart` has to give its results in the order of the list that it was given. If that list's names or their order have changed when it returns, as after a sort in place, no result is believed, even a success. The whole wave is unconfirmed, and the run stops with an error. **Results in the order of a sorted copy can't be noticed,** and would be credited to the wrong machines.

The library saves nothing and takes no locks. In the next window, list only the machines that are still to do, and don't have two runs at once on the same services.

## Contain a bad patch
One good trial proves little, and with no settings the whole type can follow it in one wave. These limit the damage. Each is optional, zero means no limit, and a negative number is an error.

```go
job.DefaultPolicy = waves.Policy{Growth: 2, CasualtyLimit: 3}
job.TypePolicies = map[string]waves.Policy{"db": {Growth: 1, CasualtyLimit: 1}} // Each replaces the default whole.
job.CasualtyLimit = 10                                                          // For all types together.
```

A machine has *relapsed* if it came back and any later health check of the run lists it as down, even if it then recovers. It's a *casualty* if it relapsed or its restart failed, and *sound* if it came back and hasn't relapsed.

- **Growth.** After a type's trial, a wave holds at most `Growth` times as many of its machines as it has sound ones, but one is always allowed. With a growth of 2, 240 machines go in waves of 1, 2, 6, 18, 54 and 159.
- **Halts.** Once a type's casualties reach its limit, no more of that type start. Once all casualties reach the job's limit, no further wave starts. A limit doesn't make a wave smaller, so set a growth too.
- **The report.** A halt isn't an error. The machines that it leaves are blocked as "type halted" or "job halted", and their blockers are all the casualties of the type or the job, in the job's order. "Trial failed" comes first, then those two, and then the other reasons.
- **Relapses.** `Report.Relapsed` lists them in the job's order, with or without settings. They're still finished, since they mustn't be restarted again.

Here's a patch that only lab1 survives. With no settings, it kills the other 239 labs in one wave. With these, it kills four, and every other type finishes.

```console
$ go run ./cmd/campus -fail "$(seq -f lab%g 2 240 | paste -sd, -)" -growth 2 -type-limit 3 -job-limit 10
01:00 waves to go: [7 11 20 42 79 183 24 21 13]
01:40 waves to go: [16 30 43 78 181 21 13]
02:00 waves to go: [24 25 24 24 21 13]
03:20 waves to go: []
finished: 161 of 400
lab2 failed: didn't boot
lab3 failed: didn't boot
lab4 failed: didn't boot
lab5 failed: didn't boot
lab6 blocked: type halted (lab2, lab3, lab4, lab5)
...
lab240 blocked: type halted (lab2, lab3, lab4, lab5)
```

## Confirm each wave
Set `Job.Confirm` to give the operator the last word. It's only asked about a wave that has passed all of its checks, so if all goes as planned, that's once for each wave, trials included.

```go
job.Confirm = func(ctx context.Context, wave []waves.Machine) (bool, error) {
	return askOnCall(ctx, wave) // Your own prompt, pager or chat.
}
```

- **A yes** lets the wave go, if it's still safe. An answer can take any time, so the health, the judge and the clock are checked again. If the wave can no longer go, it's planned again, and the operator is asked afresh.
- **A no** ends the run, and isn't an error. Each untouched machine is postponed as "declined", except that "trial failed", "type halted" and "job halted" come first.
- **An error or a panic** cuts the run short, and leaves that wave untouched.

A run waits for `Confirm` even past the end of the window, so have it return when `ctx` is done. A preview never asks, and shows the run as if every answer were yes.

With `-confirm`, the small caller shows each wave's names and reads a line. A `y` is a yes, and anything else, or the end of input, is a no.

```console
$ printf 'y\ny\n' | go run ./cmd/campus -confirm
01:00 waves to go: [7 268 28 26 25 24 22]
restart auth1, ldap1, smtp1, imap1, web1, db1, lab1? (y/n)
restart db2, imap2, imap3, ..., web21? (y/n)
restart db3, imap6, imap7, ..., web41? (y/n)
01:40 waves to go: []
finished: 275 of 400
auth3 postponed: declined
...
db3 postponed: declined
```

## How it plans
A type's trial is the first machine listed that can go, and it may share its wave with other types. The rest go slowest first, each in the first wave that has room. A wave's estimate is its slowest machine's. This doesn't always find the fewest waves.

Refusals are narrowed down to forbidden sets of up to four machines, which later plans avoid without asking. Larger limits, such as 20 of 120 web servers, are respected but not learned, and `Report.Forbidden` isn't a complete list.

Keep `MayBeDown` quick, since a plan can ask about each waiting machine for each wave, and that time comes out of the window. These runs need one plan. A failed restart or a wave that's turned away costs another, and so does a change in health or time that alters the next wave. But unless a restart failed, a long plan isn't made again whole. Just its next wave is, so the later waves that `OnPlan` hears can be out of date.

| Fleet | Waves | Questions |
|-|-:|-:|
| The 400 servers in cmd/campus | 7 | 938 |
| 1,000 in pools of 50 that can each spare 3 | 18 | 18,796 |
| 500 that have to go one at a time | 500 | 156,629 |

## When health keeps changing
A wave that fails a check is turned away, and planned again. If that happens twice in a row, the run grows wary:
- It plans one wave at a time, of machines that could go by each of its last six health checks.
- If the wave's own health check rules out some of its machines, they're cut out and wait for a later wave. The judge, the clock and the operator are then asked about the rest. Nothing is cut after a yes.
- If waves are still turned away, the types that were in the way and the machines that have been down wait until the others are done, and the wave is halved until it passes.

Wary waves can be smaller, so if the retries were quick, this only lasts for one wave. [NOTES.md](NOTES.md) has the exact rules.

Here a health check takes a second, and on the campus, the judge takes 100 ms.

| Job | Health | All finish in |
|-|-|-:|
| The 400 in cmd/campus | Another lab is down every 30 seconds | 2 h 7 min |
| The same, with an operator who takes a minute | The same | 3 h 13 min |
| 100 of 2 minutes, where any two may be down | Every second check lists an outside machine | 3 h 30 min |

## What's proved
These hold in one run, whatever your tool answers. They cover the Stet code. The Go package, which passes it your job and your tool's answers and hands back the report, is only tested.

The *health check* is `Down`, and the *judge* is `MayBeDown`. A machine counts as down if the latest health check listed it, or if `Restart` said that it failed. A run only knows what it has been told, so it misses a crash after its last health check, such as one while the operator decides on a no.

These are checked before each wave, even one that's been cut down or tried again, and it's proved that no wave starts unless they hold:
- Just before the wave come a health check, the judge's approval and a look at the time, in that order, with no other call to your tool among them. The outage that's approved is exactly the wave and the machines that are down.
- Each machine's estimate fits in the time that's left.
- No machine is restarted twice, or while it's down.
- Each type starts with a single trial. No other machine of that type starts unless the trial came back and is still up.
- No wave holds more of a type than its growth allows, and no machine starts once its type's or the job's casualties have reached their limit. Both count every failure and relapse so far, even one that the wave's own health check shows.

Only listed machines are restarted, and none after a wave whose results are missing. A preview restarts none.

About the operator:
- In a job that asks, no wave starts unless the operator's latest answer was a yes to exactly its machines. The checks above come after that answer.
- After a no, nothing more is restarted, and the operator isn't asked again.
- A machine is only called declined if the operator said no. After a no, each untouched machine is declined, or blocked as "trial failed", "type halted" or "job halted".
- A preview never asks, and nor does a job that isn't set to.

About the end of a run:
- A run or a preview always ends, as long as each of your tool's methods returns, and the operator answers. How soon isn't proved. It doesn't panic, though it could run out of memory.
- A run is reported as cut short exactly when a call to your tool, `Confirm` or `OnPlan` fails, or `Restart` gives the wrong number of results. The Go package treats a panic, a canceled context or a `Restart` that changed its list as a failed call.
- Unless a run is cut short or the operator says no, it only leaves a machine out for one of these reasons, going by its last health check and look at the time:
  - The machine is down or halted.
  - Its type's trial failed or is down.
  - There's no time left for it. It may have fit earlier.
  - The judge has refused an outage of just that machine and those that are down.
  - A wave of that machine alone failed the checks above, and no wave has run since.

About a run's report:
- There's a report if each machine has a name of its own, a type and an estimate above zero. It covers each machine, and lists exactly the waves that `Restart` was given, in order.
- A machine is finished or failed only if `Restart` said so. It's unconfirmed only if `Restart` gave an error or the wrong number of results for its wave, and postponed or blocked only if it wasn't touched.
- It lists exactly the machines that relapsed, in the job's order, even if the run was cut short.
- A machine is only called halted if that limit was reached, and its blockers are then exactly those casualties, in the job's order. That too holds if the run was cut short.
- Unless the run was cut short or the operator said no, each reason for a blocked machine, and each "no time", agrees with what your tool answered. A machine is then only postponed as "unsettled" if a wave of that machine alone failed its checks, and no wave has run since.

## What's only tested
- The packing, the learned sets, the revising of plans, and how many questions a run takes.
- That waves grow as fast as they may while the run isn't wary, and that plans and previews show that growth.
- That a run doesn't waste the window on plans, or on waves that are turned away, and all that a wary run chooses to try or to cut. It can only guess which machines will stay up, so with a slow operator and blips in every service, it can still run out of time. The proofs only look at the time that's left at the end.
- That the operator is only asked about a wave that has passed its checks, and just once for each wave if all goes as planned.
- That a refusal which leaves a machine out is the judge's latest word on it.
- That a machine which was set aside rejoins the very next plan after a wave has run, unless the run is still wary of it.
- In the report: the forbidden sets, the machines that are named for a refusal, which reason is given when several apply, that an unsettled machine could go at the very end, and, in a run that was cut short or ended by a no, that every halted machine is called so and that the other reasons are true.
- A preview's report, and that it matches a run's.
- All of the Go and C code, including its memory, the refusal of negative settings, noticing that `Restart` changed its list, the clock, cancellation and panics in your tool.

A machine can still crash just after its wave's health check, and a wave can take longer than its estimate.
