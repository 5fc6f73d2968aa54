# waves
This library lets a Go program restart hundreds of servers while their services stay available. It's written in Stet, and called through cgo.

You give it a *job*, which is a list of machines and the time at which the maintenance window ends. Each machine has a name, a type and an estimate of how long it will be down. The library packs them into *waves*, whose machines restart side by side, and starts each type with a single machine, its *trial*. It revises the plan when something fails, and reports what became of each machine.

Your tool keeps the knowledge of your services, and provides three methods:
- `Down` is the *health check*. It lists the machines that are down right now.
- `MayBeDown` is the *judge*. It says whether a set of machines may be down together.
- `Restart` restarts one wave, waits for it, and says which machines came back.

Just before each wave, the library checks health, asks the judge about the wave together with all that's down, and makes sure that there's time for it.

## Run a job
You need Stet, Go 1.24 or later, and a C compiler. From this folder, build the library, and make a Go module that uses it:

```sh
stet release waves.stet --lib c -o hosts/go/lib
mkdir -p tmp/example
cd tmp/example
go mod init example
go mod edit -require waves@v0.0.0 -replace waves=../../hosts/go
```

Save this there as main.go. Its job has four web servers, one of which is already down.

```go
package main

import (
	"context"
	"fmt"
	"log"
	"time"

	"waves"
)

type fleet struct{}

// Ask your monitoring here. Include machines that aren't part of the job.
func (fleet) Down(context.Context) ([]string, error) { return []string{"web4"}, nil }

// Put what you know about your services here.
func (fleet) MayBeDown(_ context.Context, outage []string) (bool, error) {
	return len(outage) <= 3, nil
}

// Restart the wave side by side, and wait. A machine's result is nil once Down would see it as up.
func (fleet) Restart(_ context.Context, wave []waves.Machine) ([]error, error) {
	return make([]error, len(wave)), nil
}

func main() {
	job := waves.Job{WindowEnd: time.Now().Add(2 * time.Hour)}
	for _, name := range []string{"web1", "web2", "web3", "web4"} {
		job.Machines = append(job.Machines, waves.Machine{Name: name, Type: "web", Estimate: 5 * time.Minute})
	}

	// A run that's cut short still has a report, so read it before the error.
	report, err := waves.Run(context.Background(), fleet{}, job)
	fmt.Println(report.Waves, report.Names(waves.Blocked))
	if err != nil {
		log.Fatal(err)
	}
}
```

It restarts web1 as the trial, and then web2 with web3. It leaves web4 alone.

```console
$ go run .
[[web1] [web2 web3]] [web4]
```

`waves.Preview` gives the report that a run would if all went as estimated, and restarts nothing. `Job.OnPlan` hears each of a run's plans. [waves.go](hosts/go/waves.go) has the whole interface.

| In the report, a machine is | If |
|-|-|
| finished, or failed | `Restart` said so |
| unconfirmed | its restart began, and `Restart` gave an error or the wrong number of results, or changed its list. The run then stops with an error |
| postponed | there was no time, the run was interrupted, the operator said no ("declined"), or your tool's answers kept changing ("unsettled") |
| blocked | it's already down, its type's trial failed or is down, its type or the job is halted, or the judge refuses it with what's down |

### Settings
One good trial proves little, and with no settings the whole type can follow it in one wave. These settings limit the damage that a bad patch can do. Each is optional, zero means no limit, and a negative number is an error.

A machine has *relapsed* if it came back and any later health check of the run lists it as down, even if it then recovers. `Report.Relapsed` lists those, and they're still finished, since they mustn't be restarted again. A machine is a *casualty* if it relapsed or its restart failed, and *sound* if it came back and hasn't relapsed.

| Field of `Job` | What it does |
|-|-|
| `DefaultPolicy.Growth` | A wave holds at most this many machines of a type for each sound one, but one is always allowed. With 2, a type of 240 goes in waves of 1, 2, 6, 18, 54 and 159. |
| `DefaultPolicy.CasualtyLimit` | Once a type has this many casualties, it's *halted*, and no more of it start. A limit doesn't make a wave smaller, so set a growth too. |
| `TypePolicies` | A type's own policy replaces the default whole. |
| `CasualtyLimit` | Once all types together have this many casualties, the job is halted. |
| `Confirm` | It asks an *operator* about each wave that has passed its checks, trials included. After a yes, the checks are made again, and a wave that now fails one is planned and asked about afresh. A no ends the run. An error or a panic cuts it short, and leaves that wave untouched. |

Neither a halt nor a no is an error. If a machine is left out for several reasons, "trial failed" comes first, then "type halted", "job halted" and "declined", and then the others.

### A larger example
[cmd/campus](hosts/go/cmd/campus) is a small caller, which restarts the 400 servers of a simulated university. Run it from hosts/go. Here one database is down, and two restarts fail. It prints the sizes of the waves in each plan, and then the report.

```console
$ go run ./cmd/campus -down db3 -fail smtp1,imap6 -window 2h
01:00 waves to go: [6 267 27 26 25 24 22]
01:15 waves to go: [265 26 26 25 24 22]
01:45 waves to go: [25 24 23 22 3]
03:00 waves to go: []
finished: 392 of 400
smtp1 failed: didn't boot
smtp2 blocked: trial failed (smtp1)
smtp3 blocked: trial failed (smtp1)
smtp4 blocked: trial failed (smtp1)
imap6 failed: didn't boot
db1 blocked: refused (db1, db3)
db2 blocked: refused (db2, db3)
db3 blocked: already down
```

Its flags `-growth`, `-type-limit` and `-job-limit` set the limits above. With `-confirm`, it shows each wave's names and reads a line. A `y` is a yes, and anything else, or the end of input, is a no.

## What to watch out for
- The package doesn't build after `go mod vendor`.
- Names and types are compared exactly. A policy for a misspelled type is ignored, and a name that monitoring spells differently isn't seen as down.
- The first machine listed isn't always its type's trial. Another type's trial can displace it, if the judge refuses the two together.
- A slow machine paces its whole wave, and the list's order can nearly double the number of waves.
- A service that's already out blocks every machine, even in other services, unless the judge allows for it.
- A slow operator's yeses can use up a short window with nothing restarted. A run waits for `Confirm` even past the end of the window, so have it return when its context is done.
- `Restart` has to give its results in the order of its list. If it changes that list's names or their order, the whole wave is unconfirmed. **Results in the order of a sorted copy can't be noticed,** and would be credited to the wrong machines.
- `Restart` has to wait until `Down` would show a machine as up, or that machine counts as relapsed.
- A machine can still crash just after its wave's health check, and a wave can take longer than its estimate.
- The library saves nothing and takes no locks. In the next window, list only the machines that are still to do, and don't have two runs at once on the same services.

## How it plans
A type's trial is the first machine listed that can go, and it may share its wave with other types. The rest go slowest first, each in the first wave that has room. This doesn't always find the fewest waves.

The judge's refusals are narrowed down to *forbidden sets* of up to four machines, which later plans avoid without asking. Larger limits, such as 20 of 120 web servers, are respected but not learned, so `Report.Forbidden` isn't a complete list.

Keep the judge quick, since a plan can ask about each waiting machine for each wave, and that time comes out of the window. Each of these runs needs one plan. A failed restart costs another, and so can a change in health or time.

| Fleet | Waves | Questions |
|-|-:|-:|
| The 400 servers in cmd/campus | 7 | 938 |
| 1,000 in pools of 50 that can each spare 3 | 18 | 18,796 |
| 500 that have to go one at a time | 500 | 156,629 |

A wave that fails a check is *turned away*, and planned again. If that happens twice in a row, the run grows *wary* for a while. It then prefers machines that have stayed up, and cuts those that are down out of a wave so that the rest can go. [NOTES.md](NOTES.md) has the exact rules.

For example, say that another of the campus's lab machines is down every 30 seconds, a health check takes a second, and the judge takes 100 ms. All 400 machines finish in 2 h 7 min, or in 3 h 13 min with an operator who takes a minute.

## What's proved
These hold in one run, whatever your tool answers, and `stet prove --thorough` proves them. They cover the Stet code. The Go package, which passes it your job and your tool's answers and hands back the report, is only tested.

A machine counts as down if the latest health check listed it, or if `Restart` said that it failed. A run only knows what it has been told, so it misses a crash after its last health check, such as one while the operator decides on a no.

These are checked before each wave, even one that's been cut down or tried again, and it's proved that no wave starts unless they hold:
- Just before the wave come a health check, the judge's approval and a look at the time, in that order, with no other call to your tool among them. The outage that's approved is exactly the wave and the machines that are down.
- Each machine's estimate fits in the time that's left.
- No machine is restarted twice, or while it's down.
- Each type starts with a single trial. No other machine of that type starts unless the trial came back and is still up.
- No wave holds more of a type than its growth allows, and no machine starts once its type's or the job's casualties have reached their limit. Both count every failure and relapse so far, even one that the wave's own health check shows.

Only listed machines are restarted, and none after a wave whose results are missing. A preview restarts none.

The operator has the last word:
- In a job that asks, no wave starts unless the operator's latest answer was a yes to exactly its machines. The checks above come after that answer.
- After a no, nothing more is restarted, and the operator isn't asked again.
- A machine is only called declined if the operator said no. After a no, each untouched machine is declined, or blocked as "trial failed", "type halted" or "job halted".
- A preview never asks, and nor does a job that isn't set to.

A run ends, and only for good reason:
- A run or a preview always ends, as long as each of your tool's methods returns, and the operator answers. How soon isn't proved. It doesn't panic, though it could run out of memory.
- A run is reported as cut short exactly when a call to your tool, `Confirm` or `OnPlan` fails, or `Restart` gives the wrong number of results. The Go package treats a panic, a canceled context or a `Restart` that changed its list as a failed call.
- Unless a run is cut short or the operator says no, it only leaves a machine out for one of these reasons, going by its last health check and look at the time:
  - The machine is down or halted.
  - Its type's trial failed or is down.
  - There's no time left for it. It may have fit earlier.
  - The judge has refused an outage of just that machine and those that are down.
  - A wave of that machine alone failed the checks above, and no wave has run since.

A run's report agrees with what happened:
- There's a report if each machine has a name of its own, a type and an estimate above zero. It covers each machine, and lists exactly the waves that `Restart` was given, in order.
- A machine is finished or failed only if `Restart` said so. It's unconfirmed only if `Restart` gave an error or the wrong number of results for its wave, and postponed or blocked only if it wasn't touched.
- It lists exactly the machines that relapsed, in the job's order, even if the run was cut short.
- A machine is only called halted if that limit was reached, and its blockers are then exactly those casualties, in the job's order. That too holds if the run was cut short.
- Unless the run was cut short or the operator said no, each reason for a blocked machine, and each "no time", agrees with what your tool answered. A machine is then only postponed as "unsettled" if a wave of that machine alone failed its checks, and no wave has run since.

## What's only tested
`stet test --thorough --scripts` runs the Stet tests and the Go tests. They're the only check on the following:
- The packing, the learning of forbidden sets, the revising of plans, and how many questions a run takes.
- That waves grow as fast as they may while the run isn't wary, and that plans and previews show that growth.
- That a run doesn't waste the window on plans, or on waves that are turned away, and all that a wary run chooses to try or to cut. It can only guess which machines will stay up, so with a slow operator and blips in every service, it can still run out of time. The proofs only look at the time that's left at the end.
- That the operator is only asked about a wave that has passed its checks, and just once for each wave if all goes as planned.
- That a refusal which leaves a machine out is the judge's latest word on it.
- That a machine which was set aside rejoins the very next plan after a wave has run, unless the run is still wary of it.
- In the report: the forbidden sets, the machines that are named for a refusal, which reason is given when several apply, that an unsettled machine could go at the very end, and, in a run that was cut short or ended by a no, that every halted machine is called so and that the other reasons are true.
- A preview's report, and that it matches a run's.
- All of the Go and C code, including its memory, the refusal of negative settings, noticing that `Restart` changed its list, the clock, cancellation and panics in your tool.
