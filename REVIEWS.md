# Reviews

## 2027-01-08, at 536d100

### Bugs
**1. With a small limit on outages and a health check that changes, a run spends minutes planning.**
- **Input.** `Run` on web1 to web500, of one type and 2 minutes each, in a 12 hour window, with no settings. `MayBeDown` is `len(outage) <= 2`. `Restart` succeeds at once. `Down` lists `other1`, which isn't in the job, from the end of every fifth `Restart` to the end of the next, and otherwise nothing.
- **Right answer.** All 500 finish after a few seconds of work. README.md gives a plan's cost as its questions, and this judge takes no time. At the pace of the same job with nothing down, this run's questions would take about 5 s.
- **What it did.** All finished, but it took 3 min 55 s. The first plan took 0.3 s, and later ones up to 9 s, though they had fewer machines to place. `Report.Forbidden` had 177,340 sets.

| Machines | Most allowed down | `other1` is down after | Plans | Questions | Time |
|-:|-:|-|-:|-:|-:|
| 500 | 2 | no wave | 1 | 93,849 | 0.3 s |
| 500 | 2 | every tenth | 53 | 1,322,979 | 90 s |
| 500 | 2 | every fifth | 111 | 1,750,254 | 235 s |
| 400 | 3, as in README.md's example | every second | 159 | 1,260,639 | 148 s |
| 400 | 5 | every second | 88 | 599,010 | 1.5 s |

That time comes out of the window. The fourth job's 161 waves need 322 minutes. In a window of 323, on a clock of real time plus 2 minutes for each wave, only 399 finished.

**2. Minor: the small caller silently ignores all that follows a stray word, even `-confirm`.**
- **Input.** `go run ./cmd/campus -down db3 db2 -confirm </dev/null`, with a space where a comma belongs.
- **Right answer.** An error about `db2`, and no restarts, as for its other bad arguments. The operator asked for the last word, and never said yes.
- **What it did.** It never asked, didn't count db2 as down, and restarted 397 of its simulated machines with no error. The library isn't affected.

### For the owner to decide
These follow README.md and NOTES.md, or the tickets, but could hurt a user. Each was seen.
- **A slow operator's yeses can all be wasted.** Three types have one machine each, of 9, 6 and 2 minutes. The window is 10 minutes, and each answer takes 3. The operator says yes three times and nothing is restarted, though two machines still fit after the first yes.
- **One machine's blip voids a yes for its whole wave.** With 360 machines, a minute for each answer, and a changing 2% of the 240 labs listed as down, seven waves took 9 to 29 questions. `Confirm` isn't told why it's asked again.
- **A no skips the last health check.** If web1 crashes while the operator decides, and they say no because of it, the report has web1 as finished and not relapsed. With a job limit of 1, the rest are "declined" and not "job halted".

An earlier ticket asked for these, or settled them as they stand:
- **A limit that the judge relaxes goes unnoticed.** There are 100 machines of 5 minutes, and one hour. The judge allows one down until the second wave is over, and then any number. 12 finish, and 88 are postponed for "no time".
- **A health check that lags ends the run.** If `Down` still lists the trial just after it came back, the other 99 are blocked, with 55 minutes left.
- **A casualty limit without a growth contains nothing.** With a limit of 1, 239 of 240 machines failed in one wave.
- **A misspelled type's policy is silently ignored.** With one for `Web`, 239 machines of type `web` went in one wave.
- **Machines can be left out though they could go.** Two that may only be down together are both blocked, and one that's down at every second check is given up on after three tries.

And these are smaller:
- If the judge refuses db1 and db2, which are already down, every web server is blocked too.
- A first-listed machine of 58 minutes is its type's trial in a 60 minute window, so nine of 5 minutes are postponed.
- Each halted machine has its own list of all the casualties. That's cheap for 1,000 machines, but 5,000 halted by 5,000 took 8 s and 1.5 GB.

### What else was tried
All of it went through the Go package, and found nothing wrong.
- 200,000 random runs against a separate model of the rules and of each line of the report. They mixed overlapping services, flapping health, failures, errors, growth, limits, odd names, and an operator who is slow, says no or fails. On calm ones, the preview matched the run, and each wave was asked about once.
- The largest and smallest estimates, windows and settings. Nil pointers, `panic(nil)`, `runtime.Goexit` and a nested preview in `Confirm`. A cancel in the last wave, 50 runs at once, and 6,000 in a row with no growth in memory.
- Fleets of 500 and 1,000, with restarts that beat their estimates, and with 1,000 other machines down.
- The small caller with CR LF, blank, unfinished, closed and unreadable input.

## 2027-01-08, a second review, at 9b54bb2
The code hasn't changed since the review above, so its bugs still stand. This one looked at slow tools, health that keeps changing, and the order of the list.

### Bugs
**1. One lab machine down at a time can stall the whole campus for hours, with no operator involved.**
- **Input.** `Run` on the 400 machines and services of cmd/campus, in a 4 hour window, with no settings and no `Confirm`. On the clock that `Job.Now` reads, `Down` takes 1 s, `MayBeDown` 100 ms, and `Restart` succeeds in its wave's estimate. `Down` lists exactly one lab, as if someone were working through them: lab2 for the first 30 s, then lab3, and so on to lab240 and round again. It never lists anything else, and the judge doesn't care about labs.
- **Right answer.** At least the 160 servers that aren't labs finish. They're never down, and share no service with a lab. With the same tool, a job of just those 160 finishes in 2 h 2 min. README.md says that a run doesn't waste the window on plans, or on waves that are turned away.
- **What it did.** It ran the seven trials, and then restarted nothing for 3 h 29 min. 31 machines finished, and 368 were postponed for "no time", including 130 of those 160. There was no error, and nothing in the report shows that waves were turned away.

| The lab that's down changes | `Down` takes | `MayBeDown` takes | Finished | Time with no wave running |
|-|-:|-:|-:|-:|
| never | 1 s | 100 ms | 399 | 2 min |
| every 30 s | 1 s | 20 ms | 400 | 1 min |
| every 30 s | 1 s | 50 ms | 303 | 2 h 59 min |
| every 30 s | 1 s | 100 ms | 31 | 3 h 31 min |
| every minute | 1 s | 100 ms | 302 | 3 h 3 min |
| at each check | 5 s | no time | 86 | 2 h 50 min |

The last row shows that a quick judge doesn't prevent it. Random blips do it too. With 5 s and 20 ms, and each of lab2 to lab240 down for a random 2% of the 15 s periods, 15 runs lost from 3 to 68 minutes. At 5%, they lost from 107 to 163 minutes, and 14 of them left machines out.

**2. If health checks alternate, a job of only 100 machines takes minutes of work.** This is like the first review's bug 1, but here the waves are turned away, so check that a fix mends both.
- **Input.** `Run` on web1 to web100, of one type and 2 minutes each, in a 12 hour window, with no settings. `MayBeDown` is `len(outage) <= 2`, and `Restart` succeeds. `Down` lists `other1`, which isn't in the job, on its second call, its fourth and so on, as two monitors that disagree would if they took turns. No call takes any real time.
- **Right answer.** All 100 finish after a second or so of work, since a wave of one is allowed by either answer. If `other1` is always down, the run takes 0.03 s and 202 health checks.
- **What it did.** All finished, in 100 waves of one, but it took 2 min 41 s, with 9,802 plans and 19,606 health checks. At 1 s for each check, those alone take 5 h 27 min out of the window.

### For the owner to decide
These follow the documents, or aren't ruled out by them, but could hurt a user. Each was seen.
- **If `Restart` sorts its wave in place, its results go to the wrong machines.** It was given web1 and db1, sorted them by name, and answered in that order. web1 failed, but was reported as finished, and db1 as failed. `Down` didn't list web1, so web2 and web3 were restarted. waves.go says "in order", but not that the slice has to be left alone.
- **The first machine listed isn't always the trial, even if it's healthy and fits.** With web1, web2, db1 and db2, and a judge that only refuses web1 with db1, the trials are web1 and db2. Someone who lists a spare database first gets the patch tried on the main one.
- **A trial that crashes and recovers releases its whole type.** On the campus with no settings, lab1 came back, was listed as down, and recovered. The other 239 labs then went in one wave.
- **A longer window can finish far fewer machines.** With 399 web servers of 5 minutes and one database of 50, a window of 49 minutes finishes 399. One of 50 minutes finishes 2, since the trials share a wave.
- **The list's order can nearly double the waves.** Take 380 web servers and 20 databases, of 5 minutes each, with at most 20 machines and one database down. Databases first takes 21 waves. Databases last takes 38, and leaves 14 out of a 2 hour window.
- **A name that monitoring spells differently isn't seen as down.** With `WEB1` and `web2.example.edu` listed by `Down`, web1 and web2 were restarted, with no warning.
- **The package doesn't build once it's vendored.** README.md's example runs, but after `go mod vendor`, lib/waves.h is missing.

### What else was tried
All of it went through the Go package, and found nothing wrong.
- 100,000 small runs with a judge that answers at random, or allows an outage but not its parts, and a health check that flaps and repeats names. 3,717 ended with an "unsettled" machine, which the first review's never did. Each forbidden set and each refusal's blockers had been refused, and each "refused" and "unsettled" agreed with the judge's latest word. Each wave had been announced, the operator was only asked after a round of checks, and with fixed answers the preview matched the run.
- Up to 3,000 tied estimates, which keep the list's order, and 1,000 types with a policy each.
- An empty error message, and names from `Down` that are empty or have a zero byte. 2,000 runs that each follow a `runtime.Goexit` in `Restart`.
- The Go tests under `-race` and `GOEXPERIMENT=cgocheck2`, and the small caller with windows from 4 to 140 minutes.
