# Reviews

## 2027-01-08, at 536d100

### Bugs
**1. With a small limit on outages and a health check that changes, a run spends minutes planning.**
- **Input.** `Run` on web1 to web500, of one type and 2 minutes each, in a 12 hour window, with no settings. `MayBeDown` is `len(outage) <= 2`. `Restart` succeeds at once. `Down` lists `other1`, which isn't in the job, from the end of every fifth `Restart` to the end of the next, and otherwise nothing.
- **Right answer.** All 500 finish after a few seconds of work. README.md gives a plan's cost as its questions, and this judge takes no time. At the pace of the same job with nothing down, this run's questions would take about 5 s.
- **What it did.** All finished, but it took 3 min 55 s. The first plan took 0.3 s, and later ones up to 9 s, though they had fewer machines to place. `Report.Forbidden` had 177,340 sets.

| Machines | Most allowed down | `other1` is down after | Plans | Questions | Time |
|-:|-:|-|-:|-:|-:|
| 500 | 2 | no wave | 1 | 93,849 | 0.3 s |
| 500 | 2 | every tenth | 53 | 1,322,979 | 90 s |
| 500 | 2 | every fifth | 111 | 1,750,254 | 235 s |
| 400 | 3, as in README.md's example | every second | 159 | 1,260,639 | 148 s |
| 400 | 5 | every second | 88 | 599,010 | 1.5 s |

That time comes out of the window. The fourth job's 161 waves need 322 minutes. In a window of 323, on a clock of real time plus 2 minutes for each wave, only 399 finished.

**2. Minor: the small caller silently ignores all that follows a stray word, even `-confirm`.**
- **Input.** `go run ./cmd/campus -down db3 db2 -confirm </dev/null`, with a space where a comma belongs.
- **Right answer.** An error about `db2`, and no restarts, as for its other bad arguments. The operator asked for the last word, and never said yes.
- **What it did.** It never asked, didn't count db2 as down, and restarted 397 of its simulated machines with no error. The library isn't affected.

### For the owner to decide
These follow README.md and NOTES.md, or the tickets, but could hurt a user. Each was seen.
- **A slow operator's yeses can all be wasted.** Three types have one machine each, of 9, 6 and 2 minutes. The window is 10 minutes, and each answer takes 3. The operator says yes three times and nothing is restarted, though two machines still fit after the first yes.
- **One machine's blip voids a yes for its whole wave.** With 360 machines, a minute for each answer, and a changing 2% of the 240 labs listed as down, seven waves took 9 to 29 questions. `Confirm` isn't told why it's asked again.
- **A no skips the last health check.** If web1 crashes while the operator decides, and they say no because of it, the report has web1 as finished and not relapsed. With a job limit of 1, the rest are "declined" and not "job halted".

An earlier ticket asked for these, or settled them as they stand:
- **A limit that the judge relaxes goes unnoticed.** There are 100 machines of 5 minutes, and one hour. The judge allows one down until the second wave is over, and then any number. 12 finish, and 88 are postponed for "no time".
- **A health check that lags ends the run.** If `Down` still lists the trial just after it came back, the other 99 are blocked, with 55 minutes left.
- **A casualty limit without a growth contains nothing.** With a limit of 1, 239 of 240 machines failed in one wave.
- **A misspelled type's policy is silently ignored.** With one for `Web`, 239 machines of type `web` went in one wave.
- **Machines can be left out though they could go.** Two that may only be down together are both blocked, and one that's down at every second check is given up on after three tries.

And these are smaller:
- If the judge refuses db1 and db2, which are already down, every web server is blocked too.
- A first-listed machine of 58 minutes is its type's trial in a 60 minute window, so nine of 5 minutes are postponed.
- Each halted machine has its own list of all the casualties. That's cheap for 1,000 machines, but 5,000 halted by 5,000 took 8 s and 1.5 GB.

### What else was tried
All of it went through the Go package, and found nothing wrong.
- 200,000 random runs against a separate model of the rules and of each line of the report. They mixed overlapping services, flapping health, failures, errors, growth, limits, odd names, and an operator who is slow, says no or fails. On calm ones, the preview matched the run, and each wave was asked about once.
- The largest and smallest estimates, windows and settings. Nil pointers, `panic(nil)`, `runtime.Goexit` and a nested preview in `Confirm`. A cancel in the last wave, 50 runs at once, and 6,000 in a row with no growth in memory.
- Fleets of 500 and 1,000, with restarts that beat their estimates, and with 1,000 other machines down.
- The small caller with CR LF, blank, unfinished, closed and unreadable input.
