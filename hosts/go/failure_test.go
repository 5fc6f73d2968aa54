package waves_test

import (
	"context"
	"errors"
	"fmt"
	"runtime"
	"sync"
	"testing"
	"time"

	"waves"
)

func TestABadJobIsRefusedBeforeTheFleetIsAsked(t *testing.T) {
	for words, spoil := range map[string]func(*waves.Job){
		"no WindowEnd":                       func(job *waves.Job) { job.WindowEnd = time.Time{} },
		"has no name":                        func(job *waves.Job) { job.Machines[1].Name = "" },
		"has no type":                        func(job *waves.Job) { job.Machines[1].Type = "" },
		"needs an estimate":                  func(job *waves.Job) { job.Machines[1].Estimate = -1 },
		"isn't UTF-8":                        func(job *waves.Job) { job.Machines[1].Name = "\xff" },
		`Machines[1] ("a1") is listed twice`: func(job *waves.Job) { job.Machines[1].Name = "a1" },
	} {
		job := jobOf("a1", "a2")
		spoil(&job)
		_, err := waves.Run(t.Context(), nil, job)
		expectError(t, err, words)
	}
}

func TestAnEmptyJob(t *testing.T) {
	report, err := waves.Run(t.Context(), &fleet{}, jobOf())
	expectEqual(t, err, nil)
	expectEqual(t, len(report.Outcomes), 0)
}

func TestAFleetThatFailsOrPanicsStillGetsAReport(t *testing.T) {
	lost := errors.New("link lost")
	for method, want := range map[string]waves.Outcome{
		"Down":      {Name: "a2", Status: waves.Postponed, Reason: waves.Interrupted},
		"MayBeDown": {Name: "a2", Status: waves.Postponed, Reason: waves.Interrupted},
		"Restart":   {Name: "a2", Status: waves.Unconfirmed},
	} {
		for _, panics := range []bool{false, true} {
			isTrialOver := false
			f := &fleet{before: func(called string) error {
				if !isTrialOver || called != method {
					isTrialOver = isTrialOver || called == "Restart"
					return nil
				}
				if panics {
					panic(lost)
				}
				return lost
			}}

			report, err := waves.Run(t.Context(), f, jobOf("a1", "a2"))
			expectError(t, err, "link lost")
			expectEqual(t, errors.Is(err, lost), !panics)
			expectEqual(t, report.Outcomes, []waves.Outcome{{Name: "a1", Status: waves.Finished}, want})
		}
	}
}

func TestNoWaveStartsAfterACancel(t *testing.T) {
	// Cancel during each of the fleet's calls in turn, until the run has no more.
	for cancelAt := 1; ; cancelAt++ {
		ctx, cancel := context.WithCancel(t.Context())
		calls := 0
		f := &fleet{before: func(string) error {
			if calls++; calls == cancelAt {
				cancel()
			}
			return nil
		}}

		report, err := waves.Run(ctx, f, jobOf("a1", "a2"))
		cancel()
		if calls < cancelAt {
			return
		}
		expectEqual(t, calls, cancelAt)
		expectEqual(t, errors.Is(err, context.Canceled), true)
		expectEqual(t, report.Names(waves.Finished), f.restarted)
		expectEqual(t, len(report.Names(waves.Postponed)), 2-len(f.restarted))
	}
}

func TestNoWaveStartsAfterACancelWhileTheTimeIsRead(t *testing.T) {
	ctx, cancel := context.WithCancel(t.Context())
	defer cancel()
	job := jobOf("a1")
	isPlanned := false
	job.OnPlan = func([][]waves.Machine) { isPlanned = true }
	job.Now = func() time.Time {
		if isPlanned {
			cancel()
		}
		return time.Now()
	}

	f := &fleet{}
	report, err := waves.Run(ctx, f, job)
	expectEqual(t, errors.Is(err, context.Canceled), true)
	expectEqual(t, f.restarted, nil)
	expectEqual(t, report.Names(waves.Postponed), []string{"a1"})
}

func TestMissingResultsAreNotSuccess(t *testing.T) {
	report, err := waves.Run(t.Context(), &fleet{isSilent: true}, jobOf("a1", "a2"))
	expectError(t, err, "a wave of 1 got 0 results")
	expectEqual(t, report.Names(waves.Unconfirmed), []string{"a1"})
}

func TestAGarbledHealthCheckStopsTheRun(t *testing.T) {
	report, err := waves.Run(t.Context(), &fleet{down: []string{"\xff"}}, jobOf("a1"))
	expectError(t, err, "isn't UTF-8")
	expectEqual(t, report.Names(waves.Postponed), []string{"a1"})
}

func TestAJudgeThatContradictsItselfEndsTheRun(t *testing.T) {
	isAllowed := false
	f := &fleet{judge: func([]string) bool { isAllowed = !isAllowed; return isAllowed }}
	report, err := waves.Run(t.Context(), f, jobOf("a1"))
	expectEqual(t, err, nil)
	expectEqual(t, report.Outcomes, []waves.Outcome{{Name: "a1", Status: waves.Postponed, Reason: waves.Unsettled}})
}

func TestRoundingNeverStretchesTheWindow(t *testing.T) {
	for left, finished := range map[time.Duration]int{-time.Hour: 0, 1499: 0, 2000: 1} {
		job := jobOf("a1")
		job.Machines[0].Estimate = 1500 * time.Nanosecond
		job.Now = func() time.Time { return job.WindowEnd.Add(-left) }
		report, err := waves.Run(t.Context(), &fleet{}, job)
		expectEqual(t, err, nil)
		expectEqual(t, len(report.Names(waves.Finished)), finished)
	}
}

func TestSimultaneousAndNestedCallsKeepTheirOwnFleets(t *testing.T) {
	var group sync.WaitGroup
	for i := range 16 {
		group.Add(1)
		go func() {
			defer group.Done()
			f := &fleet{before: func(string) error {
				runtime.Gosched()
				_, err := waves.Run(t.Context(), &fleet{}, jobOf("inner1"))
				return err
			}}
			names := []string{fmt.Sprint("a", i), fmt.Sprint("a", 100+i)}
			_, err := waves.Run(t.Context(), f, jobOf(names...))
			expectEqual(t, err, nil)
			expectEqual(t, f.restarted, names)
		}()
	}
	group.Wait()
}
