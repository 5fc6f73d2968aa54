package waves_test

import (
	"context"
	"errors"
	"testing"
	"time"

	"waves"
)

// askingJob has web1 to web10, with a growth of 2. Its questions count from 1, and are kept in asked.
func askingJob(answer func(question int) (bool, error)) (job waves.Job, asked *[][]string) {
	asked = new([][]string)
	job = jobOf(numbered("web", 1, 10)...)
	job.DefaultPolicy.Growth = 2
	job.Confirm = func(_ context.Context, wave []waves.Machine) (bool, error) {
		var names []string
		for _, machine := range wave {
			names = append(names, machine.Name)
		}
		*asked = append(*asked, names)
		return answer(len(*asked))
	}
	return job, asked
}

func TestARunAsksAboutEachWaveAndAPreviewNeverDoes(t *testing.T) {
	job, asked := askingJob(func(int) (bool, error) { return true, nil })
	previewed, err := waves.Preview(t.Context(), &fleet{}, job)
	expectEqual(t, err, nil)
	expectEqual(t, *asked, nil)

	report, err := waves.Run(t.Context(), &fleet{}, job)
	expectEqual(t, err, nil)
	expectEqual(t, *asked, [][]string{{"web1"}, {"web2", "web3"}, numbered("web", 4, 9), {"web10"}})
	expectEqual(t, report.Waves, *asked)
	expectEqual(t, report.Names(waves.Finished), numbered("web", 1, 10))
	expectEqual(t, previewed, report)
}

func TestANoEndsTheRunWithoutAnError(t *testing.T) {
	for noAt, finished := range map[int]int{1: 0, 3: 3} {
		job, asked := askingJob(func(question int) (bool, error) { return question != noAt, nil })
		f := &fleet{}
		report, err := waves.Run(t.Context(), f, job)
		expectEqual(t, err, nil)
		expectEqual(t, len(*asked), noAt)
		expectEqual(t, len(report.Waves), noAt-1)
		expectEqual(t, f.restarted, numbered("web", 1, finished))
		expectEqual(t, postponedAs(report, waves.Declined), numbered("web", finished+1, 10))
	}
}

func TestAQuestionThatFailsOrPanicsCutsTheRunShort(t *testing.T) {
	lost := errors.New("pager lost")
	for _, how := range []string{"with a yes", "with a no", "by a panic"} {
		job, _ := askingJob(func(question int) (bool, error) {
			if question == 1 {
				return true, nil
			}
			if how == "by a panic" {
				panic(lost)
			}
			return how == "with a yes", lost
		})

		report, err := waves.Run(t.Context(), &fleet{}, job)
		expectError(t, err, "pager lost")
		expectEqual(t, errors.Is(err, lost), how != "by a panic")
		expectEqual(t, report.Names(waves.Finished), []string{"web1"})
		expectEqual(t, postponedAs(report, waves.Interrupted), numbered("web", 2, 10))
	}
}

func TestNoWaveStartsAfterACancelWhileTheOperatorDecides(t *testing.T) {
	for answer, reason := range map[bool]waves.Reason{true: waves.Interrupted, false: waves.Declined} {
		ctx, cancel := context.WithCancel(t.Context())
		defer cancel()
		job := jobOf("a1")
		job.Confirm = func(given context.Context, _ []waves.Machine) (bool, error) {
			cancel()
			expectEqual(t, given.Err(), context.Canceled)
			return answer, nil
		}

		f := &fleet{}
		report, err := waves.Run(ctx, f, job)
		expectEqual(t, errors.Is(err, context.Canceled), true)
		expectEqual(t, f.restarted, nil)
		expectEqual(t, postponedAs(report, reason), []string{"a1"})
	}
}

func TestTheOperatorGetsTheListedMachinesAndCannotChangeTheWave(t *testing.T) {
	job := jobOf("a1", "b1")
	job.Machines[0].Estimate = 10 * time.Minute / 7
	job.Confirm = func(_ context.Context, wave []waves.Machine) (bool, error) {
		expectEqual(t, wave, job.Machines)
		wave[0].Name = "other1"
		return true, nil
	}

	f := &fleet{}
	_, err := waves.Run(t.Context(), f, job)
	expectEqual(t, err, nil)
	expectEqual(t, f.given, job.Machines)
}
