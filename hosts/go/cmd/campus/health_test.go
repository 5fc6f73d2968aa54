package main

import (
	"context"
	"fmt"
	"slices"
	"strings"
	"testing"
	"time"

	"waves"
)

// A restless campus has health that keeps changing, and calls that take time on its clock.
type restless struct {
	auditor
	health            func() []string
	checking, judging time.Duration
	checks, wavesRun  int
	latestYes         []waves.Machine
}

func newRestless(t *testing.T, c *campus) *restless {
	return &restless{auditor: auditor{campus: c, t: t, restarted: map[string]bool{}}}
}

// webPool makes a job of web servers, whose service also has other1.
func webPool(size, spare int) *campus {
	sites := service{"sites", spare}
	c := &campus{services: map[string][]service{"other1": {sites}}}
	c.add("web", size, 2*time.Minute, sites)
	return c
}

func other1If(isDown bool) []string {
	if isDown {
		return []string{"other1"}
	}
	return nil
}

func (r *restless) Down(context.Context) ([]string, error) {
	r.checks++
	r.now = r.now.Add(r.checking)
	r.down = r.health()
	return r.down, nil
}

func (r *restless) MayBeDown(ctx context.Context, outage []string) (bool, error) {
	r.now = r.now.Add(r.judging)
	return r.auditor.MayBeDown(ctx, outage)
}

func (r *restless) Restart(ctx context.Context, wave []waves.Machine) ([]error, error) {
	r.wavesRun++
	if r.confirm != nil && !slices.Equal(wave, r.latestYes) {
		r.t.Errorf("wave %d isn't the one that got the latest yes", r.wavesRun)
	}
	if slices.ContainsFunc(wave, func(m waves.Machine) bool { return slices.Contains(r.down, m.Name) }) {
		r.t.Errorf("wave %d has a machine that's down", r.wavesRun)
	}
	return r.auditor.Restart(ctx, wave)
}

// run returns the machines that finished, which mustn't take over 10 seconds of real time.
func (r *restless) run(window time.Duration) []string {
	start, realStart := r.now, time.Now()
	ctx, cancel := context.WithTimeout(r.t.Context(), 10*time.Second)
	defer cancel()
	report, err := waves.Run(ctx, r, waves.Job{
		Machines:  r.machines,
		WindowEnd: r.now.Add(window),
		Now:       func() time.Time { return r.now },
		Confirm:   r.confirm,
	})

	finished := report.Names(waves.Finished)
	r.t.Logf("%d finished in %v (really %v), with %d waves, %d health checks and %d questions",
		len(finished), r.now.Sub(start), time.Since(realStart), r.wavesRun, r.checks, r.questions)
	if err != nil {
		r.t.Error(err)
	}
	return finished
}

func (r *restless) expectAllFinish(window time.Duration) {
	if finished := r.run(window); len(finished) != len(r.machines) {
		r.t.Errorf("%d of %d finished", len(finished), len(r.machines))
	}
}

func TestAnOutsideMachineThatComesAndGoesTakesSecondsOfPlanning(t *testing.T) {
	for _, test := range []struct{ size, spare, period int }{{500, 2, 5}, {400, 3, 2}} {
		r := newRestless(t, webPool(test.size, test.spare))
		r.health = func() []string { return other1If(r.wavesRun > 0 && r.wavesRun%test.period == 0) }
		r.expectAllFinish(12 * time.Hour)
	}
}

func TestMonitorsThatDisagreeLeaveTimeForEveryMachine(t *testing.T) {
	for _, test := range []struct{ window, checking, judging time.Duration }{
		{4 * time.Hour, time.Second, 0},
		{12 * time.Hour, 0, 0},
		{4 * time.Hour, 5 * time.Second, 0},
		{4 * time.Hour, time.Second, 100 * time.Millisecond},
	} {
		r := newRestless(t, webPool(100, 2))
		r.checking, r.judging = test.checking, test.judging
		r.health = func() []string { return other1If(r.checks%2 == 0) }
		r.expectAllFinish(test.window)
	}
}

// labOnTurn counts its turns from 0, and goes from lab2 to lab240 and round again.
func labOnTurn(turn int) []string { return []string{fmt.Sprint("lab", 2+turn%239)} }

func campusWithOneLabDown(t *testing.T) *restless {
	r := newRestless(t, newCampus())
	start := r.now
	r.checking, r.judging = time.Second, 100*time.Millisecond
	r.health = func() []string { return labOnTurn(int(r.now.Sub(start) / (30 * time.Second))) }
	return r
}

func (r *restless) expectEveryServerAndLabs(fewestLabs int) {
	finished := r.run(4 * time.Hour)
	servers := slices.DeleteFunc(slices.Clone(finished), func(name string) bool { return strings.HasPrefix(name, "lab") })
	if labs := len(finished) - len(servers); len(servers) != 160 || labs < fewestLabs {
		r.t.Errorf("%d labs and %d other servers finished", labs, len(servers))
	}
}

func TestOneLabDownAtATimeDoesNotStallTheCampus(t *testing.T) {
	campusWithOneLabDown(t).expectEveryServerAndLabs(235)
}

func TestOneLabDownAtATimeDoesNotWasteEveryYes(t *testing.T) {
	r := campusWithOneLabDown(t)
	r.confirm = func(_ context.Context, wave []waves.Machine) (bool, error) {
		r.now = r.now.Add(time.Minute)
		r.latestYes = wave
		return true, nil
	}
	r.expectEveryServerAndLabs(0)
}

func TestAnotherLabDownAtEachCheckDoesNotStallTheCampus(t *testing.T) {
	r := newRestless(t, newCampus())
	r.checking = 5 * time.Second
	r.health = func() []string { return labOnTurn(r.checks - 1) }
	r.expectEveryServerAndLabs(235)
}
