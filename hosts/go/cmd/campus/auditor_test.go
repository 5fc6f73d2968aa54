package main

import (
	"context"
	"slices"
	"testing"
	"time"

	"waves"
)

// An auditor is a campus that counts its calls, and checks each wave as it starts.
type auditor struct {
	*campus
	t *testing.T

	health            func() []string // It says what's down at each health check.
	checking, judging time.Duration   // What those calls take on the campus's clock.

	checks, questions, wavesRun int
	restarted                   map[string]bool
	latestYes                   []waves.Machine
}

// newAuditor starts with health that doesn't change by itself, and calls that take no time.
func newAuditor(t *testing.T, c *campus) *auditor {
	return &auditor{campus: c, t: t, health: func() []string { return c.down }, restarted: map[string]bool{}}
}

func (a *auditor) Down(ctx context.Context) ([]string, error) {
	a.checks++
	a.now = a.now.Add(a.checking)
	a.down = a.health()
	return a.campus.Down(ctx)
}

func (a *auditor) MayBeDown(ctx context.Context, outage []string) (bool, error) {
	a.questions++
	a.now = a.now.Add(a.judging)
	return a.campus.MayBeDown(ctx, outage)
}

func (a *auditor) Restart(ctx context.Context, wave []waves.Machine) ([]error, error) {
	a.wavesRun++
	a.audit(ctx, wave)
	return a.campus.Restart(ctx, wave)
}

func (a *auditor) askOperator(ctx context.Context, wave []waves.Machine) (bool, error) {
	a.latestYes = nil
	isYes, err := a.confirm(ctx, wave)
	if isYes {
		a.latestYes = wave
	}
	return isYes, err
}

func (a *auditor) audit(ctx context.Context, wave []waves.Machine) {
	if a.confirm != nil && !slices.Equal(wave, a.latestYes) {
		a.t.Errorf("wave %d isn't the one that got the latest yes", a.wavesRun)
	}
	outage := slices.Clone(a.down)
	for _, machine := range wave {
		if slices.Contains(a.down, machine.Name) {
			a.t.Errorf("%s was restarted while it was down", machine.Name)
		}
		if a.restarted[machine.Name] {
			a.t.Errorf("%s was restarted twice", machine.Name)
		}
		a.restarted[machine.Name] = true
		outage = append(outage, machine.Name)
	}
	if isAllowed, _ := a.campus.MayBeDown(ctx, outage); !isAllowed {
		a.t.Errorf("a service was out while %v were down", outage)
	}
}

// run restarts the whole campus, and expects no error.
func (a *auditor) run(ctx context.Context, window time.Duration) waves.Report {
	job := waves.Job{Machines: a.machines, WindowEnd: a.now.Add(window), Now: func() time.Time { return a.now }}
	if a.confirm != nil {
		job.Confirm = a.askOperator
	}

	start, realStart := a.now, time.Now()
	report, err := waves.Run(ctx, a, job)
	a.t.Logf("restarted %d in %v (really %v), with %d waves, %d health checks and %d questions",
		len(a.restarted), a.now.Sub(start), time.Since(realStart), a.wavesRun, a.checks, a.questions)
	if err != nil {
		a.t.Error(err)
	}
	return report
}
