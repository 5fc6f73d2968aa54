package main

import (
	"context"
	"fmt"
	"slices"
	"strings"
	"testing"
	"time"

	"waves"
)

// webPool makes a job of web servers, whose service also has other1.
func webPool(size, spare int) *campus {
	sites := service{"sites", spare}
	c := &campus{services: map[string][]service{"other1": {sites}}}
	c.add("web", size, 2*time.Minute, sites)
	return c
}

func other1If(isDown bool) []string {
	if isDown {
		return []string{"other1"}
	}
	return nil
}

// runPromptly returns the machines that finished, which mustn't take over 10 seconds of real time.
func (a *auditor) runPromptly(window time.Duration) []string {
	ctx, cancel := context.WithTimeout(a.t.Context(), 10*time.Second)
	defer cancel()
	return a.run(ctx, window).Names(waves.Finished)
}

func (a *auditor) expectAllFinish(window time.Duration) {
	if finished := a.runPromptly(window); len(finished) != len(a.machines) {
		a.t.Errorf("%d of %d finished", len(finished), len(a.machines))
	}
}

func TestAnOutsideMachineThatComesAndGoesTakesSecondsOfPlanning(t *testing.T) {
	for _, test := range []struct{ size, spare, period int }{{500, 2, 5}, {400, 3, 2}} {
		a := newAuditor(t, webPool(test.size, test.spare))
		a.health = func() []string { return other1If(a.wavesRun > 0 && a.wavesRun%test.period == 0) }
		a.expectAllFinish(12 * time.Hour)
	}
}

func TestMonitorsThatDisagreeLeaveTimeForEveryMachine(t *testing.T) {
	for _, test := range []struct{ window, checking, judging time.Duration }{
		{4 * time.Hour, time.Second, 0},
		{12 * time.Hour, 0, 0},
		{4 * time.Hour, 5 * time.Second, 0},
		{4 * time.Hour, time.Second, 100 * time.Millisecond},
	} {
		a := newAuditor(t, webPool(100, 2))
		a.checking, a.judging = test.checking, test.judging
		a.health = func() []string { return other1If(a.checks%2 == 0) }
		a.expectAllFinish(test.window)
	}
}

// labOnTurn counts its turns from 0, and goes from lab2 to lab240 and round again.
func labOnTurn(turn int) []string { return []string{fmt.Sprint("lab", 2+turn%239)} }

func campusWithOneLabDown(t *testing.T) *auditor {
	a := newAuditor(t, newCampus())
	start := a.now
	a.checking, a.judging = time.Second, 100*time.Millisecond
	a.health = func() []string { return labOnTurn(int(a.now.Sub(start) / (30 * time.Second))) }
	return a
}

func (a *auditor) expectEveryServerAndLabs(fewestLabs int) {
	finished := a.runPromptly(4 * time.Hour)
	servers := slices.DeleteFunc(slices.Clone(finished), func(name string) bool { return strings.HasPrefix(name, "lab") })
	if labs := len(finished) - len(servers); len(servers) != 160 || labs < fewestLabs {
		a.t.Errorf("%d labs and %d other servers finished", labs, len(servers))
	}
}

func TestOneLabDownAtATimeDoesNotStallTheCampus(t *testing.T) {
	campusWithOneLabDown(t).expectEveryServerAndLabs(235)
}

func TestOneLabDownAtATimeDoesNotWasteEveryYes(t *testing.T) {
	a := campusWithOneLabDown(t)
	a.confirm = func(context.Context, []waves.Machine) (bool, error) {
		a.now = a.now.Add(time.Minute)
		return true, nil
	}
	a.expectEveryServerAndLabs(0)
}

func TestAnotherLabDownAtEachCheckDoesNotStallTheCampus(t *testing.T) {
	a := newAuditor(t, newCampus())
	a.checking = 5 * time.Second
	a.health = func() []string { return labOnTurn(a.checks - 1) }
	a.expectEveryServerAndLabs(235)
}
