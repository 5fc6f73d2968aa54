package waves_test

import (
	"context"
	"errors"
	"fmt"
	"math/rand/v2"
	"slices"
	"strings"
	"testing"
	"time"

	"waves"
)

func TestTheWholeReportReachesGo(t *testing.T) {
	job := jobOf("web1", "web2", "mail1", "mail2", "db1", "db2", "dns1", "dns2", "tape1")
	job.Machines[8].Estimate = 2 * time.Hour
	var plans [][][]waves.Machine
	job.OnPlan = func(plan [][]waves.Machine) { plans = append(plans, plan) }
	f := &fleet{
		down:     []string{"db2"},
		judge:    neverBoth("db1", "db2"),
		failures: map[string]error{"mail1": errors.New("no boot \xff")},
	}
	f.before = func(method string) error {
		if method == "Restart" {
			f.down = []string{"db2", "dns1"}
		}
		return nil
	}

	report, err := waves.Run(t.Context(), f, job)
	expectEqual(t, err, nil)
	expectEqual(t, report, waves.Report{
		Outcomes: []waves.Outcome{
			{Name: "web1", Status: waves.Finished},
			{Name: "web2", Status: waves.Finished},
			{Name: "mail1", Status: waves.Failed, Message: "no boot \uFFFD"},
			{Name: "mail2", Status: waves.Blocked, Reason: waves.TrialFailed, Blockers: []string{"mail1"}},
			{Name: "db1", Status: waves.Blocked, Reason: waves.Refused, Blockers: []string{"db1", "db2"}},
			{Name: "db2", Status: waves.Blocked, Reason: waves.AlreadyDown},
			{Name: "dns1", Status: waves.Finished},
			{Name: "dns2", Status: waves.Blocked, Reason: waves.TrialDown, Blockers: []string{"dns1"}},
			{Name: "tape1", Status: waves.Postponed, Reason: waves.NoTime},
		},
		Waves:     [][]string{{"web1", "mail1", "dns1"}, {"web2"}},
		Forbidden: [][]string{{"db1", "db2"}},
		Relapsed:  []string{"dns1"},
	})
	expectEqual(t, report.Names(waves.Finished), []string{"web1", "web2", "dns1"})
	expectEqual(t, plans[1:], [][][]waves.Machine{{{job.Machines[1]}}, {}})
}

func TestPreviewRestartsNothing(t *testing.T) {
	f := &fleet{}
	report, err := waves.Preview(t.Context(), f, jobOf("büro1", "büro2", "büro3"))
	expectEqual(t, err, nil)
	expectEqual(t, report.Waves, [][]string{{"büro1"}, {"büro2", "büro3"}})
	expectEqual(t, f.restarted, nil)
}

func TestEachRestartDirectlyFollowsItsChecks(t *testing.T) {
	var calls []string
	f := &fleet{
		down:     []string{"switch", "switch"},
		failures: map[string]error{"b1": errors.New("no boot")},
		judge: func(outage []string) bool {
			calls = append(calls, strings.Join(slices.Sorted(slices.Values(outage)), " "))
			return true
		},
	}
	var checks [][]string
	f.before = func(method string) error {
		if method == "Restart" {
			checks = append(checks, calls[len(calls)-4:])
		}
		calls = append(calls, method)
		return nil
	}
	job := jobOf("a1", "a2", "b1")
	job.OnPlan = func([][]waves.Machine) { calls = append(calls, "OnPlan") }
	job.Now = func() time.Time { calls = append(calls, "Now"); return time.Now() }

	_, err := waves.Run(t.Context(), f, job)
	expectEqual(t, err, nil)
	expectEqual(t, checks, [][]string{
		{"Down", "a1 b1 switch", "MayBeDown", "Now"},
		{"Down", "a2 b1 switch", "MayBeDown", "Now"},
	})
}

func TestASlowJudgeUsesUpTheRealWindow(t *testing.T) {
	job := jobOf("a1")
	latestStart := time.Now().Add(50 * time.Millisecond)
	job.WindowEnd = latestStart.Add(job.Machines[0].Estimate)
	f := &fleet{judge: func([]string) bool {
		time.Sleep(time.Until(latestStart) + time.Millisecond)
		return true
	}}

	report, err := waves.Run(t.Context(), f, job)
	expectEqual(t, err, nil)
	expectEqual(t, report.Outcomes, []waves.Outcome{{Name: "a1", Status: waves.Postponed, Reason: waves.NoTime}})
}

func TestAWindowEndThatIsCenturiesAway(t *testing.T) {
	for year, status := range map[int]waves.Status{1000: waves.Postponed, 9999: waves.Finished} {
		job := jobOf("a1", "a2")
		job.WindowEnd = time.Date(year, 1, 1, 0, 0, 0, 0, time.UTC)
		report, err := waves.Run(t.Context(), &fleet{}, job)
		expectEqual(t, err, nil)
		expectEqual(t, report.Names(status), []string{"a1", "a2"})
	}
}

func TestAContextsDeadlineIsNotTheWindow(t *testing.T) {
	ctx, cancel := context.WithTimeout(t.Context(), time.Minute)
	defer cancel()
	report, err := waves.Run(ctx, &fleet{}, websAndDatabases())
	expectEqual(t, err, nil)
	expectEqual(t, len(report.Waves), 2)
	expectEqual(t, len(report.Names(waves.Finished)), 5)
}

func TestAWaveThatOverrunsTheWindowStillFinishes(t *testing.T) {
	now := time.Now()
	job := fiveMinuteJob("web1", "web2", "web3")
	job.WindowEnd = now.Add(10 * time.Minute)
	job.Now = func() time.Time { return now }
	f := &fleet{before: func(method string) error {
		if method == "Restart" {
			now = now.Add(time.Hour)
		}
		return nil
	}}

	report, err := waves.Run(t.Context(), f, job)
	expectEqual(t, err, nil)
	expectEqual(t, report.Names(waves.Finished), []string{"web1"})
	expectEqual(t, postponedAs(report, waves.NoTime), []string{"web2", "web3"})
}

func TestAnotherTypesTrialCanDisplaceTheFirstMachineListed(t *testing.T) {
	f := &fleet{judge: neverBoth("web1", "db1")}
	report, err := waves.Run(t.Context(), f, fiveMinuteJob("web1", "web2", "db1", "db2"))
	expectEqual(t, err, nil)
	expectEqual(t, report.Waves, [][]string{{"web1", "db2"}, {"web2", "db1"}})
}

func TestAServiceThatIsAlreadyOutBlocksEverything(t *testing.T) {
	databases := []string{"db1", "db2"}
	f := &fleet{down: databases, judge: neverBoth("db1", "db2")}
	report, err := waves.Run(t.Context(), f, fiveMinuteJob("web1", "web2", "web3"))
	expectEqual(t, err, nil)
	expectEqual(t, f.restarted, nil)
	expectEqual(t, report.Outcomes, []waves.Outcome{
		{Name: "web1", Status: waves.Blocked, Reason: waves.Refused, Blockers: databases},
		{Name: "web2", Status: waves.Blocked, Reason: waves.Refused, Blockers: databases},
		{Name: "web3", Status: waves.Blocked, Reason: waves.Refused, Blockers: databases},
	})
}

func TestNamesAndTypesAreComparedExactly(t *testing.T) {
	job := fiveMinuteJob(numbered("web", 1, 4)...)
	job.TypePolicies = map[string]waves.Policy{"Web": {Growth: 1}}
	report, err := waves.Run(t.Context(), &fleet{down: []string{"WEB1"}}, job)
	expectEqual(t, err, nil)
	expectEqual(t, report.Waves, [][]string{{"web1"}, numbered("web", 2, 4)})
	expectEqual(t, report.Names(waves.Finished), numbered("web", 1, 4))
	expectEqual(t, report.Relapsed, nil)
}

func TestTheJudgeAndOnPlanMayOverwriteTheirLists(t *testing.T) {
	job := websAndDatabases()
	job.OnPlan = func(plan [][]waves.Machine) {
		for _, wave := range plan {
			clear(wave)
		}
	}
	f := &fleet{judge: func(outage []string) bool {
		defer clear(outage)
		return len(outage) <= 2
	}}

	report, err := waves.Run(t.Context(), f, job)
	expectEqual(t, err, nil)
	expectEqual(t, report.Waves, [][]string{{"web1", "db1"}, {"web2", "web3"}, {"db2"}})
	expectEqual(t, len(report.Names(waves.Finished)), 5)
}

func TestEveryMachineIsHandedBackAsItWasListed(t *testing.T) {
	rng := rand.New(rand.NewPCG(1, 2))
	anyText := func() string { return string([]rune{rng.Int32N(3), rng.Int32N(0xD800)}) }
	job := waves.Job{WindowEnd: time.Date(9999, 1, 1, 0, 0, 0, 0, time.UTC)}
	want := map[waves.Machine]int{}
	for i := range 200 {
		estimate := 1 + time.Duration(rng.Int64N(1<<rng.IntN(56)))
		machine := waves.Machine{Name: fmt.Sprint(i, " ", anyText()), Type: anyText(), Estimate: estimate}
		job.Machines = append(job.Machines, machine)
		want[machine] = 2 // Once in the plan, and once in a wave.
	}

	f := &fleet{}
	var planned []waves.Machine
	job.OnPlan = func(plan [][]waves.Machine) { planned = append(planned, slices.Concat(plan...)...) }
	_, err := waves.Run(t.Context(), f, job)
	expectEqual(t, err, nil)
	got := map[waves.Machine]int{}
	for _, machine := range slices.Concat(planned, f.given) {
		got[machine]++
	}
	expectEqual(t, got, want)
}
