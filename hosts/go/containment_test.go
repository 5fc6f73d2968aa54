package waves_test

import (
	"errors"
	"math"
	"slices"
	"testing"

	"waves"
)

func TestWavesGrowInARunAndItsPreview(t *testing.T) {
	job := jobOf(numbered("lab", 1, 240)...)
	job.DefaultPolicy.Growth = 2
	previewed, err := waves.Preview(t.Context(), &fleet{}, job)
	expectEqual(t, err, nil)
	report, err := waves.Run(t.Context(), &fleet{}, job)
	expectEqual(t, err, nil)
	expectEqual(t, waveSizes(report), []int{1, 2, 6, 18, 54, 159})
	expectEqual(t, report.Relapsed, nil)
	expectEqual(t, previewed, report)
}

func TestEachTypeGetsItsOwnPolicy(t *testing.T) {
	job := jobOf(slices.Concat(numbered("a", 1, 4), numbered("b", 1, 4), numbered("c", 1, 4))...)
	job.DefaultPolicy.Growth = 1
	job.TypePolicies = map[string]waves.Policy{
		"b": {Growth: 2}, "c": {Growth: math.MaxInt}, "absent": {}, "": {}, "\xff": {},
	}
	report, err := waves.Run(t.Context(), &fleet{}, job)
	expectEqual(t, err, nil)
	expectEqual(t, report.Waves, [][]string{
		{"a1", "b1", "c1"}, {"a2", "b2", "b3", "c2", "c3", "c4"}, {"a3", "a4", "b4"},
	})
}

func TestANegativeSettingIsNamedBeforeTheFleetIsAsked(t *testing.T) {
	for name, spoil := range map[string]func(*waves.Job){
		"DefaultPolicy.Growth":              func(job *waves.Job) { job.DefaultPolicy.Growth = -1 },
		`TypePolicies["web"].Growth`:        func(job *waves.Job) { job.TypePolicies["web"] = waves.Policy{Growth: -1} },
		`TypePolicies["absent"].Growth`:     func(job *waves.Job) { job.TypePolicies["absent"] = waves.Policy{Growth: -1} },
		"DefaultPolicy.CasualtyLimit":       func(job *waves.Job) { job.DefaultPolicy.CasualtyLimit = -1 },
		`TypePolicies["web"].CasualtyLimit`: func(job *waves.Job) { job.TypePolicies["web"] = waves.Policy{CasualtyLimit: -1} },
		"CasualtyLimit":                     func(job *waves.Job) { job.CasualtyLimit = -1 },
	} {
		job := jobOf(numbered("web", 1, 30)...)
		job.TypePolicies = map[string]waves.Policy{}
		spoil(&job)
		f := &fleet{before: func(method string) error { t.Errorf("%s was called", method); return nil }}
		_, err := waves.Run(t.Context(), f, job)
		expectError(t, err, "waves: "+name+" is -1")
		_, err = waves.Preview(t.Context(), f, job)
		expectError(t, err, "waves: "+name+" is -1")
	}
}

func TestHaltsReachGoEvenIfTheRunIsCutShort(t *testing.T) {
	job := jobOf("a1", "a2", "b1", "b2", "c1", "c2")
	job.DefaultPolicy.CasualtyLimit = 1
	job.TypePolicies = map[string]waves.Policy{"c": {CasualtyLimit: 2}}
	job.CasualtyLimit = 3

	for _, lost := range []error{nil, errors.New("link lost")} {
		f := &fleet{failures: map[string]error{"b1": errors.New("no boot")}}
		f.before = func(method string) error {
			if f.down != nil {
				return lost
			}
			if method == "Down" && f.restarted != nil {
				f.down = []string{"c1", "a1"}
			}
			return nil
		}

		report, err := waves.Run(t.Context(), f, job)
		expectEqual(t, errors.Is(err, lost), true)
		expectEqual(t, report.Relapsed, []string{"a1", "c1"})
		expectEqual(t, report.Outcomes, []waves.Outcome{
			{Name: "a1", Status: waves.Finished},
			{Name: "a2", Status: waves.Blocked, Reason: waves.TypeHalted, Blockers: []string{"a1"}},
			{Name: "b1", Status: waves.Failed, Message: "no boot"},
			{Name: "b2", Status: waves.Blocked, Reason: waves.TrialFailed, Blockers: []string{"b1"}},
			{Name: "c1", Status: waves.Finished},
			{Name: "c2", Status: waves.Blocked, Reason: waves.JobHalted, Blockers: []string{"a1", "b1", "c1"}},
		})
	}
}
