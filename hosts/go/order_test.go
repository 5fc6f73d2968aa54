package waves_test

import (
	"errors"
	"slices"
	"strings"
	"testing"

	"waves"
)

func sortByName(wave []waves.Machine) {
	slices.SortFunc(wave, func(a, b waves.Machine) int { return strings.Compare(a.Name, b.Name) })
}

var web1Fails = map[string]error{"web1": errors.New("no boot")}

func TestResultsAreRefusedIfRestartChangesItsList(t *testing.T) {
	overwriteFirst := func(wave []waves.Machine) { wave[0] = wave[len(wave)-1] }
	for _, meddle := range []func([]waves.Machine){sortByName, overwriteFirst} {
		for _, failures := range []map[string]error{web1Fails, nil} {
			f := &fleet{failures: failures, meddle: meddle}
			report, err := waves.Run(t.Context(), f, websAndDatabases())
			expectError(t, err, "Restart changed the names or the order")
			expectEqual(t, report.Waves, [][]string{{"web1", "db1"}})
			expectEqual(t, report.Names(waves.Unconfirmed), []string{"web1", "db1"})
			expectEqual(t, postponedAs(report, waves.Interrupted), []string{"web2", "web3", "db2"})
		}
	}
}

func TestRestartsOwnErrorComesBeforeAChangedList(t *testing.T) {
	lost := errors.New("link lost")
	f := &fleet{meddle: sortByName}
	f.before = func(method string) error {
		if method == "Restart" {
			return lost
		}
		return nil
	}

	report, err := waves.Run(t.Context(), f, websAndDatabases())
	expectEqual(t, errors.Is(err, lost), true)
	expectEqual(t, err.Error(), "waves: interrupted: link lost")
	expectEqual(t, report.Names(waves.Unconfirmed), []string{"web1", "db1"})
	expectEqual(t, postponedAs(report, waves.Interrupted), []string{"web2", "web3", "db2"})
}

func TestAListThatIsPutBackIsHarmless(t *testing.T) {
	reverseTwice := func(wave []waves.Machine) { slices.Reverse(wave); slices.Reverse(wave) }
	f := &fleet{failures: web1Fails, meddle: reverseTwice}
	report, err := waves.Run(t.Context(), f, websAndDatabases())
	expectEqual(t, err, nil)
	expectEqual(t, report.Waves, [][]string{{"web1", "db1"}, {"db2"}})
	expectEqual(t, report.Outcomes, []waves.Outcome{
		{Name: "web1", Status: waves.Failed, Message: "no boot"},
		{Name: "web2", Status: waves.Blocked, Reason: waves.TrialFailed, Blockers: []string{"web1"}},
		{Name: "web3", Status: waves.Blocked, Reason: waves.TrialFailed, Blockers: []string{"web1"}},
		{Name: "db1", Status: waves.Finished},
		{Name: "db2", Status: waves.Finished},
	})
}

func TestASortThatMovesNothingIsHarmless(t *testing.T) {
	f := &fleet{failures: web1Fails, meddle: sortByName}
	report, err := waves.Run(t.Context(), f, jobOf("db1", "db2", "web1", "web2", "web3"))
	expectEqual(t, err, nil)
	expectEqual(t, report.Waves, [][]string{{"db1", "web1"}, {"db2"}})
	expectEqual(t, report.Outcomes, []waves.Outcome{
		{Name: "db1", Status: waves.Finished},
		{Name: "db2", Status: waves.Finished},
		{Name: "web1", Status: waves.Failed, Message: "no boot"},
		{Name: "web2", Status: waves.Blocked, Reason: waves.TrialFailed, Blockers: []string{"web1"}},
		{Name: "web3", Status: waves.Blocked, Reason: waves.TrialFailed, Blockers: []string{"web1"}},
	})
}

func TestAWavesResultsAreBelievedExactlyIfItsNamesStayInPlace(t *testing.T) {
	// Each place in the second wave gets one of its machines, another of the job's, or a stranger.
	given := []string{"a2", "a3", "a4"}
	choices := append([]string{"a1", "a5", "other1", ""}, given...)
	n := len(choices)
	for edit := range n * n * n {
		left := []string{choices[edit%n], choices[edit/n%n], choices[edit/n/n]}
		f := &fleet{failures: map[string]error{"a3": errors.New("no boot")}}
		f.meddle = func(wave []waves.Machine) {
			if wave[0].Name == "a2" {
				for i, name := range left {
					wave[i] = waves.Machine{Name: name} // Its other fields don't matter.
				}
			}
		}
		job := jobOf(numbered("a", 1, 5)...)
		job.DefaultPolicy.Growth = 3

		report, err := waves.Run(t.Context(), f, job)
		if slices.Equal(left, given) {
			expectEqual(t, err, nil)
			expectEqual(t, report.Names(waves.Finished), []string{"a1", "a2", "a4", "a5"})
		} else {
			expectError(t, err, "Restart changed the names or the order")
			expectEqual(t, report.Names(waves.Unconfirmed), given)
			expectEqual(t, f.restarted[1:], left)
		}
		if t.Failed() {
			t.Fatalf("Restart left its list as %q", left)
		}
	}
}
