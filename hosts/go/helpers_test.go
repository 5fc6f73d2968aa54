// The fake fleet, the jobs and the checks that the other tests share.

package waves_test

import (
	"context"
	"fmt"
	"reflect"
	"slices"
	"strings"
	"testing"
	"time"

	"waves"
)

// A fleet allows every outage and succeeds in every restart, unless its fields say otherwise.
type fleet struct {
	down     []string
	judge    func(outage []string) bool
	failures map[string]error
	before   func(method string) error  // It's called before each method returns, and gives its error.
	meddle   func(wave []waves.Machine) // It edits Restart's list, and Restart answers in the new order.
	isSilent bool                       // Restart gives no results.

	// The machines that Restart was given, and the names of those that it restarted after any meddling.
	given     []waves.Machine
	restarted []string
}

func (f *fleet) enter(method string) error {
	if f.before == nil {
		return nil
	}
	return f.before(method)
}

func (f *fleet) Down(context.Context) ([]string, error) {
	err := f.enter("Down")
	return f.down, err
}

func (f *fleet) MayBeDown(_ context.Context, outage []string) (bool, error) {
	return f.judge == nil || f.judge(outage), f.enter("MayBeDown")
}

func (f *fleet) Restart(_ context.Context, wave []waves.Machine) (results []error, _ error) {
	f.given = append(f.given, wave...)
	if f.meddle != nil {
		f.meddle(wave)
	}
	for _, machine := range wave {
		f.restarted = append(f.restarted, machine.Name)
		if !f.isSilent {
			results = append(results, f.failures[machine.Name])
		}
	}
	return results, f.enter("Restart")
}

// neverBoth returns a judge that only refuses an outage with both of these machines.
func neverBoth(a, b string) func(outage []string) bool {
	return func(outage []string) bool { return !slices.Contains(outage, a) || !slices.Contains(outage, b) }
}

func numbered(kind string, first, last int) (names []string) {
	for i := first; i <= last; i++ {
		names = append(names, fmt.Sprint(kind, i))
	}
	return names
}

// A machine's type is its name without the number.
func jobOf(names ...string) waves.Job {
	job := waves.Job{WindowEnd: time.Now().Add(time.Hour)}
	for _, name := range names {
		machine := waves.Machine{Name: name, Type: strings.TrimRight(name, "0123456789"), Estimate: time.Minute}
		job.Machines = append(job.Machines, machine)
	}
	return job
}

// fiveMinuteJob is like jobOf, but its machines take five minutes each.
func fiveMinuteJob(names ...string) waves.Job {
	job := jobOf(names...)
	for i := range job.Machines {
		job.Machines[i].Estimate = 5 * time.Minute
	}
	return job
}

func websAndDatabases() waves.Job { return fiveMinuteJob("web1", "web2", "web3", "db1", "db2") }

func expectEqual[T any](t *testing.T, got, want T) {
	t.Helper()
	if !reflect.DeepEqual(got, want) {
		t.Errorf("got  %+v\nwant %+v", got, want)
	}
}

func expectError(t *testing.T, err error, words string) {
	t.Helper()
	if err == nil || !strings.Contains(err.Error(), words) {
		t.Errorf("got the error %v, and wanted one with %q", err, words)
	}
}

func postponedAs(report waves.Report, reason waves.Reason) (names []string) {
	for _, outcome := range report.Outcomes {
		if outcome.Status == waves.Postponed && outcome.Reason == reason {
			names = append(names, outcome.Name)
		}
	}
	return names
}

func waveSizes(report waves.Report) (sizes []int) {
	for _, wave := range report.Waves {
		sizes = append(sizes, len(wave))
	}
	return sizes
}
