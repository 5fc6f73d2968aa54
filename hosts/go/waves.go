// Package waves restarts machines in waves that keep their services available.
//
// The caller's [Fleet] knows the services, judges outages and performs the restarts. This package
// decides which machines go when. Runs share nothing, so don't have two at once on the same services.
package waves

import (
	"context"
	"time"
)

// A Machine is one that needs a restart. Every field is required.
type Machine struct {
	Name string
	// Type groups the machines that one trial speaks for.
	Type string
	// Estimate is how long the machine is expected to be down.
	Estimate time.Duration
}

// A Fleet is the caller's tool. Its methods are called one at a time, on the caller's goroutine.
// An error or a panic in any of them stops the run.
type Fleet interface {
	// Down lists the machines that are down right now, whether or not they're part of the job.
	Down(ctx context.Context) ([]string, error)

	// MayBeDown says whether every service stays available with exactly these machines down.
	// Most such questions are hypothetical, so it mustn't act on them.
	MayBeDown(ctx context.Context, outage []string) (bool, error)

	// Restart restarts the machines side by side, and waits until each is healthy or has failed.
	// It returns a result for each, in order, which is nil if the machine came back. By then Down
	// has to show that machine as up, or it counts as relapsed, since a run doesn't wait for it.
	// It returns err only if it can't tell what happened.
	//
	// If it changes the names or the order of wave, as by sorting it, the whole wave is Unconfirmed
	// and the run stops with an error. Results in the order of a sorted copy can't be noticed, and
	// would be credited to the wrong machines.
	Restart(ctx context.Context, wave []Machine) (results []error, err error)
}

// A Policy limits the harm that a bad patch can do to one type. Zero means no limit, and a negative
// number is an error.
type Policy struct {
	// Growth lets a wave hold that many times as many machines of the type as it has sound ones, and
	// always one. A machine is sound if it came back in this run and hasn't relapsed.
	Growth int
	// CasualtyLimit halts the type once that many of its machines have failed or relapsed.
	CasualtyLimit int
}

// A Job is the work for one maintenance window.
type Job struct {
	// Machines are tried as their type's trial in this order.
	Machines  []Machine
	WindowEnd time.Time
	// Now, if it's set, is used in place of [time.Now].
	Now func() time.Time
	// OnPlan, if it's set, hears each of a run's plans for its remaining waves.
	// An empty plan means that the run is ending. To save time, a revision may only plan the next
	// wave afresh, so the later ones can be out of date.
	OnPlan func(waves [][]Machine)
	// DefaultPolicy applies to each type that has no policy of its own.
	DefaultPolicy Policy
	// TypePolicies has policies by [Machine.Type]. Each replaces the default whole.
	TypePolicies map[string]Policy
	// CasualtyLimit halts the job once that many machines, of all types together, have failed or
	// relapsed. Zero means no limit.
	CasualtyLimit int
	// Confirm, if it's set, asks the operator about each wave that has passed its checks. After a yes
	// they're made again, and a wave that now fails one is planned and asked about afresh. A no ends
	// the run. Confirm is called like a method of [Fleet], and an error or a panic stops the run.
	Confirm func(ctx context.Context, wave []Machine) (bool, error)
}

// A Status says what became of a machine.
type Status string

const (
	Finished    Status = "finished"
	Failed      Status = "failed"
	Unconfirmed Status = "unconfirmed" // Its restart began, but Restart gave no usable result.
	Postponed   Status = "postponed"   // It wasn't touched, and can go in another window.
	Blocked     Status = "blocked"     // It wasn't touched, and more time wouldn't help.
)

// A Reason says why a machine was postponed or blocked.
type Reason string

// The reasons to postpone a machine.
const (
	NoTime      Reason = "no time"
	Unsettled   Reason = "unsettled" // The fleet's answers about it kept changing.
	Interrupted Reason = "interrupted"
	Declined    Reason = "declined" // The operator said no to a wave, which ended the run.
)

// The reasons to block a machine.
const (
	AlreadyDown Reason = "already down"
	TrialFailed Reason = "trial failed"
	TypeHalted  Reason = "type halted" // The type's casualties reached its policy's limit.
	JobHalted   Reason = "job halted"  // All casualties together reached the job's limit.
	TrialDown   Reason = "trial down"  // The trial came back, and has gone down since.
	Refused     Reason = "refused"
)

// An Outcome is one machine's line in a report.
type Outcome struct {
	Name   string
	Status Status
	Reason Reason
	// Blockers has the trial, for TrialFailed and TrialDown, or the outage that was Refused.
	// For TypeHalted and JobHalted, it has all the casualties of the type or the job, in the job's order.
	Blockers []string
	// Message is the text of Restart's error, for a machine that Failed.
	Message string
}

// A Report says what a run did.
type Report struct {
	// Outcomes has one entry for each machine, in the job's order.
	Outcomes []Outcome
	// Waves has the waves that were started, in order.
	Waves [][]string
	// Forbidden has the small sets of machines that were found not to be allowed down together.
	Forbidden [][]string
	// Relapsed has the machines that came back and were later listed by Down, in the job's order,
	// even if they recovered. They're still Finished, since they mustn't be restarted again.
	Relapsed []string
}

// Names lists the machines that have the status.
func (r Report) Names(status Status) []string {
	var names []string
	for _, outcome := range r.Outcomes {
		if outcome.Status == status {
			names = append(names, outcome.Name)
		}
	}
	return names
}

// Run restarts as many of the job's machines as it safely can. A machine that fails or is left out
// isn't an error, and nor is a halt or the operator's no, so read the report.
//
// If the fleet fails or ctx is canceled, no further wave starts. Run then returns that error,
// together with a report of how far it got.
func Run(ctx context.Context, fleet Fleet, job Job) (Report, error) {
	return (&session{ctx: ctx, fleet: fleet, job: job}).call()
}

// Preview gives the report that [Run] would if every restart succeeded in its estimated time, the
// operator always said yes, and nothing else changed. It never calls Restart, OnPlan or Confirm.
func Preview(ctx context.Context, fleet Fleet, job Job) (Report, error) {
	return (&session{ctx: ctx, fleet: fleet, job: job, isPreview: true}).call()
}
