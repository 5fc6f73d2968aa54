// All of the cgo is in this file, since cgo can't share the header's unnamed structs between files.

package waves

// #cgo LDFLAGS: ${SRCDIR}/lib/libwaves.a
// #include <stdlib.h>
// #include "lib/waves.h"
// const char *call_library(uintptr_t, bool, waves_Heap *, waves_MachineSlice, const waves_Settings *, waves_ReportOrInvalidMachine *);
import "C"

import (
	"context"
	_ "embed"
	"errors"
	"fmt"
	"maps"
	"runtime"
	"runtime/cgo"
	"runtime/debug"
	"slices"
	"strings"
	"time"
	"unicode/utf8"
	"unsafe"
)

// Go's cache doesn't look at an archive in LDFLAGS, so this makes it notice a new build.
//
//go:embed lib/libwaves.a
var _ string

// A session is one call of the library.
type session struct {
	ctx       context.Context
	fleet     Fleet
	job       Job
	listed    map[string]Machine // The job's machines, by name.
	isPreview bool
	answer    arena // It holds the latest callback's answer, which the library copies at once.
	err       error // What stopped the run, kept here so that errors.Is works on it.
}

func (s *session) call() (Report, error) {
	if s.job.WindowEnd.IsZero() {
		return Report{}, errors.New("waves: the job has no WindowEnd")
	}
	s.listed = make(map[string]Machine, len(s.job.Machines))
	for i, machine := range s.job.Machines {
		s.listed[machine.Name] = machine
		if !utf8.ValidString(machine.Name) || !utf8.ValidString(machine.Type) {
			return Report{}, s.invalidMachine(i, "has a name or type that isn't UTF-8")
		}
	}
	if err := s.job.checkSettings(); err != nil {
		return Report{}, err
	}
	if s.job.Now == nil {
		s.job.Now = time.Now
	}

	// Why a call stopped belongs to the thread.
	runtime.LockOSThread()
	defer runtime.UnlockOSThread()
	handle := cgo.NewHandle(s)
	defer handle.Delete()
	var memory arena
	defer memory.free()
	defer s.answer.free()
	heap := allocate[C.waves_Heap](&memory, 1)
	defer C.waves_free_heap(heap)

	result := allocate[C.waves_ReportOrInvalidMachine](&memory, 1)
	machines := memory.machines(s.job.Machines)
	settings := memory.settings(s.job)
	if why := C.call_library(C.uintptr_t(handle), C.bool(s.isPreview), heap, machines, &settings, result); why != nil {
		return Report{}, fmt.Errorf("waves: the library stopped, and its report is lost: %s", C.GoString(why))
	}
	if result.kind == C.waves_ReportOrInvalidMachine_failed {
		invalid := payload[C.waves_InvalidMachine](result.anon0[:])
		return Report{}, s.invalidMachine(int(invalid.position), flaws[invalid.flaw])
	}

	report := payload[C.waves_Report](result.anon0[:])
	if report.conclusion.kind == C.waves_Conclusion_ran_its_course {
		return goReport(report), nil
	}
	if s.err == nil { // No callback failed, but the library couldn't use an answer.
		s.err = errors.New(goString(payload[C.waves_FleetError](report.conclusion.anon0[:]).message))
	}
	return goReport(report), fmt.Errorf("waves: interrupted: %w", s.err)
}

func (s *session) invalidMachine(i int, flaw string) error {
	return fmt.Errorf("waves: Machines[%d] (%q) %s", i, s.job.Machines[i].Name, flaw)
}

// checkSettings names each setting that's negative, even in a policy that the job won't use.
func (job Job) checkSettings() error {
	var errs []error
	check := func(name string, value int) {
		if value < 0 {
			errs = append(errs, fmt.Errorf("waves: %s is %d, and can't be negative", name, value))
		}
	}
	checkPolicy := func(name string, policy Policy) {
		check(name+".Growth", policy.Growth)
		check(name+".CasualtyLimit", policy.CasualtyLimit)
	}

	checkPolicy("DefaultPolicy", job.DefaultPolicy)
	for _, kind := range slices.Sorted(maps.Keys(job.TypePolicies)) {
		checkPolicy(fmt.Sprintf("TypePolicies[%q]", kind), job.TypePolicies[kind])
	}
	check("CasualtyLimit", job.CasualtyLimit)
	return errors.Join(errs...)
}

// respond runs a callback, and says whether it succeeded. A panic mustn't unwind the library's
// frames, so it becomes a failure too.
//
// The answer shares its memory with failure, whose old contents the collector may read as a pointer.
// So a callback only stores its answer if it succeeds.
func respond(handle C.uintptr_t, failure *C.waves_FleetError, callback func(*session) error) (ok C.bool) {
	s := cgo.Handle(handle).Value().(*session)
	s.answer.free()
	fail := func(err error) {
		s.err = err
		failure.message = s.answer.message(err)
	}
	defer func() {
		if value := recover(); value != nil {
			fail(fmt.Errorf("panic: %v\n%s", value, debug.Stack()))
		}
	}()

	if err := callback(s); err != nil {
		fail(err)
		return false
	}
	return true
}

func respondUnlessCanceled(handle C.uintptr_t, failure *C.waves_FleetError, callback func(*session) error) C.bool {
	return respond(handle, failure, func(s *session) error {
		if err := s.ctx.Err(); err != nil {
			return err
		}
		return callback(s)
	})
}

//export wavesDown
func wavesDown(handle C.uintptr_t, answer *C.waves_TextList, failure *C.waves_FleetError) C.bool {
	return respondUnlessCanceled(handle, failure, func(s *session) error {
		names, err := s.fleet.Down(s.ctx)
		if err != nil {
			return err
		}
		for _, name := range names {
			if !utf8.ValidString(name) {
				return fmt.Errorf("the name %q from Down isn't UTF-8", name)
			}
		}
		*answer = s.answer.names(names)
		return nil
	})
}

//export wavesMayBeDown
func wavesMayBeDown(handle C.uintptr_t, outage C.waves_TextSlice, answer *C.bool, failure *C.waves_FleetError) C.bool {
	return respondUnlessCanceled(handle, failure, func(s *session) error {
		isAllowed, err := s.fleet.MayBeDown(s.ctx, goSlice(outage.data, outage.size, goString))
		if err != nil {
			return err
		}
		*answer = C.bool(isAllowed)
		return nil
	})
}

//export wavesTimeLeft
func wavesTimeLeft(handle C.uintptr_t, answer *C.waves_Duration, failure *C.waves_FleetError) C.bool {
	return respondUnlessCanceled(handle, failure, func(s *session) error {
		left := s.job.WindowEnd.Sub(s.job.Now())
		// The caller's clock may be slow, and this is the last call before a restart.
		if err := s.ctx.Err(); err != nil {
			return err
		}
		*answer = C.waves_Duration(left.Microseconds())
		return nil
	})
}

//export wavesConfirm
func wavesConfirm(handle C.uintptr_t, wave C.waves_MachineSlice, answer *C.bool, failure *C.waves_FleetError) C.bool {
	return respondUnlessCanceled(handle, failure, func(s *session) error {
		isYes, err := s.job.Confirm(s.ctx, goSlice(wave.data, wave.size, s.goMachine))
		if err != nil {
			return err
		}
		*answer = C.bool(isYes)
		return nil
	})
}

//export wavesRestart
func wavesRestart(handle C.uintptr_t, wave C.waves_MachineSlice, answer *C.waves_RestartResultList, failure *C.waves_FleetError) C.bool {
	// The wave is already on record as started, and ctx was checked as the time was read.
	return respond(handle, failure, func(s *session) error {
		started := goSlice(wave.data, wave.size, s.goMachine)
		given := slices.Clone(started)
		results, err := s.fleet.Restart(s.ctx, given)
		if err != nil {
			return err
		}
		// The results could be in the old order or the new, and there's no telling which.
		if !slices.EqualFunc(given, started, func(a, b Machine) bool { return a.Name == b.Name }) {
			return errors.New("Restart changed the names or the order of its wave, so its results can't be matched to machines")
		}
		*answer = s.answer.results(results)
		return nil
	})
}

//export wavesAnnounce
func wavesAnnounce(handle C.uintptr_t, waves C.waves_MachineListSlice, failure *C.waves_FleetError) C.bool {
	return respondUnlessCanceled(handle, failure, func(s *session) error {
		if s.job.OnPlan != nil {
			s.job.OnPlan(goSlice(waves.data, waves.size, s.goMachines))
		}
		return nil
	})
}

// An arena holds the C memory of values that go to the library.
type arena []unsafe.Pointer

func (a *arena) free() {
	for _, block := range *a {
		C.free(block)
	}
	*a = nil
}

// allocate returns the first of count zeroed values.
func allocate[T any](a *arena, count int) *T {
	var zero T
	block := C.malloc(C.size_t(count) * C.size_t(unsafe.Sizeof(zero))) // cgo's never returns nil.
	*a = append(*a, block)
	clear(unsafe.Slice((*T)(block), count))
	return (*T)(block)
}

func cSlice[From, To any](a *arena, items []From, convert func(From) To) *To {
	first := allocate[To](a, len(items))
	for i, item := range items {
		unsafe.Slice(first, len(items))[i] = convert(item)
	}
	return first
}

func goSlice[From, To any](first *From, size C.size_t, convert func(From) To) []To {
	items := make([]To, size)
	for i, item := range unsafe.Slice(first, size) {
		items[i] = convert(item)
	}
	return items
}

func bytesOf[T any](value *T) []byte {
	return unsafe.Slice((*byte)(unsafe.Pointer(value)), unsafe.Sizeof(*value))
}

// payload reads a member of a union. cgo shows one as bytes, which may not be aligned.
func payload[T any](union []byte) (member T) {
	copy(bytesOf(&member), union)
	return member
}

func (a *arena) text(s string) C.waves_Text {
	data := C.CString(s)
	*a = append(*a, unsafe.Pointer(data))
	return C.waves_Text{data: data, size: C.size_t(len(s))}
}

// An error may quote any bytes, and the library only takes UTF-8.
func (a *arena) message(err error) C.waves_Text {
	return a.text(strings.ToValidUTF8(err.Error(), "\uFFFD"))
}

func (a *arena) names(names []string) C.waves_TextList {
	return C.waves_TextList{data: cSlice(a, names, a.text), size: C.size_t(len(names))}
}

func (a *arena) machine(machine Machine) C.waves_Machine {
	// The library counts microseconds. An estimate rounds up, so that it never gains a place by it.
	estimate := machine.Estimate.Microseconds()
	if machine.Estimate%time.Microsecond > 0 {
		estimate++
	}
	return C.waves_Machine{name: a.text(machine.Name), kind: a.text(machine.Type), estimate: C.waves_Duration(estimate)}
}

func (a *arena) machines(machines []Machine) C.waves_MachineSlice {
	return C.waves_MachineSlice{data: cSlice(a, machines, a.machine), size: C.size_t(len(machines))}
}

func cPolicy(policy Policy) C.waves_Policy {
	return C.waves_Policy{growth: C.int64_t(policy.Growth), casualty_limit: C.int64_t(policy.CasualtyLimit)}
}

func (a *arena) settings(job Job) C.waves_Settings {
	var kinds []string
	for kind := range job.TypePolicies {
		if utf8.ValidString(kind) { // The library takes no other text, and no machine has such a type.
			kinds = append(kinds, kind)
		}
	}
	policies := cSlice(a, kinds, func(kind string) C.waves_KindPolicy {
		return C.waves_KindPolicy{kind: a.text(kind), policy: cPolicy(job.TypePolicies[kind])}
	})
	return C.waves_Settings{
		default_policy: cPolicy(job.DefaultPolicy),
		kind_policies:  C.waves_KindPolicyList{data: policies, size: C.size_t(len(kinds))},
		casualty_limit: C.int64_t(job.CasualtyLimit),
		asks_operator:  job.Confirm != nil,
	}
}

func (a *arena) result(err error) C.waves_RestartResult {
	if err == nil {
		return C.waves_RestartResult{kind: C.waves_RestartResult_back}
	}
	result := C.waves_RestartResult{kind: C.waves_RestartResult_failed}
	message := a.message(err)
	copy(result.anon0[:], bytesOf(&message))
	return result
}

func (a *arena) results(results []error) C.waves_RestartResultList {
	return C.waves_RestartResultList{data: cSlice(a, results, a.result), size: C.size_t(len(results))}
}

func goString(text C.waves_Text) string {
	return string(unsafe.Slice((*byte)(unsafe.Pointer(text.data)), text.size))
}

func goNames(names C.waves_TextList) []string { return goSlice(names.data, names.size, goString) }

// The library's copy has a rounded estimate, so the caller gets its own back.
func (s *session) goMachine(machine C.waves_Machine) Machine {
	return s.listed[goString(machine.name)]
}

func (s *session) goMachines(wave C.waves_MachineList) []Machine {
	return goSlice(wave.data, wave.size, s.goMachine)
}

var flaws = map[C.waves_Flaw]string{
	C.waves_Flaw_no_name:      "has no name",
	C.waves_Flaw_no_kind:      "has no type",
	C.waves_Flaw_no_estimate:  "needs an estimate above zero",
	C.waves_Flaw_listed_twice: "is listed twice",
}

var statuses = map[C.uint8_t]Status{
	C.waves_Status_finished:    Finished,
	C.waves_Status_failed:      Failed,
	C.waves_Status_unconfirmed: Unconfirmed,
	C.waves_Status_postponed:   Postponed,
	C.waves_Status_blocked:     Blocked,
}

var delays = map[C.waves_Delay]Reason{
	C.waves_Delay_no_time:     NoTime,
	C.waves_Delay_unsettled:   Unsettled,
	C.waves_Delay_interrupted: Interrupted,
	C.waves_Delay_declined:    Declined,
}

func goObstacle(obstacle C.waves_Obstacle) (Reason, []string) {
	switch obstacle.kind {
	case C.waves_Obstacle_already_down:
		return AlreadyDown, nil
	case C.waves_Obstacle_trial_failed:
		return TrialFailed, []string{goString(payload[C.waves_Text](obstacle.anon0[:]))}
	case C.waves_Obstacle_trial_down:
		return TrialDown, []string{goString(payload[C.waves_Text](obstacle.anon0[:]))}
	case C.waves_Obstacle_type_halted:
		return TypeHalted, goNames(payload[C.waves_TextList](obstacle.anon0[:]))
	case C.waves_Obstacle_job_halted:
		return JobHalted, goNames(payload[C.waves_TextList](obstacle.anon0[:]))
	case C.waves_Obstacle_refused:
		return Refused, goNames(payload[C.waves_TextList](obstacle.anon0[:]))
	}
	panic("waves: the library has an obstacle that this binding doesn't know")
}

func goOutcome(from C.waves_Outcome) Outcome {
	outcome := Outcome{Name: goString(from.name), Status: statuses[from.status.kind]}
	union := from.status.anon0[:]
	switch outcome.Status {
	case Failed:
		outcome.Message = goString(payload[C.waves_Text](union))
	case Postponed:
		outcome.Reason = delays[payload[C.waves_Delay](union)]
	case Blocked:
		outcome.Reason, outcome.Blockers = goObstacle(payload[C.waves_Obstacle](union))
	}
	return outcome
}

func goReport(report C.waves_Report) Report {
	return Report{
		Outcomes:  goSlice(report.outcomes.data, report.outcomes.size, goOutcome),
		Waves:     goSlice(report.waves.data, report.waves.size, goNames),
		Forbidden: goSlice(report.forbidden.data, report.forbidden.size, goNames),
		Relapsed:  append([]string(nil), goNames(report.relapsed)...), // It's nil if there are none.
	}
}
