package waves_test

import (
	"runtime"
	"testing"

	"waves"
)

// collectConstantly keeps the garbage collector running until the test ends.
func collectConstantly(t *testing.T) {
	done := make(chan struct{})
	t.Cleanup(func() { <-done })
	go func() {
		defer close(done)
		for t.Context().Err() == nil {
			runtime.GC()
		}
	}()
}

// growStack leaves a stack that the collector will shrink, checking each pointer as it moves.
func growStack(depth int) {
	if depth > 0 {
		growStack(depth - 1)
	}
}

func TestAReportSurvivesTheGarbageCollector(t *testing.T) {
	collectConstantly(t)
	job := jobOf(numbered("a", 1, 400)...)
	job.OnPlan = func([][]waves.Machine) { growStack(5000) }
	for range 3000 {
		report, err := waves.Run(t.Context(), &fleet{}, job)
		expectEqual(t, err, nil)
		expectEqual(t, len(report.Names(waves.Finished)), len(job.Machines))
	}
}
