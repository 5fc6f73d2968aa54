// Campus restarts the servers of a simulated university, whose clock only moves during a restart.
package main

import (
	"bufio"
	"context"
	"flag"
	"fmt"
	"io"
	"log"
	"os"
	"strings"
	"time"

	"waves"
)

func main() {
	log.SetFlags(0)
	c := newCampus()
	window := flag.Duration("window", 4*time.Hour, "the length of the maintenance window")
	flag.Func("down", "`machines` that are already down, with commas between", c.addTo(&c.down))
	flag.Func("fail", "`machines` that won't come back from a restart", c.addTo(&c.broken))
	flag.IntVar(&c.policy.Growth, "growth", 0, "a wave's machines of a type for each sound one, or 0 for no limit")
	flag.IntVar(&c.policy.CasualtyLimit, "type-limit", 0, "the casualties that halt a type, or 0 for no limit")
	flag.IntVar(&c.jobLimit, "job-limit", 0, "the casualties that halt the job, or 0 for no limit")
	asks := flag.Bool("confirm", false, "ask before each wave, and end the run unless the answer is y")
	flag.Parse()
	if flag.NArg() > 0 { // Parse stops there, so any later flag would be ignored.
		log.Printf("unexpected argument %q", flag.Arg(0))
		os.Exit(2)
	}
	if *asks {
		c.confirm = prompt(os.Stdin, os.Stdout)
	}

	if err := maintain(context.Background(), c, *window, os.Stdout); err != nil {
		log.Fatal(err)
	}
}

func maintain(ctx context.Context, c *campus, window time.Duration, out io.Writer) error {
	report, err := waves.Run(ctx, c, waves.Job{
		Machines:      c.machines,
		WindowEnd:     c.now.Add(window),
		Now:           func() time.Time { return c.now },
		DefaultPolicy: c.policy,
		CasualtyLimit: c.jobLimit,
		Confirm:       c.confirm,
		OnPlan: func(plan [][]waves.Machine) {
			var sizes []int
			for _, wave := range plan {
				sizes = append(sizes, len(wave))
			}
			fmt.Fprintf(out, "%s waves to go: %v\n", c.now.Format("15:04"), sizes)
		},
	})

	// The report matters most when the run was cut short, so print it either way.
	printReport(out, report)
	return err
}

// prompt returns a [waves.Job.Confirm] that shows each wave's names, and reads a line for its answer.
func prompt(in io.Reader, out io.Writer) func(context.Context, []waves.Machine) (bool, error) {
	lines := bufio.NewReader(in)
	return func(_ context.Context, wave []waves.Machine) (bool, error) {
		var names []string
		for _, machine := range wave {
			names = append(names, machine.Name)
		}
		fmt.Fprintf(out, "restart %s? (y/n)\n", strings.Join(names, ", "))

		line, err := lines.ReadString('\n')
		if err != nil && err != io.EOF {
			return false, err
		}
		return strings.TrimRight(line, "\r\n") == "y", nil
	}
}

func printReport(out io.Writer, report waves.Report) {
	fmt.Fprintf(out, "finished: %d of %d\n", len(report.Names(waves.Finished)), len(report.Outcomes))
	if report.Relapsed != nil {
		fmt.Fprintf(out, "relapsed: %s\n", strings.Join(report.Relapsed, ", "))
	}
	for _, outcome := range report.Outcomes {
		if outcome.Status == waves.Finished {
			continue
		}
		fmt.Fprintf(out, "%s %s: %s%s", outcome.Name, outcome.Status, outcome.Reason, outcome.Message)
		if outcome.Blockers != nil {
			fmt.Fprintf(out, " (%s)", strings.Join(outcome.Blockers, ", "))
		}
		fmt.Fprintln(out)
	}
}
