package main

import (
	"context"
	"errors"
	"fmt"
	"io"
	"math/rand/v2"
	"os"
	"strings"
	"testing"
	"testing/iotest"
	"time"

	"waves"
)

func Example_badNight() {
	c := newCampus()
	c.down = []string{"db3"}
	c.broken = []string{"smtp1", "imap6"}
	fmt.Println(maintain(context.Background(), c, 2*time.Hour, os.Stdout))
	// Output:
	// 01:00 waves to go: [6 267 27 26 25 24 22]
	// 01:15 waves to go: [265 26 26 25 24 22]
	// 01:45 waves to go: [25 24 23 22 3]
	// 03:00 waves to go: []
	// finished: 392 of 400
	// smtp1 failed: didn't boot
	// smtp2 blocked: trial failed (smtp1)
	// smtp3 blocked: trial failed (smtp1)
	// smtp4 blocked: trial failed (smtp1)
	// imap6 failed: didn't boot
	// db1 blocked: refused (db1, db3)
	// db2 blocked: refused (db2, db3)
	// db3 blocked: already down
	// <nil>
}

// badPatch makes a campus in which every lab but the trial would fail.
func badPatch() *campus {
	c := &campus{services: map[string][]service{}}
	c.add("lab", 7, 5*time.Minute)
	c.add("web", 10, 5*time.Minute)
	c.broken = []string{"lab2", "lab3", "lab4", "lab5", "lab6", "lab7"}
	return c
}

func Example_badPatch() {
	c := badPatch()
	c.policy = waves.Policy{Growth: 2, CasualtyLimit: 3}
	c.jobLimit = 4
	fmt.Println(maintain(context.Background(), c, 2*time.Hour, os.Stdout))
	// Output:
	// 00:00 waves to go: [2 4 10 1]
	// 00:10 waves to go: [8 3]
	// 00:15 waves to go: []
	// finished: 10 of 17
	// lab2 failed: didn't boot
	// lab3 failed: didn't boot
	// lab4 failed: didn't boot
	// lab5 failed: didn't boot
	// lab6 blocked: type halted (lab2, lab3, lab4, lab5)
	// lab7 blocked: type halted (lab2, lab3, lab4, lab5)
	// web10 blocked: job halted (lab2, lab3, lab4, lab5)
	// <nil>
}

func Example_relapse() {
	outcomes := []waves.Outcome{{Name: "web1", Status: waves.Finished}}
	printReport(os.Stdout, waves.Report{Outcomes: outcomes, Relapsed: []string{"web1"}})
	// Output:
	// finished: 1 of 1
	// relapsed: web1
}

func Example_confirm() {
	c := &campus{services: map[string][]service{}, policy: waves.Policy{Growth: 2}}
	c.add("web", 5, 5*time.Minute)
	c.confirm = prompt(strings.NewReader("y\ny\nn\ny\n"), os.Stdout)
	fmt.Println(maintain(context.Background(), c, time.Hour, os.Stdout))
	// Output:
	// 00:00 waves to go: [1 2 2]
	// restart web1? (y/n)
	// restart web2, web3? (y/n)
	// restart web4, web5? (y/n)
	// 00:10 waves to go: []
	// finished: 3 of 5
	// web4 postponed: declined
	// web5 postponed: declined
	// <nil>
}

func TestOnlyALineOfYIsAYes(t *testing.T) {
	for input, want := range map[string]bool{
		"y\n": true, "y\r\n": true, "y": true,
		"": false, "\ny\n": false, "n\n": false, "Y\n": false, "yes\n": false, " y\n": false,
		strings.Repeat("y", 100_000): false,
	} {
		got, err := prompt(strings.NewReader(input), io.Discard)(t.Context(), nil)
		if got != want || err != nil {
			t.Errorf("%.10q gave %v, with the error %v", input, got, err)
		}
	}
}

func TestUnreadableInputIsAnError(t *testing.T) {
	lost := errors.New("terminal lost")
	if _, err := prompt(iotest.ErrReader(lost), io.Discard)(t.Context(), nil); !errors.Is(err, lost) {
		t.Errorf("got the error %v", err)
	}
}

// pools makes a shuffled campus of one type, with a service for each pool.
func pools(count, size, spare int) *campus {
	c := &campus{services: map[string][]service{}}
	for i := range count {
		name := fmt.Sprintf("pool%d-", i)
		c.add(name, size, time.Minute, service{name, spare})
	}
	for i := range c.machines {
		c.machines[i].Type = "server"
	}
	rand.New(rand.NewPCG(1, 2)).Shuffle(len(c.machines), func(i, j int) {
		c.machines[i], c.machines[j] = c.machines[j], c.machines[i]
	})
	return c
}

func TestLargeFleetsTakeTheFewestWaves(t *testing.T) {
	for _, test := range []struct {
		name                string
		campus              *campus
		waves, maxQuestions int
	}{
		{"the university", newCampus(), 7, 1000},
		{"500 pairs", pools(500, 2, 1), 3, 1500},
		{"200 quorums of five", pools(200, 5, 2), 4, 3500},
		{"20 pools that spare three", pools(20, 50, 3), 18, 20_000},
		{"one pool of 1000", pools(1, 1000, 100), 11, 6000},
		{"500 in single file", pools(1, 500, 1), 500, 160_000},
	} {
		t.Run(test.name, func(t *testing.T) {
			a := newAuditor(t, test.campus)
			report := a.run(t.Context(), 24*time.Hour)
			if len(a.restarted) != len(a.machines) {
				t.Fatalf("restarted %d of %d", len(a.restarted), len(a.machines))
			}
			if len(report.Waves) != test.waves || a.questions > test.maxQuestions {
				t.Errorf("wanted %d waves and at most %d questions", test.waves, test.maxQuestions)
			}
		})
	}
}
