package main

import (
	"os"
	"os/exec"
	"regexp"
	"slices"
	"strconv"
	"strings"
	"testing"
)

// TestMain lets the tests run their own program as the command.
func TestMain(m *testing.M) {
	if os.Getenv("CAMPUS_RUN_MAIN") != "" {
		main()
		return
	}
	m.Run()
}

func runCommand(input string, args ...string) (stdout, stderr string, err error) {
	var out, log strings.Builder
	command := exec.Command(os.Args[0], args...)
	command.Env = append(os.Environ(), "CAMPUS_RUN_MAIN=1")
	command.Stdin, command.Stdout, command.Stderr = strings.NewReader(input), &out, &log
	err = command.Run()
	return out.String(), log.String(), err
}

func expectRefusal(t *testing.T, stray string, args ...string) {
	t.Helper()
	stdout, stderr, err := runCommand("", args...)
	if err == nil || stdout != "" || !strings.Contains(stderr, strconv.Quote(stray)) {
		t.Errorf("%q printed %.40q and %q, with the error %v", args, stdout, stderr, err)
	}
}

func TestAStrayWordIsRefused(t *testing.T) {
	expectRefusal(t, "db2", "-down", "db3", "db2", "-confirm")
	expectRefusal(t, "false", "-confirm", "false")
}

func TestAListWithCommasHasNoStrayWord(t *testing.T) {
	stdout, _, err := runCommand("", "-down", "db3,lab2", "-confirm")
	if err != nil || strings.Count(stdout, "(y/n)") != 1 || !strings.Contains(stdout, "finished: 0 of 400\n") {
		t.Errorf("it printed %.200q, with the error %v", stdout, err)
	}
}

func TestTheFirstStrayWordIsNamedWhereverItStands(t *testing.T) {
	flags := [][]string{{"-window", "2h"}, {"-confirm"}, {"-fail=db1"}, {"--growth", "2"}, {"--"}}
	for place := range len(flags) + 1 {
		for _, strays := range [][]string{{"db2"}, {"true"}, {""}, {"-"}, {"lab1", "lab2"}} {
			args := slices.Insert(slices.Clone(flags), place, strays)
			expectRefusal(t, strays[0], slices.Concat(args...)...)
		}
	}
}

func TestTheEndOfInputAfterTwoYesesIsANo(t *testing.T) {
	stdout, _, err := runCommand("y\ny\n", "-confirm")
	if err != nil {
		t.Fatal(err)
	}
	for line, want := range map[string]int{
		`^restart `:                        3,
		`^restart( [a-z0-9]+[,?]){7} \(`:   1,
		`^restart( [a-z0-9]+[,?]){268} \(`: 1,
		`^finished: 275 of 400$`:           1,
		` postponed: declined$`:            125,
	} {
		if got := len(regexp.MustCompile("(?m)"+line).FindAllString(stdout, -1)); got != want {
			t.Errorf("it printed %d lines like %q, and not %d", got, line, want)
		}
	}
}
