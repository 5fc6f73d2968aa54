package main

import (
	"context"
	"errors"
	"fmt"
	"slices"
	"strings"
	"time"

	"waves"
)

// A service stays available with up to spare of its machines down.
type service struct {
	name  string
	spare int
}

// A campus is a [waves.Fleet]. A real one would ask its monitoring in Down, and reboot in Restart.
type campus struct {
	machines     []waves.Machine
	services     map[string][]service // Those that each machine serves.
	down, broken []string
	now          time.Time
	policy       waves.Policy // It applies to every type.
	jobLimit     int
	confirm      func(context.Context, []waves.Machine) (bool, error) // It's nil if nobody is asked.
}

func newCampus() *campus {
	signIn := service{"sign-in", 2}
	directory := service{"directory", 1}

	c := &campus{services: map[string][]service{}, now: time.Date(2027, 1, 9, 1, 0, 0, 0, time.UTC)}
	c.add("auth", 6, 5*time.Minute, signIn)
	c.add("ldap", 3, 10*time.Minute, signIn, directory)
	c.add("smtp", 4, 5*time.Minute, service{"mail delivery", 2})
	c.add("imap", 24, 15*time.Minute, service{"mailboxes", 4})
	c.add("web", 120, 5*time.Minute, service{"course sites", 20})
	c.add("db", 3, 20*time.Minute, service{"course database", 1})
	c.add("lab", 240, 10*time.Minute)
	return c
}

func (c *campus) add(kind string, count int, estimate time.Duration, services ...service) {
	for i := range count {
		name := fmt.Sprint(kind, i+1)
		c.machines = append(c.machines, waves.Machine{Name: name, Type: kind, Estimate: estimate})
		c.services[name] = services
	}
}

// addTo returns a parser for a flag that lists machines.
func (c *campus) addTo(list *[]string) func(string) error {
	return func(names string) error {
		for name := range strings.SplitSeq(names, ",") {
			if _, exists := c.services[name]; !exists {
				return fmt.Errorf("there's no machine called %q", name)
			}
			*list = append(*list, name)
		}
		return nil
	}
}

func (c *campus) Down(context.Context) ([]string, error) { return c.down, nil }

func (c *campus) MayBeDown(_ context.Context, outage []string) (bool, error) {
	lost := map[service]int{}
	for _, name := range outage {
		for _, s := range c.services[name] {
			if lost[s]++; lost[s] > s.spare {
				return false, nil
			}
		}
	}
	return true, nil
}

func (c *campus) Restart(_ context.Context, wave []waves.Machine) ([]error, error) {
	results := make([]error, len(wave))
	var slowest time.Duration
	for i, machine := range wave {
		slowest = max(slowest, machine.Estimate)
		if slices.Contains(c.broken, machine.Name) {
			results[i] = errors.New("didn't boot")
			c.down = append(c.down, machine.Name)
		}
	}
	c.now = c.now.Add(slowest)
	return results, nil
}
