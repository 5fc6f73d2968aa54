// Keeps account of the waves that were turned away: which machines were in their way, how much time
// they cost, and whether they've made the run wary.

import ./caution { Caution }
import ./machine { Machine }

// One wave that's turned away is most likely a crash, for which a new plan is the best answer.
const turned_away_until_wary = 2

// Without a limit, a tool that kept contradicting itself about one machine would hold up the rest.
const turned_away_until_set_aside = 2

pub type Retries {
  // For each wave that was turned away since one last ran, the machine that stood in its way.
  blamed: List<Text> = [],
  // The time that was left after the first of those, and how much has gone since. A first plan is
  // often much the slowest, since it has the most to learn, so it isn't a guide to the others.
  left_at_first: Duration = 0s,
  delay: Duration = 0s,
  // A run has this for as long as it's wary.
  pub readonly caution: Caution? = none,
}

pub fn Retries.new() -> Retries { Retries {} }

pub fn Retries.hear_turned_away(edit self, wave: [Machine], blamed: Text) {
  proved require any machine in wave { machine.name == blamed }
  claim @has_one_more_for(blamed, old self)

  @blamed.push(blamed)
  if edit @caution is some(caution) {
    caution.hear_turned_away(wave, blamed)
  } else if @blamed.size >= turned_away_until_wary {
    @caution = Caution()
  }
}

pub fn Retries.hear_ran(edit self, wave: [Machine]) {
  // A machine that was set aside gets another chance in the next plan.
  @blamed.clear()
  edit caution = @caution else return
  caution.hear_ran(wave, @delay)
  if caution.is_paid_off() { @caution = none }
}

// Takes in the time that's left as a new plan is begun.
pub fn Retries.hear_time_left(edit self, time_left: Duration) {
  if @blamed.size <= 1 { @left_at_first = time_left }
  @delay = @left_at_first - time_left
}

// Whether the latest wave was turned away.
pub fn Retries.is_retrying(self) -> Bool { not @blamed.is_empty() }

pub fn Retries.is_wary(self) -> Bool { @caution is not none }

pub fn Retries.is_set_aside(self, name: Text) -> Bool {
  @times_blamed(name) >= turned_away_until_set_aside
}

// A machine that's set aside still has one last try.
pub fn Retries.has_try_left(self, name: Text) -> Bool {
  @times_blamed(name) <= turned_away_until_set_aside
}

// A machine that only just fits can run out of time before its wave starts, and then so can the
// next slowest, until the window has closed. So once that happens, a plan allows for the delay.
pub fn Retries.delay_to_allow_for(self, machines: [Machine], time_left: Duration) -> Duration? {
  if @delay <= 0s { return none }

  any_ran_out = machines.any(machine => machine.estimate > time_left and @blamed.has(machine.name))
  if any_ran_out { @delay } else { none }
}

fn Retries.times_blamed(self, name: Text) -> Int { @blamed.count(other => other == name) }

// These are for claims.

pub spec fn Retries.is_on_last_try(self, name: Text) -> Bool {
  @blamed.count(other => other == name) == turned_away_until_set_aside
}

pub spec fn Retries.is_out_of_tries(self, name: Text) -> Bool {
  @blamed.count(other => other == name) > turned_away_until_set_aside
}

// Each machine of the wave has a try left, and one that's on its last has the wave to itself.
pub spec fn Retries.has_tries_for(self, wave: [Machine]) -> Bool {
  every machine in wave {
    not @is_out_of_tries(machine.name) and (wave.size == 1 or not @is_on_last_try(machine.name))
  }
}

pub spec fn Retries.tries_left(self, machines: [Machine]) -> Int {
  claim result >= 0

  machines.sum(machine => {
    max(0, turned_away_until_set_aside + 1 - @blamed.count(name => name == machine.name))
  })
}

pub spec fn Retries.has_same_tries(self, earlier: Retries) -> Bool {
  identical(@blamed, earlier.blamed)
}

// This is `earlier`, after one more wave was turned away for the machine.
pub spec fn Retries.has_one_more_for(self, blamed: Text, earlier: Retries) -> Bool {
  @blamed == earlier.blamed + [blamed]
}

pub proof fn blame_uses_a_try(machines: [Machine], earlier: Retries, later: Retries, blamed: Text) {
  require later.has_one_more_for(blamed, earlier)
  require any machine in machines { machine.name == blamed }
  require not earlier.is_out_of_tries(blamed)
  claim later.tries_left(machines) < earlier.tries_left(machines)
  claim every machine in machines {
    later.is_out_of_tries(machine.name)
      == if machine.name == blamed {
        earlier.is_on_last_try(blamed)
      } else {
        earlier.is_out_of_tries(machine.name)
      }
  }
}
