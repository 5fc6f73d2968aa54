// Plans for health that keeps changing. A wave that's packed by just the latest health check can be
// turned away by the next, time after time, so a wary run plans one that's likely to pass.

import ./fleet { Fleet }
import ./forbidden { Forbidden }
import ./health { HealthLog }
import ./machine { Machine, estimate_of, names_of, outage_during }
import ./planner { Plan, Situation, candidates_for, make_plan, plan_of_one_wave }
import ./progress { Progress }

// Wary waves can be smaller, which costs time too. So a run only stays wary until it has spent this
// many times as long on waves as it did on the retries.
const restart_to_retry_ratio = 50

// One wave that's turned away although the run is wary may be bad luck. More suggest that another
// machine goes down each time, which recent health checks can't foresee.
const turned_away_until_suspect = 2

// A wary wave's machines all come from the first of these groups that has any that can go.
type Trust = shortlisted | unsuspected | suspect | doubly_suspect

pub type Caution {
  // The time spent on retries that waves haven't yet made up for.
  debt: Duration = 0s,
  // For each wary wave that was turned away, the type of the machine that stood in its way.
  blamed_kinds: List<Text> = [],
  // The part of the latest such wave that's worth another try.
  shortlist: Set<Text> = Set(),
}

pub fn Caution.new() -> Caution { Caution {} }

pub fn Caution.hear_turned_away(edit self, wave: [Machine], blamed: Text) {
  proved require any machine in wave { machine.name == blamed }

  position = wave.find_where(machine => machine.name == blamed) else panic("it's in the wave")
  @blamed_kinds.push(wave[position].kind)

  // Types may not tell the unsteady machines from the rest, but halving gets clear of them anyway.
  if @blamed_kinds.size > turned_away_until_suspect {
    middle = wave.size / 2
    @shortlist = Set.of(names_of(if position < middle { wave[middle..] } else { wave[..middle] }))
  }
}

// `delay` is the time that was spent on retries before this wave ran.
pub fn Caution.hear_ran(edit self, wave: [Machine], delay: Duration) {
  @shortlist = Set()
  @debt += delay - estimate_of(wave) / restart_to_retry_ratio
}

pub fn Caution.is_paid_off(self) -> Bool { @debt <= 0s }

// Plans one wave that could go by each recent health check, or else by just the latest.
pub fn Caution.plan(
  self,
  machines: [Machine],
  now: Situation,
  health: HealthLog,
  edit forbidden: Forbidden,
) -> Plan {
  claim succeeds == (Fleet.may_be_down never failed)
  claim if succeeds { result.is_drawn_from(machines) }

  for trust in Trust.all {
    group = machines.filter(machine => @trust_in(machine, health) == trust)
    wave = pack_steady_wave(candidates_for(group, now), now.progress, health)
    if not wave.is_empty() { return plan_of_one_wave(wave, now) }
  }

  make_plan(machines, now, edit forbidden, :next_wave)
}

fn Caution.trust_in(self, machine: Machine, health: HealthLog) -> Trust {
  if @shortlist.has(machine.name) { return :shortlisted }
  if @blamed_kinds.size < turned_away_until_suspect { return :unsuspected }

  is_kind_blamed = @blamed_kinds.count(kind => kind == machine.kind) >= turned_away_until_suspect
  match (is_kind_blamed, health.ever_down.has(machine.name)) {
    (false, false) => :unsuspected
    (true, false) | (false, true) => :suspect
    (true, true) => :doubly_suspect
  }
}

// Takes each candidate that could join those before it by every recent health check. That's a
// question for each check, so candidates are offered in batches, which double until one is refused.
fn pack_steady_wave(candidates: [Machine], progress: Progress, health: HealthLog) -> List<Machine> {
  claim succeeds == (Fleet.may_be_down never failed)
  claim if succeeds {
    every machine in result { candidates.has(machine) }
  }

  var outages = recent_outages(progress, health)
  recently_down = Set.of(outages.flat_map(down => down.keys()))
  var wave = List<Machine>(), position = 0, batch_size = 1
  while position < candidates.size {
    decreases (candidates.size - position, batch_size)

    batch = candidates[position..].first_items(batch_size)
    approved = wave.size
    for machine in batch {
      if progress.meets_rules_to_join(machine, wave, recently_down) { wave.push(machine) }
    }

    if wave.size == approved or is_allowed_with_each(wave, edit outages) {
      position += batch.size
      batch_size = 2 * batch.size
    } else {
      wave.truncate(approved)
      if batch_size == 1 { position += 1 }
      batch_size = 1
    }
  }

  wave
}

// Lists what would count as down by each recent health check, without repeats.
fn recent_outages(progress: Progress, health: HealthLog) -> List<Set<Text>> {
  var outages = List<Set<Text>>()
  for reported in health.recent_checks {
    _ = outages.push_unique(progress.counted_as_down(reported))
  }

  outages
}

// An outage that's refused moves to the front, since it's the likeliest to be refused next time.
fn is_allowed_with_each(wave: [Machine], edit outages: List<Set<Text>>) -> Bool {
  claim succeeds == (Fleet.may_be_down never failed)

  for position in 0..outages.size {
    if not Fleet.may_be_down(outage_during(wave, outages[position])) {
      outages.swap(0, position)
      return false
    }
  }

  true
}
