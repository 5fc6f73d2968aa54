// Packs the machines that are still waiting into waves. A plan is only a proposal.

import ./fleet { Fleet, RestartResult, counts_as_down, was_refused_alone }
import ./forbidden { Forbidden, Outage }
import ./health { HealthLog }
import ./machine { Machine, estimate_of, is_wave_from, outage_during }
import ./progress { Progress, fewer_are_waiting }

// Learning a set can take 30 questions, where turning one machine down takes one. So while a wave
// is packed, only this many refusals are looked into. A later plan goes on to the others.
const lessons_per_wave = 32

pub data Situation { progress: Progress, down: Set<Text>, time_left: Duration }

// How far ahead a plan looks.
pub type Horizon = whole_run | next_wave

pub data Plan {
  waves: List<List<Machine>>,
  horizon: Horizon,
  // How things will stand if each wave succeeds in its estimated time.
  ending: Situation,
}

// It's what the tool has last said.
pub spec fn Situation.is_current(self) -> Bool {
  last Fleet.time_left returned left
    and left == @time_left
    and every name: Text { @down.has(name) == counts_as_down(name) }
}

// It has the latest health check and look at the time, and the failures that its own record has.
pub spec fn Situation.is_latest(self) -> Bool {
  last Fleet.time_left returned left
    and left == @time_left
    and last Fleet.down returned reported
    and every name: Text {
      @down.has(name) == (reported.has(name) or @progress.started.get(name) is some(:failed(_)))
    }
}

// The machine can't go even in a wave of its own.
pub spec fn Situation.rules_out(self, machine: Machine) -> Bool {
  @progress.holds_back(machine, @down)
    or machine.estimate > @time_left
    or was_refused_alone(machine.name, @down)
}

pub spec fn Plan.is_drawn_from(self, machines: [Machine]) -> Bool {
  every wave in @waves { is_wave_from(wave, machines) }
}

// Checks health, and then looks at the time.
pub fn observe(edit progress: Progress, edit health: HealthLog) -> Situation {
  claim progress.has_only_heard_since(old progress)

  down = progress.check_health(edit health)
  Situation { progress, down, time_left: Fleet.time_left() }
}

pub fn make_plan(
  machines: [Machine],
  take start: Situation,
  edit forbidden: Forbidden,
  horizon: Horizon = :whole_run,
) -> Plan {
  claim succeeds == (Fleet.may_be_down never failed)
  claim if succeeds {
    result.is_drawn_from(machines) and every wave in result.waves { wave.size <= machines.size }
  }

  claim if succeeds and result.waves.is_empty() { identical(result.ending, start) }

  // A plan is only empty if no machine can go, by the judge's answers now and not what was learned.
  claim if succeeds and result.waves.is_empty() {
    every machine in machines { start.rules_out(machine) }
  }

  var waves = List<List<Machine>>(), situation = start
  loop {
    decreases situation.progress.count_waiting(machines)
    invariant if waves.is_empty() { identical(situation, old start) }

    wave = pack_next_wave(machines, situation, edit forbidden)
    if wave.is_empty() { return Plan { waves, horizon, ending: situation } }

    spec earlier = situation.progress
    situation.suppose_done(wave)
    prove wave.size <= machines.size
    prove machines.has(wave[0])
      and situation.progress.started.has(wave[0].name)
      and not earlier.started.has(wave[0].name)
    proof fewer_are_waiting(machines, earlier, situation.progress)
    waves.push(wave)
    if horizon is :next_wave { return Plan { waves, horizon, ending: situation } }
  }
}

// Gives the wave that a new plan would start with, which is empty if no machine can go.
pub fn pack_next_wave(
  machines: [Machine],
  situation: Situation,
  edit forbidden: Forbidden,
) -> List<Machine> {
  pack_wave(candidates_for(machines, situation), situation, edit forbidden)
}

// Plans a wave of one machine, which the judge has just allowed with those that are down.
pub fn plan_alone(machine: Machine, take start: Situation, edit forbidden: Forbidden) -> Plan {
  claim result.waves == [[machine]]

  // As in `pack_by_asking`, one set that's out of date casts doubt on the others.
  if Outage(start.down, forbidden).barred.has(machine.name) { forbidden = Forbidden() }
  plan_of_one_wave([machine], start)
}

pub fn plan_of_one_wave(wave: [Machine], take start: Situation) -> Plan {
  start.suppose_done(wave)
  Plan { waves: [wave], horizon: :next_wave, ending: start }
}

fn Situation.suppose_done(edit self, wave: [Machine]) {
  @progress.begin(wave)
  @progress.end(wave, List.filled(wave.size, RestartResult.back))
  @time_left -= estimate_of(wave)
}

// Lists the waiting machines that there's time for, in the order to offer them a place. Possible
// trials come first, since others wait for them, and keep the caller's order. The rest go slowest
// first, so that slow machines share their waves.
pub fn candidates_for(machines: [Machine], situation: Situation) -> List<Machine> {
  claim result.size <= machines.size
  claim every machine in result {
    machines.has(machine) and not situation.progress.started.has(machine.name)
  }

  claim every machine in machines {
    result.has(machine)
      or situation.progress.started.has(machine.name)
      or machine.estimate > situation.time_left
  }

  progress = situation.progress
  var candidates = machines.filter(machine => {
    not progress.started.has(machine.name) and machine.estimate <= situation.time_left
  })

  candidates.sort_by(machine => {
    if progress.trials.has(machine.kind) { (1, -machine.estimate) } else { (0, 0s) }
  })

  candidates
}

fn pack_wave(
  candidates: [Machine],
  situation: Situation,
  edit forbidden: Forbidden,
) -> List<Machine> {
  claim if succeeds { result.size <= candidates.size }
  claim if succeeds and result.is_empty() {
    every machine in candidates { situation.rules_out(machine) }
  }

  guess = pack_from_memory(candidates, situation, forbidden)
  if not guess.is_empty() and Fleet.may_be_down(outage_during(guess, situation.down)) {
    return guess
  }

  pack_by_asking(candidates, situation, edit forbidden)
}

// Takes each candidate that no learned set rules out.
fn pack_from_memory(
  candidates: [Machine],
  situation: Situation,
  forbidden: Forbidden,
) -> List<Machine> {
  claim every machine in result { candidates.has(machine) }

  var wave = List<Machine>(), outage = Outage(situation.down, forbidden)
  for machine in candidates {
    if outage.barred.has(machine.name) { continue }
    if not situation.progress.meets_rules_to_join(machine, wave, situation.down) { continue }
    outage.add(machine.name, forbidden)
    wave.push(machine)
  }

  wave
}

// Takes each candidate that the judge allows beside those before it, and learns from the others.
fn pack_by_asking(
  candidates: [Machine],
  situation: Situation,
  edit forbidden: Forbidden,
) -> List<Machine> {
  claim succeeds == (Fleet.may_be_down never failed)
  claim if succeeds {
    every machine in result { candidates.has(machine) }
  }

  claim if succeeds and result.is_empty() {
    every machine in candidates { situation.rules_out(machine) }
  }

  var wave = List<Machine>(), outage = Outage(situation.down, forbidden)

  // When a large pool has no more to spare, its machines are refused one after another. So after
  // one refusal that taught nothing, those that directly follow it aren't looked into.
  var is_learning = true, lessons = 0

  for position, machine in candidates {
    invariant if wave.is_empty() {
      every name: Text { outage.members.has(name) == situation.down.has(name) }
        and every i in 0..position { situation.rules_out(candidates[i]) }
    }

    // A judge can change its mind, so memory alone never leaves a wave empty.
    is_barred = outage.barred.has(machine.name)
    if is_barred and not wave.is_empty() { continue }
    if not situation.progress.meets_rules_to_join(machine, wave, situation.down) { continue }

    proposal = outage.plus(machine.name)
    if not Fleet.may_be_down(proposal) {
      if is_learning and not is_barred and lessons < lessons_per_wave {
        lessons += 1
        is_learning = forbidden.learn(proposal) is not none
      }

      continue
    }

    if is_barred {
      // It has changed its mind, so the other sets may be out of date too.
      forbidden = Forbidden()
      outage = Outage(situation.down, forbidden)
    }

    outage.add(machine.name, forbidden)
    wave.push(machine)
    is_learning = true
  }

  wave
}
