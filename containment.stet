// Keeps what a run has heard about the machines that it restarted, and limits its waves by that.

import ./fleet {
  RestartResult, has_failed, has_relapsed, is_casualty, is_sound, was_answered, was_reported_down,
}
import ./machine { Machine, has_distinct_names, names_of }
import ./outcome { Obstacle }
import ./settings { Settings, is_reached }

pub type Fate = sound | failed | relapsed

pub type Containment {
  pub readonly machines: Frozen<List<Machine>>,
  pub readonly settings: Settings,
  // Each machine whose restart has a result, by its name.
  pub readonly fates: Map<Text, Fate> = Map(),
  tally: Tally,
}
  claim @tally.is_of(@machines.value, @fates)

// A plan asks about each waiting machine for each wave, so the fates are added up beforehand.
type Tally {
  sound_by_kind: Map<Text, Int> = Map(),
  casualties_by_kind: Map<Text, List<Text>> = Map(),
  casualties: List<Text> = [],
}

pub fn Containment.new(machines: [Machine], settings: Settings) -> Containment {
  Containment { machines: Frozen.of(copy machines), settings, tally: Tally {} }
}

pub fn Containment.hear_results(edit self, wave: [Machine], results: [RestartResult]) {
  require results.size == wave.size
  claim @has_same_job(old self)
  claim if has_distinct_names(wave) {
    every i, machine in wave { @fates.get(machine.name) == fate_after_restart(results[i]) }
  }

  claim every name: Text {
    (any machine in wave { machine.name == name }) or @fates.get(name) == (old @fates).get(name)
  }

  for position, machine in wave { @fates[machine.name] = fate_after_restart(results[position]) }
  @tally = tally_up(@machines.value, @fates)
}

pub fn fate_after_restart(restart: RestartResult) -> Fate {
  if restart is :back { :sound } else { :failed }
}

pub fn Containment.hear_health(edit self, reported: [Text]) {
  claim @has_same_job(old self)
  claim every name: Text {
    @fates.get(name) == fate_after_check((old @fates).get(name), reported.has(name))
  }

  if not reported.any(name => @fates.get(name) == :sound) { return }

  for name in reported {
    if @fates.get(name) == :sound { @fates[name] = :relapsed }
  }

  @tally = tally_up(@machines.value, @fates)
}

// Whether the halts and the type's growth let one more of its machines into the wave.
pub fn Containment.has_room_for_one_more(self, kind: Text, wave: [Machine]) -> Bool {
  claim result == @is_count_within_limits(kind, wave.count(machine => machine.kind == kind) + 1)

  if @is_type_halted(kind) or @is_job_halted() { return false }

  growth = @settings.policy_for(kind).growth
  if growth == 0 { return true }

  sound = @tally.sound_by_kind.get(kind) else 0
  wave.count(machine => machine.kind == kind) < max(1, i128(growth) * sound)
}

// Whether the halts and each type's growth let in every machine of the wave.
pub fn Containment.has_room_for_all(self, wave: [Machine]) -> Bool {
  for position, machine in wave {
    if not @has_room_for_one_more(machine.kind, wave[..position]) { return false }
  }

  true
}

pub fn Containment.halt(self, kind: Text) -> Obstacle? {
  claim (result is not none) == @is_halted(kind)
  claim if result is some(obstacle) { @is_true_halt(obstacle, kind) }

  if @is_type_halted(kind) { return :type_halted(@tally.casualties_by_kind[kind]) }
  if @is_job_halted() { :job_halted(@tally.casualties) } else { none }
}

pub fn Containment.relapsed(self) -> List<Text> {
  claim @lists_relapses(result)

  names_of(@machines.value.filter(machine => @fates.get(machine.name) == :relapsed))
}

fn Containment.is_type_halted(self, kind: Text) -> Bool {
  casualties = @tally.casualties_by_kind.get(kind) else return false
  0 < @settings.policy_for(kind).casualty_limit <= casualties.size
}

fn Containment.is_job_halted(self) -> Bool {
  0 < @settings.casualty_limit <= @tally.casualties.size
}

fn tally_up(machines: [Machine], fates: Map<Text, Fate>) -> Tally {
  claim result.is_of(machines, fates)

  var tally = Tally {}
  for position, machine in machines {
    invariant tally.is_of(machines[..position], fates)

    match fates.get(machine.name) {
      some(:sound) => tally.sound_by_kind.increment(machine.kind)
      some(:failed | :relapsed) => {
        tally.casualties_by_kind.get_or_insert(machine.kind, []).push(machine.name)
        tally.casualties.push(machine.name)
      }
      none => {}
    }
  }

  tally
}

// These are for claims, and go by the fates and not by the tally.

// By all that the tool has said, no type in the wave is halted, or has more than its growth allows.
pub spec fn respects_limits(wave: [Machine], machines: [Machine], settings: Settings) -> Bool {
  any heard: Containment {
    heard.is_current(machines, settings) and heard.is_wave_within_limits(wave)
  }
}

// The type isn't halted, and its growth lets a wave hold this many of its machines.
pub spec fn Containment.is_count_within_limits(self, kind: Text, size: Int) -> Bool {
  opaque
  growth = @settings.policy_for(kind).growth
  not @is_halted(kind)
    and (growth == 0 or size <= max(1, growth * count_sound(kind, @machines.value, @fates)))
}

pub spec fn Containment.is_wave_within_limits(self, wave: [Machine]) -> Bool {
  opaque
  every machine in wave {
    @is_count_within_limits(machine.kind, wave.count(other => other.kind == machine.kind))
  }
}

pub spec fn Containment.is_halted(self, kind: Text) -> Bool {
  is_reached(
    @settings.policy_for(kind).casualty_limit,
    casualties_of(kind, @machines.value, @fates),
  ) or is_reached(@settings.casualty_limit, all_casualties(@machines.value, @fates))
}

pub spec fn Containment.is_true_halt(self, obstacle: Obstacle, kind: Text) -> Bool {
  match obstacle {
    :type_halted(names) => names == casualties_of(kind, @machines.value, @fates)
      and is_reached(@settings.policy_for(kind).casualty_limit, names)
    :job_halted(names) => names == all_casualties(@machines.value, @fates)
      and is_reached(@settings.casualty_limit, names)
    else => false
  }
}

pub spec fn Containment.lists_relapses(self, names: [Text]) -> Bool {
  opaque
  names == @machines.value
    .filter(machine => @fates.get(machine.name) == :relapsed)
    .map(machine => machine.name)
}

// It's this job's, and each fate follows from all that the tool has said.
pub spec fn Containment.is_current(self, machines: [Machine], settings: Settings) -> Bool {
  @machines.value == machines
    and @settings == settings
    and every name: Text { (@fates.get(name) == :sound) == is_sound(name) }
    and every name: Text { (@fates.get(name) == :relapsed) == has_relapsed(name) }
    and every name: Text {
      (@fates.get(name) is some(:failed | :relapsed)) == is_casualty(name)
    }
}

// This has what `earlier` had, and all that the tool has said since.
pub spec fn Containment.is_record_since(self, earlier: Containment) -> Bool {
  @has_same_job(earlier)
    and every name: Text {
      (@fates.get(name) == :failed) == (earlier.fates.get(name) == :failed or has_failed(name))
    }
    and every name: Text {
      (@fates.get(name) is some(:sound | :relapsed))
        == (earlier.fates.get(name) is some(:sound | :relapsed) or was_answered(name, :back))
    }
    and every name: Text {
      (@fates.get(name) == :relapsed)
        == (earlier.fates.get(name) == :relapsed
          or (earlier.fates.get(name) == :sound and was_reported_down(name))
          or has_relapsed(name))
    }
}

// This is `earlier`, apart from the relapses that health checks have shown since.
pub spec fn Containment.has_only_heard_since(self, earlier: Containment) -> Bool {
  @has_same_job(earlier) and every name: Text {
    @fates.get(name) == fate_after_check(earlier.fates.get(name), was_reported_down(name))
  }
}

pub spec fn Containment.has_same_job(self, other: Containment) -> Bool {
  identical(@machines, other.machines) and identical(@settings, other.settings)
}

pub spec fn fate_after_check(fate: Fate?, is_down: Bool) -> Fate? {
  if fate == :sound and is_down { :relapsed } else { fate }
}

spec fn Tally.is_of(self, machines: [Machine], fates: Map<Text, Fate>) -> Bool {
  opaque
  @casualties == all_casualties(machines, fates)
    and every kind: Text {
      (@casualties_by_kind.get(kind) else []) == casualties_of(kind, machines, fates)
    }
    and every kind: Text {
      (@sound_by_kind.get(kind) else 0) == count_sound(kind, machines, fates)
    }
}

spec fn count_sound(kind: Text, machines: [Machine], fates: Map<Text, Fate>) -> Int {
  machines.count(machine => machine.kind == kind and fates.get(machine.name) == :sound)
}

spec fn all_casualties(machines: [Machine], fates: Map<Text, Fate>) -> [Text] {
  machines
    .filter(machine => fates.get(machine.name) is some(:failed | :relapsed))
    .map(machine => machine.name)
}

spec fn casualties_of(kind: Text, machines: [Machine], fates: Map<Text, Fate>) -> [Text] {
  machines
    .filter(
      machine => machine.kind == kind and fates.get(machine.name) is some(:failed | :relapsed)
    )
    .map(machine => machine.name)
}

pub proof fn each_has_room(containment: Containment, wave: [Machine], position: Int) {
  require 0 <= position < wave.size
  claim if containment.is_wave_within_limits(wave) {
    kind = wave[position].kind
    containment.is_count_within_limits(
      kind,
      wave[..position].count(machine => machine.kind == kind) + 1,
    )
  }
}
