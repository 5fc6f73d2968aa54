// Keeps what a run has heard about the machines that it restarted, and limits its waves by that.

import ./fleet { RestartResult }
import ./machine { Machine, names_of }
import ./outcome { Obstacle }
import ./settings { Settings }

pub type Fate = sound | failed | relapsed

pub type Containment {
  pub readonly machines: Frozen<List<Machine>>,
  pub readonly settings: Settings,
  // Each machine whose restart has a result, by its name.
  pub readonly fates: Map<Text, Fate> = Map(),
  tally: Tally,
}

// A plan asks about each waiting machine for each wave, so the fates are added up beforehand.
type Tally {
  sound_by_kind: Map<Text, Int> = Map(),
  casualties_by_kind: Map<Text, List<Text>> = Map(),
  casualties: List<Text> = [],
}

pub fn Containment.new(machines: [Machine], settings: Settings) -> Containment {
  Containment { machines: Frozen.of(copy machines), settings, tally: Tally {} }
}

pub fn Containment.hear_results(edit self, wave: [Machine], results: [RestartResult]) {
  require results.size == wave.size

  for position, machine in wave {
    @fates[machine.name] = if results[position] is :back { :sound } else { :failed }
  }

  @tally = tally_up(@machines.value, @fates)
}

pub fn Containment.hear_health(edit self, reported: [Text]) {
  for name in reported {
    if @fates.get(name) == :sound { @fates[name] = :relapsed }
  }

  @tally = tally_up(@machines.value, @fates)
}

// Whether the halts and the type's growth let one more of its machines into the wave.
pub fn Containment.has_room(self, kind: Text, wave: [Machine]) -> Bool {
  if @is_type_halted(kind) or @is_job_halted() { return false }

  growth = @settings.policy_for(kind).growth
  if growth == 0 { return true }

  sound = @tally.sound_by_kind.get(kind) else 0
  wave.count(machine => machine.kind == kind) < max(1, i128(growth) * sound)
}

pub fn Containment.admits(self, wave: [Machine]) -> Bool {
  for position, machine in wave {
    if not @has_room(machine.kind, wave[..position]) { return false }
  }

  true
}

pub fn Containment.halt(self, kind: Text) -> Obstacle? {
  if @is_type_halted(kind) { return :type_halted(@tally.casualties_by_kind[kind]) }
  if @is_job_halted() { :job_halted(@tally.casualties) } else { none }
}

pub fn Containment.relapsed(self) -> List<Text> {
  names_of(@machines.value.filter(machine => @fates.get(machine.name) == :relapsed))
}

fn Containment.is_type_halted(self, kind: Text) -> Bool {
  casualties = @tally.casualties_by_kind.get(kind) else return false
  0 < @settings.policy_for(kind).casualty_limit <= casualties.size
}

fn Containment.is_job_halted(self) -> Bool {
  0 < @settings.casualty_limit <= @tally.casualties.size
}

fn tally_up(machines: [Machine], fates: Map<Text, Fate>) -> Tally {
  var tally = Tally {}
  for machine in machines {
    match fates.get(machine.name) {
      some(:sound) => tally.sound_by_kind.increment(machine.kind)
      some(:failed | :relapsed) => {
        tally.casualties_by_kind.get_or_insert(machine.kind, []).push(machine.name)
        tally.casualties.push(machine.name)
      }
      none => {}
    }
  }

  tally
}

// These are for claims, and go by the fates and not by the tally.

pub spec fn Containment.casualties(self) -> [Text] {
  @machines.value.filter(machine => @is_casualty(machine.name)).map(machine => machine.name)
}

pub spec fn Containment.casualties_of(self, kind: Text) -> [Text] {
  @machines.value
    .filter(machine => machine.kind == kind and @is_casualty(machine.name))
    .map(machine => machine.name)
}

spec fn Containment.is_casualty(self, name: Text) -> Bool {
  @fates.get(name) is some(:failed | :relapsed)
}
