// Remembers which machines have been restarted, and decides from that which may go next.

import ./machine { Machine, names_of }
import ./outcome { Obstacle, Status }

pub type Progress {
  // Each machine whose restart has begun, by its name.
  pub readonly started: Map<Text, Status> = Map(),
  // For each type, the name of the first machine that was started.
  pub readonly trials: Map<Text, Text> = Map(),
  pub readonly waves: List<List<Text>> = [],
}

pub fn Progress.new() -> Progress { Progress {} }

pub fn Progress.begin(edit self, wave: [Machine]) {
  @waves.push(names_of(wave))
  for machine in wave {
    @started[machine.name] = :unconfirmed
    if not @trials.has(machine.kind) { @trials[machine.kind] = machine.name }
  }
}

pub fn Progress.end(edit self, machine: Machine, status: Status) { @started[machine.name] = status }

// A health check can lag, so a machine whose restart failed counts as down whatever it says.
pub fn Progress.counted_as_down(self, reported: [Text]) -> Set<Text> {
  claim reported.all(name => result.has(name))
  claim every name, status in @started {
    if status is :failed(_) { result.has(name) }
  }

  var down = Set.of(reported)
  for name, status in @started {
    if status is :failed(_) { down.add(name) }
  }

  down
}

pub fn Progress.obstacle(self, machine: Machine, down: Set<Text>) -> Obstacle? {
  if @trials.get(machine.kind) is some(trial) {
    if @started.get(trial) is some(:failed(_)) { return :trial_failed(trial) }
    if down.has(trial) { return :trial_down(trial) }
  }

  if down.has(machine.name) { :already_down } else { none }
}

// Whether the machine may be added to the wave, leaving aside the judge and the time.
pub fn Progress.may_join(self, machine: Machine, wave: [Machine], down: Set<Text>) -> Bool {
  if @started.has(machine.name) or @obstacle(machine, down) is not none { return false }
  if wave.any(other => other.name == machine.name) { return false }

  match @trials.get(machine.kind) {
    some(trial) => @started.get(trial) is some(:finished)
    none => wave.all(other => other.kind != machine.kind)
  }
}
