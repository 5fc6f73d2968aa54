// Keeps what a run has heard about the machines that it restarted.

import ./fleet { RestartResult }
import ./machine { Machine, names_of }

pub type Fate = sound | failed | relapsed

pub type Containment {
  // Each machine whose restart has a result, by its name.
  pub readonly fates: Map<Text, Fate> = Map(),
}

pub fn Containment.new() -> Containment { Containment {} }

pub fn Containment.hear_results(edit self, wave: [Machine], results: [RestartResult]) {
  require results.size == wave.size

  for position, machine in wave {
    @fates[machine.name] = if results[position] is :back { :sound } else { :failed }
  }
}

pub fn Containment.hear_health(edit self, reported: [Text]) {
  for name in reported {
    if @fates.get(name) == :sound { @fates[name] = :relapsed }
  }
}

pub fn Containment.relapsed(self, machines: [Machine]) -> List<Text> {
  names_of(machines.filter(machine => @fates.get(machine.name) == :relapsed))
}
