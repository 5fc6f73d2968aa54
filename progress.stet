// Remembers which machines have been restarted, and decides from that which may go next.

import ./containment { Containment, fate_after_restart }
import ./fleet { Fleet, RestartResult, has_failed, kind_came_back }
import ./health { HealthLog }
import ./machine { Machine, are_names_of, has_distinct_names, names_of }
import ./outcome { Obstacle, Status, is_attested }
import ./settings { Settings }

pub type Progress {
  // Each machine whose restart has begun, by its name.
  pub readonly started: Map<Text, Status> = Map(),
  // For each type, the name of the first machine that was started.
  pub readonly trials: Map<Text, Text> = Map(),
  pub readonly waves: List<List<Text>> = [],
  pub readonly containment: Containment,
}
  claim every name: Text { not @containment.fates.has(name) or @started.has(name) }
  claim every _, status in @started { not status.is_untouched() }

pub fn Progress.new(machines: [Machine] = [], settings: Settings = Settings {}) -> Progress {
  Progress { containment: Containment(machines, settings) }
}

pub fn Progress.begin(edit self, wave: [Machine]) {
  claim every name: Text {
    @started.get(name)
      == if any machine in wave { machine.name == name } {
        Status.unconfirmed
      } else {
        (old @started).get(name)
      }
  }

  // A type keeps its trial, and a new type's trial is one of its machines in this wave.
  claim every machine in wave { @trials.has(machine.kind) }
  claim every kind, trial in old @trials { @trials.get(kind) == trial }
  claim every kind, trial in @trials {
    (old @trials).has(kind)
      or any machine in wave { machine.kind == kind and machine.name == trial }
  }

  claim @waves.size == (old @waves).size + 1 and are_names_of(@waves[(old @waves).size], wave)
  claim every i, names in old @waves { @waves[i] == names }

  @waves.push(names_of(wave))
  for machine in wave {
    @started[machine.name] = :unconfirmed
    if not @trials.has(machine.kind) { @trials[machine.kind] = machine.name }
  }
}

pub fn Progress.end(edit self, wave: [Machine], results: [RestartResult]) {
  require results.size == wave.size
  claim every machine in wave { @started.has(machine.name) }
  claim if has_distinct_names(wave) {
    every i, machine in wave { @started.get(machine.name) == status_after(results[i]) }
  }

  claim if has_distinct_names(wave) {
    every i, machine in wave {
      @containment.fates.get(machine.name) == fate_after_restart(results[i])
    }
  }

  claim every name: Text {
    (any machine in wave { machine.name == name }) or @started.get(name) == (old @started).get(name)
  }

  claim every name: Text {
    (any machine in wave { machine.name == name })
      or @containment.fates.get(name) == (old @containment).fates.get(name)
  }

  for position, machine in wave { @started[machine.name] = status_after(results[position]) }
  @containment.hear_results(wave, results)
}

// Every health check goes through here, so that no relapse is missed. Returns what counts as down.
pub fn Progress.check_health(edit self, edit health: HealthLog) -> Set<Text> {
  reported = Fleet.down()
  @containment.hear_health(reported)
  health.add(reported)
  @counted_as_down(reported)
}

pub fn status_after(restart: RestartResult) -> Status {
  match restart {
    :back => :finished
    :failed(message) => :failed(message)
  }
}

// A health check can lag, so a machine whose restart failed counts as down whatever it says.
pub fn Progress.counted_as_down(self, reported: [Text]) -> Set<Text> {
  claim every name: Text {
    result.has(name) == (reported.has(name) or @started.get(name) is some(:failed(_)))
  }

  var down = Set.of(reported)
  for name, status in @started {
    if status is :failed(_) { down.add(name) }
  }

  down
}

// If several apply, the report gives the first that's found here.
pub fn Progress.obstacle(self, machine: Machine, down: Set<Text>) -> Obstacle? {
  trial = @trials.get(machine.kind)
  if trial is some(name) and @started.get(name) is some(:failed(_)) { return :trial_failed(name) }
  if @containment.halt(machine.kind) is some(halt) { return halt }
  if trial is some(name) and down.has(name) { return :trial_down(name) }
  if down.has(machine.name) { :already_down } else { none }
}

// Whether the machine may be added to the wave by every rule but the judge's and the window's. It
// has to be up, not yet started, within its limits, and either a trial or after a good one.
pub fn Progress.meets_rules_to_join(
  self,
  machine: Machine,
  wave: [Machine],
  down: Set<Text>,
) -> Bool {
  // This comes first, since a halt's obstacle has a copy of every casualty's name.
  if not @containment.has_room_for_one_more(machine.kind, wave) { return false }
  if @started.has(machine.name) or @obstacle(machine, down) is not none { return false }
  if wave.any(other => other.name == machine.name) { return false }

  match @trials.get(machine.kind) {
    some(trial) => @started.get(trial) is some(:finished)
    none => wave.all(other => other.kind != machine.kind)
  }
}

// The machine is started, down or halted, or its type's trial didn't come back or is down.
pub spec fn Progress.holds_back(self, machine: Machine, down: Set<Text>) -> Bool {
  @started.has(machine.name)
    or down.has(machine.name)
    or @containment.is_halted(machine.kind)
    or (@trials.get(machine.kind) is some(trial)
      and (@started.get(trial) != :finished or down.has(trial)))
}

// No machine of the wave has been started, and each follows a good trial or is its type's only one.
pub spec fn Progress.is_fresh_and_follows_trials(self, wave: [Machine]) -> Bool {
  has_distinct_names(wave)
    and every machine in wave { not @started.has(machine.name) }
    and every i, machine in wave {
      match @trials.get(machine.kind) {
        some(trial) => @started.get(trial) == :finished
        none => every j in 0..i { wave[j].kind != machine.kind }
      }
    }
}

pub spec fn Progress.has_begun(self, wave: [Machine]) -> Bool {
  every machine in wave { @started.has(machine.name) and @trials.has(machine.kind) }
}

// This has all that `earlier` had, and is a true record of the restarts that were asked for since.
pub spec fn Progress.is_record_since(self, earlier: Progress) -> Bool {
  every name: Text {
    not earlier.started.has(name) or @started.get(name) == earlier.started.get(name)
  }
    and every kind: Text {
      not earlier.trials.has(kind) or @trials.get(kind) == earlier.trials.get(kind)
    }
    and every Fleet.restart(wave) returned _ { @has_begun(wave) }
    and every Fleet.restart(wave) failed _ { @has_begun(wave) }
    and every name: Text {
      not has_failed(name) or @started.get(name) is some(:failed(_))
    }
    and every name, status in @started {
      earlier.started.has(name) or (not status.is_untouched() and is_attested(name, status))
    }
    and every kind, trial in @trials {
      earlier.trials.has(kind)
        or (@started.has(trial) and (@started.get(trial) != :finished or kind_came_back(kind)))
    }
}

// This is `earlier`, apart from the relapses that health checks have shown since.
pub spec fn Progress.has_only_heard_since(self, earlier: Progress) -> Bool {
  identical(@started, earlier.started)
    and identical(@trials, earlier.trials)
    and identical(@waves, earlier.waves)
    and @containment.has_only_heard_since(earlier.containment)
}

pub spec fn Progress.count_waiting(self, machines: [Machine]) -> Int {
  machines.count(machine => not @started.has(machine.name))
}

pub proof fn fewer_are_waiting(machines: [Machine], earlier: Progress, later: Progress) {
  require every name, _ in earlier.started { later.started.has(name) }
  require any begun in machines {
    later.started.has(begun.name) and not earlier.started.has(begun.name)
  }

  claim later.count_waiting(machines) < earlier.count_waiting(machines)
}
