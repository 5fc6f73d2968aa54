// What the library asks of the caller's tool.

import ./machine { Machine, are_names_of }

// The tool couldn't answer, or wants the run to stop.
pub data FleetError { message: Text }

pub type RestartResult = back | failed(Text)

pub port Fleet {
  // The machines that are down right now, whether or not they're listed for a restart.
  down() -> List<Text> fails FleetError

  // Whether every service stays available with all of these machines down at once.
  may_be_down(outage: [Text]) -> Bool fails FleetError

  // How much of the window is left, which is negative once it has closed.
  time_left() -> Duration fails FleetError

  // Asks the operator whether the wave may go, and waits for the answer.
  confirm(wave: [Machine]) -> Bool fails FleetError

  // Restarts the machines side by side, waits for them, and gives a result for each, in order.
  restart(wave: [Machine]) -> List<RestartResult> fails FleetError

  // Hears each new plan for the remaining waves. An empty one means that the run is ending.
  announce(waves: [List<Machine>]) fails FleetError
}

// These are for claims, and are about the calls of `restart` so far.

pub spec fn was_started(name: Text) -> Bool {
  any Fleet.restart(wave) returned _ {
    any machine in wave { machine.name == name }
  }
}

pub spec fn was_answered(name: Text, answer: RestartResult) -> Bool {
  any Fleet.restart(wave) returned results {
    results.size == wave.size
      and any i in 0..wave.size { wave[i].name == name and results[i] == answer }
  }
}

pub spec fn has_failed(name: Text) -> Bool {
  any Fleet.restart(wave) returned results {
    results.size == wave.size
      and any i in 0..wave.size { wave[i].name == name and results[i] is :failed(_) }
  }
}

pub spec fn was_reported_down(name: Text) -> Bool {
  any Fleet.down returned reported { reported.has(name) }
}

// A health check listed the machine after a restart that it came back from.
pub spec fn has_relapsed(name: Text) -> Bool {
  not after Fleet.restart(wave) returned results {
    not (results.size == wave.size
        and any i in 0..wave.size { wave[i].name == name and results[i] == :back })
      or not was_reported_down(name)
  }
}

pub spec fn is_sound(name: Text) -> Bool { was_answered(name, :back) and not has_relapsed(name) }

pub spec fn is_casualty(name: Text) -> Bool { has_failed(name) or has_relapsed(name) }

pub spec fn counts_as_down(name: Text) -> Bool {
  has_failed(name) or (last Fleet.down returned reported and reported.has(name))
}

// The judge's latest answer allowed an outage with every machine whose restart has failed.
pub spec fn approval_counts_failures() -> Bool {
  last Fleet.may_be_down(outage) returned true
    and every name: Text { not has_failed(name) or outage.has(name) }
}

// The judge refused an outage of just this machine and those that are down.
pub spec fn was_refused_alone(name: Text, down: Set<Text>) -> Bool {
  any Fleet.may_be_down(outage) returned false {
    every member: Text { outage.has(member) == (member == name or down.has(member)) }
  }
}

// The machine was in a wave for which the tool failed, or gave the wrong number of results.
pub spec fn went_unanswered(name: Text) -> Bool {
  tool_failed = any Fleet.restart(wave) failed _ {
    any machine in wave { machine.name == name }
  }

  tool_failed
    or any Fleet.restart(wave) returned results {
      results.size != wave.size and any machine in wave { machine.name == name }
    }
}

pub spec fn all_were_answered() -> Bool {
  Fleet.restart never failed
    and every Fleet.restart(wave) returned results { results.size == wave.size }
}

pub spec fn tool_never_failed() -> Bool {
  all_were_answered()
    and Fleet.down never failed
    and Fleet.may_be_down never failed
    and Fleet.time_left never failed
    and Fleet.confirm never failed
    and Fleet.announce never failed
}

pub spec fn operator_said_no() -> Bool { Fleet.confirm returned false }

// The operator's latest answer was a yes to exactly these machines.
pub spec fn is_confirmed(wave: [Machine]) -> Bool {
  last Fleet.confirm(asked) returned true and asked == wave
}

// These are the names in each wave that the tool was asked to restart, in order.
pub spec fn lists_restarts(waves: [List<Text>]) -> Bool { lists_calls(waves, Fleet.restart.calls) }

spec fn lists_calls(waves: [List<Text>], calls: [CallOf<Fleet.restart>]) -> Bool {
  opaque
  waves.size == calls.size and every i, call in calls { are_names_of(waves[i], call.args.wave) }
}

pub spec fn kind_was_started(kind: Text) -> Bool {
  any Fleet.restart(wave) returned _ {
    any machine in wave { machine.kind == kind }
  }
}

pub spec fn kind_came_back(kind: Text) -> Bool {
  any Fleet.restart(wave) returned results {
    results.size == wave.size
      and any i in 0..wave.size { wave[i].kind == kind and results[i] is :back }
  }
}

// Unless one of its type has come back, a machine is the first of its type and the wave's only one.
pub spec fn respects_trials(wave: [Machine]) -> Bool {
  every i, machine in wave {
    kind_came_back(machine.kind)
      or (not kind_was_started(machine.kind) and every j in 0..i { wave[j].kind != machine.kind })
  }
}

// No machine of the wave has been started before, or is in it twice.
pub spec fn repeats_nothing(wave: [Machine]) -> Bool {
  every i, machine in wave {
    not was_started(machine.name) and every j in 0..i { wave[j].name != machine.name }
  }
}
