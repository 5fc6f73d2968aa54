// Plans around the machines that keep getting waves turned away. Each such wave is a setback, which
// is listed by the name of the machine that stood in its way.

import ./fleet { Fleet }
import ./forbidden { Forbidden }
import ./machine { Machine }
import ./planner { Plan, Situation, make_plan }

// Without a limit, a tool that kept contradicting itself about one machine would hold up the rest.
const max_setbacks = 2

pub fn next_plan(
  machines: [Machine],
  setbacks: [Text],
  now: Situation,
  edit forbidden: Forbidden,
) -> Plan {
  claim succeeds == (Fleet.may_be_down never failed)
  claim if succeeds {
    every wave in result.waves {
      not wave.is_empty() and every machine in wave {
        machines.has(machine) and count_setbacks(machine, setbacks) <= max_setbacks
      }
    }
  }

  claim if succeeds {
    every wave in result.waves {
      wave.size == 1 or every machine in wave { not is_on_last_try(machine.name, setbacks) }
    }
  }

  claim if succeeds and result.waves.is_empty() { identical(result.ending, now) }
  claim if succeeds and result.waves.is_empty() {
    every machine in machines { now.rules_out(machine) or is_out_of_tries(machine, setbacks) }
  }

  eligible = machines.filter(machine => not is_set_aside(machine, setbacks))
  plan = make_plan(eligible, now, edit forbidden)
  if not plan.waves.is_empty() { return plan }

  // A machine may only have been refused for the others in its waves, so it gets one try by itself.
  for position, machine in machines {
    invariant every other in eligible { now.rules_out(other) }
    invariant every i in 0..position {
      now.rules_out(machines[i]) or count_setbacks(machines[i], setbacks) != max_setbacks
    }

    if count_setbacks(machine, setbacks) != max_setbacks { continue }
    last_try = make_plan([machine], now, edit forbidden)
    if not last_try.waves.is_empty() { return last_try }
  }

  plan
}

pub fn is_set_aside(machine: Machine, setbacks: [Text]) -> Bool {
  count_setbacks(machine, setbacks) >= max_setbacks
}

fn count_setbacks(machine: Machine, setbacks: [Text]) -> Int {
  setbacks.count(name => name == machine.name)
}

pub spec fn is_on_last_try(name: Text, setbacks: [Text]) -> Bool {
  setbacks.count(other => other == name) == max_setbacks
}

pub spec fn is_out_of_tries(machine: Machine, setbacks: [Text]) -> Bool {
  setbacks.count(name => name == machine.name) > max_setbacks
}

pub spec fn tries_left(machines: [Machine], setbacks: [Text]) -> Int {
  claim result >= 0

  machines.sum(machine => max(0, max_setbacks + 1 - setbacks.count(name => name == machine.name)))
}

pub proof fn setback_uses_a_try(machines: [Machine], setbacks: [Text], blamed: Text) {
  require any machine in machines { machine.name == blamed }
  require setbacks.count(name => name == blamed) <= max_setbacks
  claim tries_left(machines, setbacks + [blamed]) < tries_left(machines, setbacks)
  claim every machine in machines {
    is_out_of_tries(machine, setbacks + [blamed])
      == if machine.name == blamed {
        is_on_last_try(blamed, setbacks)
      } else {
        is_out_of_tries(machine, setbacks)
      }
  }
}
