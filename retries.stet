// Plans around the machines that keep getting waves turned away. Each such wave is a setback, which
// is listed by the name of the machine that stood in its way.

import ./caution { Caution }
import ./fleet { Fleet }
import ./forbidden { Forbidden }
import ./machine { Machine }
import ./planner { Horizon, Plan, Situation, plan_alone }
import ./report { Report, final_report }

// Without a limit, a tool that kept contradicting itself about one machine would hold up the rest.
const max_setbacks = 2

pub type Step = follow(Plan) | stop(Report)

// `delay` is how much of the window has gone on plans and checks since the first setback.
pub fn next_step(
  machines: [Machine],
  setbacks: [Text],
  delay: Duration,
  caution: Caution,
  horizon: Horizon,
  now: Situation,
  edit forbidden: Forbidden,
) -> Step {
  claim succeeds == (Fleet.may_be_down never failed)
  claim if succeeds and result is :follow(plan) {
    not plan.waves.is_empty() and every wave in plan.waves {
      not wave.is_empty() and every machine in wave {
        machines.has(machine) and count_setbacks(machine, setbacks) <= max_setbacks
      }
    }
  }

  claim if succeeds and result is :follow(plan) {
    every wave in plan.waves {
      wave.size == 1 or every machine in wave { not is_on_last_try(machine.name, setbacks) }
    }
  }

  claim if succeeds and result is :stop(report) {
    report.is_final(machines, now) and every i, machine in machines {
      report.outcomes[i].status != :postponed(:unsettled) or is_out_of_tries(machine, setbacks)
    }
  }

  eligible = machines.filter(machine => not is_set_aside(machine, setbacks))

  // A machine that only just fits can run out of time before its wave starts, and then so can the
  // next slowest, until the window has closed. So once that happens, a plan allows for the delay.
  if delay > 0s and any_ran_out_of_time(machines, setbacks, now.time_left) {
    later = Situation { ..now, time_left: now.time_left - delay }
    cautious_plan = caution.plan(eligible, later, edit forbidden, horizon)
    if not cautious_plan.waves.is_empty() { return :follow(cautious_plan) }
  }

  plan = caution.plan(eligible, now, edit forbidden, horizon)
  if not plan.waves.is_empty() { return :follow(plan) }

  // The report may find nothing in a machine's way, since it was set aside or the judge has just
  // relented. It then gets a try by itself, where it can't be refused on account of others.
  report = final_report(machines, now, edit forbidden)
  for position, machine in machines {
    is_free = report.outcomes[position].status is :postponed(:unsettled)
    if is_free and count_setbacks(machine, setbacks) <= max_setbacks {
      return :follow(plan_alone(machine, now, edit forbidden))
    }
  }

  :stop(report)
}

pub fn is_set_aside(machine: Machine, setbacks: [Text]) -> Bool {
  count_setbacks(machine, setbacks) >= max_setbacks
}

fn any_ran_out_of_time(machines: [Machine], setbacks: [Text], time_left: Duration) -> Bool {
  machines.any(machine => machine.estimate > time_left and setbacks.has(machine.name))
}

fn count_setbacks(machine: Machine, setbacks: [Text]) -> Int {
  setbacks.count(name => name == machine.name)
}

pub spec fn is_on_last_try(name: Text, setbacks: [Text]) -> Bool {
  setbacks.count(other => other == name) == max_setbacks
}

pub spec fn is_out_of_tries(machine: Machine, setbacks: [Text]) -> Bool {
  setbacks.count(name => name == machine.name) > max_setbacks
}

pub spec fn tries_left(machines: [Machine], setbacks: [Text]) -> Int {
  claim result >= 0

  machines.sum(machine => max(0, max_setbacks + 1 - setbacks.count(name => name == machine.name)))
}

pub proof fn setback_uses_a_try(machines: [Machine], setbacks: [Text], blamed: Text) {
  require any machine in machines { machine.name == blamed }
  require setbacks.count(name => name == blamed) <= max_setbacks
  claim tries_left(machines, setbacks + [blamed]) < tries_left(machines, setbacks)
  claim every machine in machines {
    is_out_of_tries(machine, setbacks + [blamed])
      == if machine.name == blamed {
        is_on_last_try(blamed, setbacks)
      } else {
        is_out_of_tries(machine, setbacks)
      }
  }
}
