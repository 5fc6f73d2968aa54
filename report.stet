// Says what a run did, and why it left any machine out.

import ./fleet { Fleet, FleetError }
import ./forbidden { Forbidden }
import ./machine { Machine, names_of }
import ./outcome { Outcome, Status }
import ./planner { Situation }
import ./progress { Progress }

pub data Report {
  // One for each machine, in the caller's order.
  outcomes: List<Outcome>,
  // The waves that were started.
  waves: List<List<Text>>,
  forbidden: List<List<Text>>,
  // What cut the run short, if anything did.
  interruption: FleetError?,
}

pub spec fn Report.agrees_with(self, machines: [Machine], progress: Progress) -> Bool {
  @waves == progress.waves and @outcomes.size == machines.size and every i, outcome in @outcomes {
    outcome.name == machines[i].name and match progress.started.get(outcome.name) {
      some(status) => outcome.status == status
      none => outcome.status.is_untouched()
    }
  }
}

// Reports on a run that has no wave left to start.
pub fn final_report(machines: [Machine], ending: Situation, edit forbidden: Forbidden) -> Report {
  claim if succeeds { result.agrees_with(machines, ending.progress) }

  var outcomes = List<Outcome>()
  for machine in machines {
    status =
      ending.progress.started.get(machine.name) else why_left_out(machine, ending, edit forbidden)
    outcomes.push(Outcome { name: machine.name, status })
  }

  Report {
    outcomes,
    waves: ending.progress.waves,
    forbidden: forbidden.sets.keys(),
    interruption: none,
  }
}

// Reports on a run that was cut short, without asking the tool anything more.
pub fn interrupted_report(
  machines: [Machine],
  progress: Progress,
  forbidden: Forbidden,
  error: FleetError,
) -> Report {
  claim result.agrees_with(machines, progress)

  outcomes = machines.map(machine => Outcome {
    name: machine.name,
    status: progress.started.get(machine.name) else why_not_reached(machine, progress),
  })

  Report { outcomes, waves: progress.waves, forbidden: forbidden.sets.keys(), interruption: error }
}

// This asks the judge again, so that no machine is called blocked on an old answer. The time comes
// last, since another window wouldn't help a machine that's blocked.
fn why_left_out(machine: Machine, ending: Situation, edit forbidden: Forbidden) -> Status {
  if ending.progress.obstacle(machine, ending.down) is some(obstacle) { return :blocked(obstacle) }

  outage = ending.down.keys() + names_of([machine])
  if not Fleet.may_be_down(outage) {
    return :blocked(:refused(forbidden.learn(outage) else outage.sorted()))
  }

  :postponed(if machine.estimate > ending.time_left { :no_time } else { :unsettled })
}

fn why_not_reached(machine: Machine, progress: Progress) -> Status {
  match progress.obstacle(machine, Set()) {
    some(obstacle) => :blocked(obstacle)
    none => :postponed(:interrupted)
  }
}
