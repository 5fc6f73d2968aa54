// Says what a run did, and why it left any machine out.

import ./containment { Containment }
import ./fleet { Fleet, FleetError, was_refused_alone }
import ./forbidden { Forbidden }
import ./machine { Machine, outage_during }
import ./outcome { Delay, Outcome, Status }
import ./planner { Situation }
import ./progress { Progress }

pub data Report {
  // One for each machine, in the caller's order.
  outcomes: List<Outcome>,
  // The waves that were started.
  waves: List<List<Text>>,
  forbidden: List<List<Text>>,
  // The machines that came back and were later reported down, in the caller's order.
  relapsed: List<Text>,
  conclusion: Conclusion,
}

// The operator's no isn't a failure, so it doesn't cut a run short.
pub type Conclusion = ran_its_course | cut_short(FleetError)

pub spec fn Report.agrees_with(self, machines: [Machine], progress: Progress) -> Bool {
  @waves == progress.waves and @outcomes.size == machines.size and every i, outcome in @outcomes {
    outcome.name == machines[i].name and match progress.started.get(outcome.name) {
      some(status) => outcome.status == status
      none => outcome.status.is_untouched()
    }
  }
}

// The relapses and halts are those that `containment` has.
pub spec fn Report.shows(self, machines: [Machine], containment: Containment) -> Bool {
  opaque
  containment.lists_relapses(@relapsed)
    and @outcomes.size == machines.size
    and every i, outcome in @outcomes {
      if outcome.status is :blocked(halt) and halt is :type_halted(_) | :job_halted(_) {
        containment.is_true_halt(halt, machines[i].kind)
      }
    }
}

// Machines are only declined after a no, and then each untouched one is, unless its trial failed or
// it's halted.
pub spec fn Report.shows_answer(self, was_no: Bool) -> Bool {
  opaque
  every outcome in @outcomes {
    match outcome.status {
      :postponed(:declined) => was_no
      :blocked(:trial_failed(_) | :type_halted(_) | :job_halted(_)) => true
      :postponed(_) | :blocked(_) => not was_no
      :finished | :failed(_) | :unconfirmed => true
    }
  }
}

// The status gives a true reason to leave the machine out of a run that wasn't stopped early.
pub spec fn is_true_reason(status: Status, machine: Machine, ending: Situation) -> Bool {
  trial = ending.progress.trials.get(machine.kind)
  match status {
    :blocked(:already_down) => ending.down.has(machine.name)
    :blocked(:trial_failed(name)) =>
      trial == name and ending.progress.started.get(name) is some(:failed(_))
    :blocked(:trial_down(name)) => trial == name and ending.down.has(name)
    :blocked(:type_halted(_) | :job_halted(_)) =>
      status is :blocked(halt) and ending.progress.containment.is_true_halt(halt, machine.kind)
    :blocked(:refused(_)) => was_refused_alone(machine.name, ending.down)
    :postponed(:no_time) => machine.estimate > ending.time_left
    :postponed(:unsettled) => machine.estimate <= ending.time_left
    :postponed(:interrupted | :declined) | :finished | :failed(_) | :unconfirmed => false
  }
}

// This is a true report of a run that wasn't stopped early.
pub spec fn Report.is_final(self, machines: [Machine], ending: Situation) -> Bool {
  @agrees_with(machines, ending.progress)
    and @shows(machines, ending.progress.containment)
    and @shows_answer(false)
    and @conclusion is :ran_its_course
    and every i, machine in machines {
      ending.progress.started.has(machine.name)
        or is_true_reason(@outcomes[i].status, machine, ending)
    }
}

// Reports on a run as if it ended now.
pub fn final_report(machines: [Machine], ending: Situation, edit forbidden: Forbidden) -> Report {
  claim succeeds == (Fleet.may_be_down never failed)
  claim if succeeds { result.is_final(machines, ending) }

  var outcomes = List<Outcome>()
  for position, machine in machines {
    invariant outcomes.size == position and every i, outcome in outcomes {
      ending.progress.started.has(machines[i].name)
        or is_true_reason(outcome.status, machines[i], ending)
    }

    status =
      ending.progress.started.get(machine.name) else why_left_out(machine, ending, edit forbidden)
    outcomes.push(Outcome { name: machine.name, status })
  }

  Report {
    outcomes,
    waves: ending.progress.waves,
    forbidden: forbidden.sets.keys(),
    relapsed: ending.progress.containment.relapsed(),
    conclusion: :ran_its_course,
  }
}

// Reports on a run that was cut short or declined, without asking the tool anything more.
pub fn early_report(
  machines: [Machine],
  progress: Progress,
  forbidden: Forbidden,
  reason: Delay,
  take conclusion: Conclusion,
) -> Report {
  claim result.agrees_with(machines, progress) and result.shows(machines, progress.containment)
  claim result.shows_answer(reason is :declined)

  outcomes = machines.map(machine => Outcome {
    name: machine.name,
    status: progress.started.get(machine.name) else why_not_reached(machine, progress, reason),
  })

  Report {
    outcomes,
    waves: progress.waves,
    forbidden: forbidden.sets.keys(),
    relapsed: progress.containment.relapsed(),
    conclusion,
  }
}

// This asks the judge again, so that no machine is called blocked on an old answer. The time comes
// last, since another window wouldn't help a machine that's blocked.
fn why_left_out(machine: Machine, ending: Situation, edit forbidden: Forbidden) -> Status {
  claim if succeeds { is_true_reason(result, machine, ending) }

  if ending.progress.obstacle(machine, ending.down) is some(obstacle) { return :blocked(obstacle) }

  outage = outage_during([machine], ending.down)
  if not Fleet.may_be_down(outage) {
    return :blocked(:refused(forbidden.learn(outage) else outage.sorted()))
  }

  :postponed(if machine.estimate > ending.time_left { :no_time } else { :unsettled })
}

// A run that stops early doesn't know what would have been down at a machine's turn. So only a
// failed trial or a halt blocks one, since those last whatever a health check says.
fn why_not_reached(machine: Machine, progress: Progress, reason: Delay) -> Status {
  match progress.obstacle(machine, down: Set()) {
    some(obstacle) => :blocked(obstacle)
    none => :postponed(reason)
  }
}
