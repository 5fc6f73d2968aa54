// Restarts machines in waves that the caller's own tool has approved.

// A panic would lose the report of what has been restarted.
must not panic

// A run ends whatever the tool answers, even if its clock stands still.
must terminate

import ./containment { Containment, respects_limits }
import ./fleet {
  Fleet, all_were_answered, approval_counts_failures, has_failed, is_confirmed, kind_came_back,
  kind_was_started, lists_restarts, operator_said_no, repeats_nothing, respects_trials,
  tool_never_failed, was_started,
}
import ./forbidden { Forbidden }
import ./health { HealthLog }
import ./launch { launch, was_turned_away_alone }
import ./machine { InvalidMachine, Machine, check_machines, is_valid_list }
import ./outcome { is_attested }
import ./planner { make_plan, observe }
import ./progress { Progress, fewer_are_waiting }
import ./report { Conclusion, Report, early_report, final_report, is_true_reason }
import ./retries { Retries, blame_uses_a_try }
import ./scheduler { Scheduler }
import ./settings { Settings }

// So every wave gets the checks that `launch` claims.
claim never uses Fleet.restart except [launch]
claim never uses Fleet.confirm except [launch]

// Restarts as many of the machines as it safely can. If the tool fails, the run stops, and the
// report still says how far it got.
export fn run(machines: [Machine], settings: Settings = Settings {}) -> Report
    fails InvalidMachine {
  // Nothing more is restarted once the tool has failed in a wave, or miscounted its results.
  claim before Fleet.restart(_) { all_were_answered() }

  // A machine that the tool said had failed counts as down for every later wave.
  claim before Fleet.restart(_) { approval_counts_failures() }

  // Only the listed machines are restarted.
  claim before Fleet.restart(wave) {
    every machine in wave { machines.has(machine) }
  }

  // No machine is restarted twice.
  claim before Fleet.restart(wave) { repeats_nothing(wave) }

  // Each type starts with a single trial, and goes no further unless that comes back.
  claim before Fleet.restart(wave) { respects_trials(wave) }

  // No wave outgrows its types' sound machines, or starts after a halt, by all that's been heard.
  claim before Fleet.restart(wave) { respects_limits(wave, machines, settings) }

  // In a job that asks, no wave starts unless the operator's latest answer was a yes to just that
  // wave. No other job asks.
  claim before Fleet.restart(wave) { not settings.asks_operator or is_confirmed(wave) }
  claim before Fleet.confirm(_) { settings.asks_operator }

  // After a no, nothing more is restarted, and the operator isn't asked again.
  claim before Fleet.restart(_) { not operator_said_no() }
  claim before Fleet.confirm(_) { not operator_said_no() }

  // A machine is only called declined if the operator said no, and few reasons come before that.
  claim if succeeds { result.shows_answer(operator_said_no()) }

  // Even if the run is cut short, the report lists exactly the machines that relapsed. It only
  // calls a machine halted if that limit was reached, and then names all of those casualties.
  claim if succeeds {
    any heard: Containment {
      heard.is_current(machines, settings) and result.shows(machines, heard)
    }
  }

  // The report covers each machine, and makes up no result.
  claim if succeeds {
    result.outcomes.size == machines.size and every i, outcome in result.outcomes {
      outcome.name == machines[i].name and is_attested(outcome.name, outcome.status)
    }
  }

  // A machine that's called postponed or blocked wasn't touched, so it's safe to list it again.
  claim if succeeds {
    every outcome in result.outcomes {
      if outcome.status.is_untouched() {
        not was_started(outcome.name)
          and every Fleet.restart(wave) failed _ {
            every machine in wave { machine.name != outcome.name }
          }
      }
    }
  }

  // The report lists exactly the waves that the tool was asked to restart.
  claim if succeeds { lists_restarts(result.waves) }

  // It says that the run was cut short if the tool failed, and only then.
  claim if succeeds {
    (result.conclusion is :ran_its_course) == tool_never_failed()
  }

  // Otherwise, unless the operator said no, no machine that was left out could go by the tool's
  // last answers, and the report gives a true reason for each.
  claim if succeeds and result.conclusion is :ran_its_course and not operator_said_no() {
    last observe returned ending and ending.is_current() and every i, machine in machines {
      status = result.outcomes[i].status
      if status.is_untouched() {
        is_true_reason(status, machine, ending)
          and (ending.rules_out(machine) or was_turned_away_alone(machine.name))
      }
    }
  }

  // A machine is only given up on, with nothing in its way, after a try in a wave of its own.
  claim if succeeds and result.conclusion is :ran_its_course and not operator_said_no() {
    every outcome in result.outcomes {
      if outcome.status is :postponed(:unsettled) { was_turned_away_alone(outcome.name) }
    }
  }

  // Once anything has been restarted, there's a report.
  claim if fails { Fleet.restart never called }
  claim succeeds == is_valid_list(machines)

  check_machines(machines)
  var progress = Progress(machines, settings), forbidden = Forbidden()
  run_waves(machines, edit progress, edit forbidden) catch error {
    early_report(machines, progress, forbidden, :interrupted, :cut_short(error))
  }
}

// Gives the report that `run` would if all went as estimated and the operator always said yes.
// It restarts nothing, and never asks.
export fn preview(machines: [Machine], settings: Settings = Settings {}) -> Report
    fails InvalidMachine {
  claim never uses Fleet.restart
  claim never uses Fleet.confirm
  claim succeeds == is_valid_list(machines)

  check_machines(machines)
  var progress = Progress(machines, settings), health = HealthLog(), forbidden = Forbidden()
  {
    plan = make_plan(machines, observe(edit progress, edit health), edit forbidden)
    final_report(machines, plan.ending, edit forbidden)
  } catch error {
    early_report(machines, progress, forbidden, :interrupted, :cut_short(error))
  }
}

// Tries one wave after another, until no machine can go or the operator says no.
fn run_waves(machines: [Machine], edit progress: Progress, edit forbidden: Forbidden) -> Report {
  proved require progress.started.is_empty() and progress.trials.is_empty()
  proved require progress.waves.is_empty() and progress.containment.fates.is_empty()
  proved require progress.containment.machines.value == machines

  // What `run` claims of its report follows from these. Its rules on calls cover this function too.
  claim if succeeds { result.shows_answer(operator_said_no()) } else { not operator_said_no() }
  claim is_true_record(progress, old progress)
  claim (succeeds and result.conclusion is :ran_its_course) == tool_never_failed()
  claim if succeeds { result.agrees_with(machines, progress) }
  claim if succeeds { result.shows(machines, progress.containment) }
  claim if succeeds and not operator_said_no() {
    last observe returned ending
      and ending.is_current()
      and identical(ending.progress, progress)
      and result.is_final(machines, ending)
  }

  // Only a no ends the run while there's a machine that could go.
  claim if succeeds and not operator_said_no() {
    every outcome in result.outcomes {
      if outcome.status is :postponed(:unsettled) { was_turned_away_alone(outcome.name) }
    }
  }

  var scheduler = Scheduler()
  loop {
    // Each pass either starts a machine, or uses up one of a machine's tries.
    decreases (progress.count_waiting(machines), scheduler.retries.tries_left(machines))
    invariant is_true_record(progress, old progress)
    invariant tool_never_failed() and not operator_said_no()
    invariant scheduler.draws_from(machines) and last_tries_were_alone(scheduler.retries, machines)

    step = scheduler.next_wave(machines, edit progress, edit forbidden)
    prove is_true_record(progress, old progress) and knows_failures(progress)
    wave = match take step {
      :go_on(wave) => wave
      :stop(report) => return report
    }

    prove checks_suffice(progress, wave) by { prove knows_trials(progress, wave) }
    spec earlier = progress
    spec earlier_retries = scheduler.retries
    match launch(wave, edit progress, edit scheduler.health, may_cut: scheduler.retries.is_wary()) {
      :ran => {
        scheduler.retries.hear_ran(wave)
        proof fewer_are_waiting(machines, earlier, progress)
      }
      :turned_away(name) => {
        scheduler.retries.hear_turned_away(wave, name)
        prove if wave.size == 1 { was_turned_away_alone(name) }
        proof blame_uses_a_try(machines, earlier_retries, scheduler.retries, name)
      }
      :declined => return end_as_declined(machines, progress, forbidden)
    }
  }
}

// The operator's no stands, even if the tool fails as it hears that the run is ending.
fn end_as_declined(machines: [Machine], progress: Progress, forbidden: Forbidden) -> Report {
  claim result.agrees_with(machines, progress) and result.shows(machines, progress.containment)
  claim result.shows_answer(true)
  claim (result.conclusion is :ran_its_course) == (Fleet.announce never failed)

  var conclusion = Conclusion.ran_its_course
  Fleet.announce([]) catch error { conclusion = :cut_short(error) }
  early_report(machines, progress, forbidden, :declined, conclusion)
}

// These are for the proof of `run_waves`.

// `progress` has all that the tool has done and said since `start`, and nothing else.
spec fn is_true_record(progress: Progress, start: Progress) -> Bool {
  progress.is_record_since(start)
    and progress.containment.is_current(
      start.containment.machines.value, start.containment.settings,
    )
    and lists_restarts(progress.waves)
}

// A machine only runs out of tries in a wave of its own.
spec fn last_tries_were_alone(retries: Retries, machines: [Machine]) -> Bool {
  every machine in machines {
    not retries.is_out_of_tries(machine.name) or was_turned_away_alone(machine.name)
  }
}

spec fn knows_failures(progress: Progress) -> Bool {
  every name: Text {
    has_failed(name) == (progress.started.get(name) is some(:failed(_)))
  }
}

// `progress` agrees with the tool about the trial of each type in the wave.
spec fn knows_trials(progress: Progress, wave: [Machine]) -> Bool {
  every machine in wave {
    match progress.trials.get(machine.kind) {
      some(trial) => progress.started.get(trial) != :finished or kind_came_back(machine.kind)
      none => not kind_was_started(machine.kind)
    }
  }
}

// What `launch` checks against `progress` is true of the whole run. The wave may be cut down, so
// this is about any part of it.
spec fn checks_suffice(progress: Progress, wave: [Machine]) -> Bool {
  every part: List<Machine> {
    if progress.is_fresh_and_follows_trials(part)
        and (every machine in part { wave.has(machine) }) {
      respects_trials(part) and repeats_nothing(part)
    }
  }
}
