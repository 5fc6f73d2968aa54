// Starts a wave, after the last checks. It doesn't trust the planner, or anything that was learned.

import ./containment { Containment, each_has_room, fate_after_restart }
import ./fleet {
  Fleet, FleetError, has_failed, has_relapsed, is_confirmed, operator_said_no, tool_never_failed,
}
import ./forbidden { shortest_refused }
import ./health { HealthLog }
import ./machine { Machine, are_names_of, has_distinct_names, names_of, outage_during }
import ./progress { Progress }

// A wave that's turned away names one machine that stood in its way.
pub type Launch = ran | turned_away(Text) | declined

// What a round of checks says of a wave.
type Verdict = approved(List<Machine>) | turned_away(Text)

// Since a wave last ran, a wave of just this machine has been turned away.
pub spec fn was_turned_away_alone(name: Text) -> Bool {
  was_ever_turned_away_alone(name)
    and after launch returned :ran { was_ever_turned_away_alone(name) }
}

spec fn was_ever_turned_away_alone(name: Text) -> Bool {
  any launch(planned: wave) returned :turned_away(_) { wave.size == 1 and wave[0].name == name }
}

// A wave's rounds of checks count from 1, and asking the operator ends one.
spec fn current_round() -> Int { Fleet.confirm.calls.size + 1 }

spec fn is_round_complete() -> Bool {
  Fleet.down.calls.size == current_round()
    and Fleet.may_be_down.calls.size == current_round()
    and Fleet.time_left.calls.size == current_round()
}

// The wave is the one that was planned, or with `may_cut`, some of its machines.
spec fn is_cut_from(wave: [Machine], planned: [Machine], may_cut: Bool) -> Bool {
  not wave.is_empty()
    and (may_cut or wave == planned)
    and (has_distinct_names(wave) or wave == planned)
    and every machine in wave { planned.has(machine) }
    and every kind: Text {
      wave.count(machine => machine.kind == kind) <= planned.count(machine => machine.kind == kind)
    }
}

spec fn has_failed_a_check(wave: [Machine], progress: Progress) -> Bool {
  not progress.is_fresh_and_follows_trials(wave)
    or not progress.containment.is_wave_within_limits(wave)
    or Fleet.may_be_down returned false
    or (last Fleet.time_left returned left and any machine in wave { machine.estimate > left })
    or (last Fleet.down returned reported and any machine in wave {
      reported.has(machine.name)
        or (progress.trials.get(machine.kind) is some(trial) and reported.has(trial))
    })
}

// With `may_cut`, the wave goes without any machines that its first health check rules out. That
// has to happen here, since by the time that a new plan is checked, others may be down.
pub fn launch(
  planned: [Machine],
  edit progress: Progress,
  edit health: HealthLog,
  may_cut: Bool = false,
) -> Launch uses Fleet {
  require not planned.is_empty()

  // One set of checks starts one wave.
  claim before Fleet.restart(_) { Fleet.restart.calls.size == 0 }
  claim before Fleet.restart(wave) { is_cut_from(wave, planned, may_cut) }

  // Any call to the tool may be slow. So a restart directly follows one health check, one question
  // and one look at the time, in that order. If the operator is asked, that follows such a round of
  // checks too, and the restart needs a new one.
  claim never uses Fleet except [
    Fleet.down,
    Fleet.may_be_down,
    Fleet.time_left,
    Fleet.confirm,
    Fleet.restart,
  ]
  claim before Fleet.may_be_down(_) {
    Fleet.down never failed
      and Fleet.down.calls.size == current_round()
      and Fleet.time_left.calls.size == current_round() - 1
  }

  claim before Fleet.confirm(_) { is_round_complete() }
  claim before Fleet.restart(_) { is_round_complete() }

  // In a job that asks, and only there, a wave needs a yes of its own.
  spec asks_operator = (old progress).containment.settings.asks_operator
  claim before Fleet.confirm(asked) {
    asks_operator and is_cut_from(asked, planned, may_cut) and Fleet.confirm never called
  }

  claim before Fleet.restart(wave) { not asks_operator or is_confirmed(wave) }
  claim before Fleet.restart(_) { not operator_said_no() }
  claim operator_said_no() == (succeeds and result is :declined)

  // The judge's latest answer approved an outage that has the whole wave in it, with every machine
  // that the health check reported, and every one whose restart failed.
  claim before Fleet.restart(wave) {
    last Fleet.down returned reported
      and last Fleet.may_be_down(outage) returned true
      and wave.all(machine => outage.has(machine.name))
      and reported.all(name => outage.has(name))
      and every name: Text {
        if (old progress).started.get(name) is some(:failed(_)) { outage.has(name) }
      }
  }

  // It has no others, since a judge needn't allow each part of an outage that it allows.
  claim before Fleet.restart(wave) {
    last Fleet.down returned reported
      and last Fleet.may_be_down(outage) returned true
      and every name in outage {
        reported.has(name)
          or (old progress).started.get(name) is some(:failed(_))
          or any machine in wave { machine.name == name }
      }
  }

  // No machine is restarted while it's reported down.
  claim before Fleet.restart(wave) {
    last Fleet.down returned reported and wave.all(machine => not reported.has(machine.name))
  }

  // Nor is it while its type's trial is.
  claim before Fleet.restart(wave) {
    last Fleet.down returned reported and every machine in wave {
      if (old progress).trials.get(machine.kind) is some(trial) { not reported.has(trial) }
    }
  }

  // Each machine's estimate fits in the time that was left after the judge had answered.
  claim before Fleet.restart(wave) {
    last Fleet.time_left returned left and wave.all(machine => machine.estimate <= left)
  }

  // The wave is within its limits, by all that was heard up to and including that health check.
  claim before Fleet.restart(wave) {
    any heard: Containment {
      heard.has_only_heard_since((old progress).containment) and heard.is_wave_within_limits(wave)
    }
  }

  // A wave is only turned away if one of the checks failed.
  claim if succeeds and result is :turned_away(_) { has_failed_a_check(planned, progress) }

  // The rules about a whole run, in waves.stet, follow from these.
  claim before Fleet.restart(wave) { (old progress).is_fresh_and_follows_trials(wave) }
  claim before Fleet.restart(_) {
    every name: Text { not has_failed(name) }
  }

  claim progress.is_record_since(old progress)
  claim progress.containment.is_record_since((old progress).containment)
  claim progress.waves.size == (old progress).waves.size + Fleet.restart.calls.size
  claim every i, names in (old progress).waves { progress.waves[i] == names }
  claim Fleet.restart.calls.size <= 1 and every call in Fleet.restart.calls {
    are_names_of(progress.waves[(old progress).waves.size], call.args.wave)
  }

  claim every kind, trial in progress.trials {
    (old progress).trials.has(kind)
      or any machine in planned { machine.kind == kind and machine.name == trial }
  }

  claim succeeds == tool_never_failed()
  claim if succeeds {
    match result {
      :ran => Fleet.restart.calls.size == 1 and any machine in planned {
        progress.started.has(machine.name) and not (old progress).started.has(machine.name)
      }
      :turned_away(name) => progress.has_only_heard_since(old progress)
        and Fleet.restart.calls.size == 0
        and any machine in planned { machine.name == name }
      :declined => progress.has_only_heard_since(old progress) and Fleet.restart.calls.size == 0
    }
  }

  wave = match take check_wave(planned, edit progress, edit health, may_cut) {
    :approved(wave) => wave
    :turned_away(name) => return :turned_away(name)
  }

  // The operator is only asked about a wave that could go. But the answer may take any time, so the
  // checks are made again after it. A yes is to exactly these machines, so none can be cut then.
  if progress.containment.settings.asks_operator {
    if not Fleet.confirm(wave) { return :declined }
    if check_wave(wave, edit progress, edit health) is :turned_away(name) {
      proof cut_keeps_rules(wave, planned, may_cut, progress)
      prove every machine in wave { planned.has(machine) }
      prove has_failed_a_check(wave, progress)
      prove has_failed_a_check(planned, progress)
      prove any machine in planned { machine.name == name }
      return :turned_away(name)
    }
  }

  prove progress.is_fresh_and_follows_trials(wave)
  spec checked = progress.containment
  prove checked.is_record_since((old progress).containment)
  prove checked.is_wave_within_limits(wave)
  prove every machine in wave { not (old progress).containment.fates.has(machine.name) }

  // This comes first, so that a wave is on record even if the tool fails in the middle of it.
  progress.begin(wave)
  results = Fleet.restart(wave)
  if results.size != wave.size {
    fail FleetError {
      message: "a wave of {wave.size} got {results.size.with_noun("result", "results")}",
    }
  }

  progress.end(wave, results)

  // Without these steps, the proof that the fates are a true record needs a long search.
  prove every i, machine in wave {
    progress.containment.fates.get(machine.name) == fate_after_restart(results[i])
  }

  prove every name: Text {
    (any machine in wave { machine.name == name })
      or progress.containment.fates.get(name) == checked.fates.get(name)
  }

  prove every name: Text { not has_relapsed(name) }
  prove planned.has(wave[0])
    and progress.started.has(wave[0].name)
    and not (old progress).started.has(wave[0].name)
  :ran
}

// Makes each of a wave's checks. If one fails, it returns the name of a machine that's in the way.
fn check_wave(
  planned: [Machine],
  edit progress: Progress,
  edit health: HealthLog,
  may_cut: Bool = false,
) -> Verdict {
  require not planned.is_empty()
  claim progress.has_only_heard_since(old progress)
  claim succeeds == tool_never_failed()
  claim if succeeds {
    match result {
      :approved(wave) => is_cut_from(wave, planned, may_cut)
        and progress.is_fresh_and_follows_trials(wave)
        and progress.containment.is_wave_within_limits(wave)
      :turned_away(name) => any machine in planned { machine.name == name }
    }
  }

  claim if succeeds and result is :turned_away(_) { has_failed_a_check(planned, progress) }
  claim if succeeds and result is :approved(wave) {
    last Fleet.down returned reported and wave.all(machine => not reported.has(machine.name))
  }

  claim if succeeds and result is :approved(_) {
    last Fleet.may_be_down(outage) returned true and every name: Text {
      if progress.started.get(name) is some(:failed(_)) { outage.has(name) }
    }
  }

  claim if succeeds and result is :approved(wave) {
    last Fleet.down returned reported and every machine in wave {
      if progress.trials.get(machine.kind) is some(trial) { not reported.has(trial) }
    }
  }

  down = progress.check_health(edit health)
  wave = if may_cut { cut_down(planned, progress, down) } else { copy planned }
  proof cut_keeps_rules(wave, planned, may_cut, progress)
  for position, machine in wave {
    invariant progress.containment.is_wave_within_limits(wave[..position])

    proof each_has_room(progress.containment, wave, position)

    if not progress.meets_rules_to_join(machine, wave[..position], down) {
      return :turned_away(machine.name)
    }
  }

  if not Fleet.may_be_down(outage_during(wave, down)) {
    return :turned_away(wave[shortest_refused(names_of(wave), down.keys()) - 1].name)
  }

  // The time is read last, since the health check and the judge may be slow.
  time_left = Fleet.time_left()
  late = wave.first_where(machine => machine.estimate > time_left) else return :approved(wave)
  :turned_away(late.name)
}

// Leaves out each machine that can't join. If none can, the wave is left to fail its checks.
fn cut_down(planned: [Machine], progress: Progress, down: Set<Text>) -> List<Machine> {
  require not planned.is_empty()
  claim is_cut_from(result, planned, true)

  var wave = List<Machine>()
  for position, machine in planned {
    invariant has_distinct_names(wave) and every kept in wave { planned.has(kept) }
    invariant every kind: Text {
      wave.count(kept => kept.kind == kind)
        <= planned[..position].count(other => other.kind == kind)
    }

    if progress.meets_rules_to_join(machine, wave, down) { wave.push(machine) }
  }

  if wave.is_empty() { planned } else { wave }
}

proof fn cut_keeps_rules(wave: [Machine], planned: [Machine], may_cut: Bool, progress: Progress) {
  require is_cut_from(wave, planned, may_cut)
  claim if progress.is_fresh_and_follows_trials(planned) {
    progress.is_fresh_and_follows_trials(wave)
  }

  claim if progress.containment.is_wave_within_limits(planned) {
    progress.containment.is_wave_within_limits(wave)
  }
}
