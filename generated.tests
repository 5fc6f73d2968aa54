// Whole runs on generated campuses. The fake audits each wave as it starts, and these tests then
// compare the report with what the fake saw.

import random
import ./fleet { Campus, Fleet, Service, Surprise, service, service_of }
import ./forbidden { Forbidden }
import ./health { HealthLog }
import ./launch { launch }
import ./machine { Machine, names, names_of, servers }
import ./planner { Situation, make_plan }
import ./progress { Progress }
import ./report { Report }
import ./settings { KindPolicy, Policy, Settings }
import ./waves { preview, run }

with Fleet = Campus {}

// The world is drawn from a seed, since independent values seldom get a run past its first wave.
fn any_name(edit rng: random.Rng) -> Text { "m{rng.below(16)}" }

fn any_names(edit rng: random.Rng, most: Int) -> List<Text> {
  Set.of(List.filled_by(rng.below(most + 1), _ => any_name(edit rng))).keys()
}

fn any_services(edit rng: random.Rng) -> List<Service> {
  List.filled_by(rng.below(6), _ => {
    members = any_names(edit rng, 12)
    Service { members, spare: members.size / 3 + rng.below(3) }
  })
}

fn any_surprise(edit rng: random.Rng) -> Surprise {
  match rng.below(6) {
    0 => :crash(any_name(edit rng))
    1 | 2 => :recovery(any_name(edit rng))
    3 => :new_rules(any_services(edit rng))
    else => :calm
  }
}

fn any_surprises(edit rng: random.Rng, most: Int) -> List<Surprise> {
  List.filled_by(rng.below(most + 1), _ => any_surprise(edit rng))
}

fn any_delay(edit rng: random.Rng) -> Duration { [0s, 0s, 5s, 1m][rng.below(4)] }

// A run checks health once for a plan and again for its first wave. So these alternate between two
// states of the world, which can turn away several waves in a row.
fn any_flapping(edit rng: random.Rng) -> List<Surprise> {
  name = any_name(edit rng)
  flap: List<Surprise> = match rng.below(3) {
    0 => [:crash(name), :recovery(name)]
    1 => [:new_rules(any_services(edit rng)), :new_rules([])]
    else => [:calm]
  }

  List.filled(1 + rng.below(4), flap).flat_map(surprises => surprises)
}

// Some of the campus's machines are never listed.
fn any_machines(edit rng: random.Rng) -> List<Machine> {
  List.filled_by(rng.below(15), i => {
    Machine { name: "m{i}", kind: "k{rng.below(3)}", estimate: 5m * (1 + rng.below(4)) }
  })
}

fn any_policy(edit rng: random.Rng) -> Policy {
  Policy { growth: rng.below(4), casualty_limit: rng.below(4) }
}

// No machine has the type k3.
fn any_settings(edit rng: random.Rng) -> Settings {
  kinds = names("k0 k1 k2 k3").filter(_ => rng.below(3) == 0)
  Settings {
    default_policy: any_policy(edit rng),
    kind_policies: kinds.map(kind => KindPolicy { kind, policy: any_policy(edit rng) }),
    casualty_limit: rng.below(6),
  }
}

fn any_settings_if(has_settings: Bool, edit rng: random.Rng) -> Settings {
  if has_settings { any_settings(edit rng) } else { Settings {} }
}

fn expect_truth(report: Report, machines: [Machine], campus: Campus) {
  restarted = campus.restarted.flat_map(wave => wave)
  expect report.waves == campus.restarted.map(wave => wave.map(machine => machine.name))
  expect report.outcomes.map(outcome => outcome.name) == machines.map(machine => machine.name)
  expect report.relapsed
    == machines.map(machine => machine.name).filter(name => campus.relapsed.has(name))

  down = campus.really_down()
  casualties = machines.filter(machine => campus.is_casualty(machine.name))
  for position, machine in machines {
    status = report.outcomes[position].status
    trial = restarted.first_where(other => other.kind == machine.kind)?.name
    is_halted = campus.is_type_halted(machine.kind) or campus.is_job_halted()
    is_held = down.any(name => name == machine.name or name == trial)
    has_trial_failed = campus.failed.any(name => name == trial)
    is_allowed = campus.is_available(down + [machine.name])

    // Only a machine that couldn't have gone alone, at some time since the last wave, is unsettled.
    was_ever_stopped = campus.since_last_wave.any(then => {
      then.down.any(name => name == machine.name or name == trial)
        or not Campus { services: then.services }.is_available(then.down + [machine.name])
    })

    // The judge is still asked after the last look at the time, to give the report its reasons.
    has_time = machine.estimate <= campus.last_time_left

    expect restarted.has(machine) == (status is :finished | :failed(_) | :unconfirmed)
    if is_halted and not has_trial_failed and not restarted.has(machine) {
      expect status is :blocked(:type_halted(_) | :job_halted(_))
    }

    if campus.has_declined
        and not is_halted
        and not has_trial_failed
        and not restarted.has(machine) {
      expect status == :postponed(:declined)
    }

    expect match status {
      :finished => not campus.broken.has(machine.name)
      :failed(_) => campus.broken.has(machine.name)
      :unconfirmed | :postponed(:interrupted) => report.conclusion is :cut_short(_)
      :postponed(:declined) => campus.has_declined and not has_trial_failed
      :postponed(:no_time) =>
        not is_held and is_allowed and not has_time and machine.estimate > campus.remaining
      :postponed(:unsettled) => not is_held and is_allowed and has_time and was_ever_stopped
      :blocked(:already_down) => campus.offline.has(machine.name)
      :blocked(:trial_failed(name)) => name == trial and campus.broken.has(name)
      :blocked(:trial_down(name)) => name == trial and campus.offline.has(name)
      :blocked(:type_halted(blockers)) => not has_trial_failed
        and campus.is_type_halted(machine.kind)
        and blockers
          == casualties.filter(other => other.kind == machine.kind).map(other => other.name)
      :blocked(:job_halted(blockers)) => not has_trial_failed
        and not campus.is_type_halted(machine.kind)
        and campus.is_job_halted()
        and blockers == casualties.map(other => other.name)
      :blocked(:refused(set)) =>
        not campus.is_available(set) and set.all(name => name == machine.name or down.has(name))
    }
  }
}

// Runs a job with the campus's settings. Its report has to be true, and it may only be cut short if
// the tool failed.
fn checked_run(machines: [Machine], edit campus: Campus) -> Report {
  settings = campus.settings
  report = with Fleet = edit campus { run(machines, settings) }
  expect_truth(report, machines, campus)
  expect report.conclusion is :ran_its_course or campus.answers_left == 0
  report
}

fn for_each_job<E>(seed: u64, try_job: fn([Machine], edit random.Rng) fails E) {
  var rng = random.new(seed)
  for _ in 0..20 {
    machines = any_machines(edit rng)
    try_job(machines, edit rng)
  }
}

fn check_runs_on(seed: u64, draw_campus: fn(edit random.Rng) -> Campus) {
  for_each_job(seed, (machines, edit rng) => {
    var campus = draw_campus(edit rng)
    _ = checked_run(machines, edit campus)
  })
}

test "whatever happens, no rule is broken and the report is true" (seed: u64) {
  has_settings = each(false, true)
  check_runs_on(seed, (edit rng) => Campus {
    settings: any_settings_if(has_settings, edit rng),
    services: any_services(edit rng),
    offline: any_names(edit rng, 2),
    remaining: 5m * rng.below(24),
    broken: any_names(edit rng, 3),
    health_lags: rng.below(2) == 0,
    surprises: any_surprises(edit rng, 19),
    checking_takes: any_delay(edit rng),
    judging_takes: any_delay(edit rng),
    announcing_takes: any_delay(edit rng),
    pace: 50 * rng.below(5),
    answers_left: if rng.below(3) == 0 { rng.below(50) } else { none },
  })
}

test "when answers flap, no machine is left out that could have gone all along" (seed: u64) {
  has_settings = each(false, true)
  check_runs_on(seed, (edit rng) => Campus {
    settings: any_settings_if(has_settings, edit rng),
    services: any_services(edit rng),
    remaining: 5m * rng.below(24),
    judging_takes: any_delay(edit rng),
    surprises: List
      .filled_by(rng.below(6), _ => any_flapping(edit rng) + [any_surprise(edit rng)])
      .flat_map(spell => spell),
  })
}

test "a bad patch is contained, whenever its machines fail, relapse and recover" (seed: u64) {
  check_runs_on(seed, (edit rng) => Campus {
    settings: any_settings(edit rng),
    broken: any_names(edit rng, 4),
    health_lags: rng.below(2) == 0,
    answers_left: if rng.below(3) == 0 { rng.below(60) } else { none },
    surprises: List.filled_by(40, _ => {
      :only_down(if rng.below(3) == 0 { any_names(edit rng, 4) } else { [] })
    }),
  })
}

test "whatever the operator says, and whatever happens meanwhile, no rule is broken" (seed: u64) {
  check_runs_on(seed, (edit rng) => Campus {
    settings: Settings { ..any_settings(edit rng), asks_operator: true },
    services: any_services(edit rng),
    remaining: 5m * rng.below(24),
    broken: any_names(edit rng, 3),
    health_lags: rng.below(2) == 0,
    surprises: any_surprises(edit rng, 19),
    surprises_while_asking: any_surprises(edit rng, 7),
    operator_says: List.filled_by(8, _ => rng.below(6) != 0),
    confirming_takes: any_delay(edit rng) * 5,
    answers_left: if rng.below(3) == 0 { rng.below(80) } else { none },
  })
}

test "when health changes at every check, no cut or retry breaks a rule" (seed: u64) {
  check_runs_on(seed, (edit rng) => {
    has_settings = rng.below(2) == 0
    settings = any_settings_if(has_settings, edit rng)
    Campus {
      settings: Settings { ..settings, asks_operator: rng.below(2) == 0 },
      services: any_services(edit rng),
      remaining: 5m * rng.below(48),
      broken: any_names(edit rng, 2),
      monitors: List.filled_by(2 + rng.below(20), _ => any_names(edit rng, 6)),
      operator_says: List.filled_by(20, _ => rng.below(20) != 0),
      checking_takes: any_delay(edit rng),
      confirming_takes: any_delay(edit rng),
      answers_left: if rng.below(4) == 0 { rng.below(200) } else { none },
    }
  })
}

test "an operator who says yes at once changes nothing, and is asked once for each wave" (
  seed: u64,
) {
  for_each_job(seed, (machines, edit rng) => {
    var campus = Campus {
      settings: any_settings(edit rng),
      services: any_services(edit rng),
      remaining: 5m * rng.below(24),
      broken: any_names(edit rng, 3),
      surprises_in_waves: any_surprises(edit rng, 7),
      pace: 25 * rng.below(8),
    }

    var twin = copy campus
    twin.settings.asks_operator = true
    expect checked_run(machines, edit twin) == checked_run(machines, edit campus)
    expect twin.asked == twin.restarted
  })
}

test "a machine only runs out of time while no wave runs if it had little to spare" (seed: u64) {
  var rng = random.new(seed)
  for _ in 0..5 {
    machines = List.filled_by(rng.below(60), i => {
      Machine { name: "m{i}", kind: "k{rng.below(3)}", estimate: 5m + 1s * rng.below(1200) }
    })

    window = 1m * rng.below(90)
    var campus = Campus {
      services: any_services(edit rng),
      remaining: window,
      idle_times: [window],
      checking_takes: any_delay(edit rng),
      judging_takes: 100ms * rng.below(10),
      announcing_takes: any_delay(edit rng),
      pace: 50 * (1 + rng.below(3)),
    }

    report = checked_run(machines, edit campus)

    // It can take a few rounds of planning and checking to find out how long one takes.
    times = campus.idle_times
    round = List.filled_by(times.size - 1, i => times[i] - times[i + 1]).max() else panic("no plan")
    for position, machine in machines {
      if report.outcomes[position].status is :postponed(_) {
        expect times[0] - machine.estimate < round * 6
      }
    }
  }
}

test "a small campus keeps the rules, whatever its first six health checks say" {
  states = ["", "switch", "a1", "b1"]
  machines = servers(each("a1 b1", "a1 b1 b2"))
  for history in 0..states.size.pow(6) {
    var campus = Campus { services: [service("a1 b1 switch", 2)] }
    for check in 0..6 {
      state = states[history / states.size.pow(check) % states.size]
      campus.surprises.push(:only_down(names(state)))
    }

    _ = checked_run(machines, edit campus)
  }
}

test "on a calm campus, the run matches its preview and leaves out nothing that could go" (
  seed: u64,
) {
  has_settings = each(false, true)
  for_each_job(seed, (machines, edit rng) => {
    settings = any_settings_if(has_settings, edit rng)
    var campus = Campus {
      settings,
      services: any_services(edit rng),
      offline: any_names(edit rng, 2),
      remaining: 5m * rng.below(24),
    }

    // No service needs a printer, so the campus is still calm as they come and go.
    campus.surprises_in_waves = List.filled_by(rng.below(8), _ => {
      printer = "printer{rng.below(2)}"
      if rng.below(2) == 0 { :crash(printer) } else { :recovery(printer) }
    })

    previewed = with Fleet = edit campus { preview(machines, settings) }
    report = checked_run(machines, edit campus)
    expect report.waves == previewed.waves and report.outcomes == previewed.outcomes
    expect report.outcomes.all(outcome => outcome.status != :postponed(:unsettled))
    expect report.forbidden.all(set => not campus.is_available(set))

    // Plans cost many questions. With nothing to revise, there's one and then the empty one.
    expect campus.answered.count(call => call == :announcement) == min(report.waves.size, 1) + 1
  })
}

// A slow model of a run, which makes a new plan for every wave.
fn run_with_fresh_plans(machines: [Machine], settings: Settings) {
  var progress = Progress(machines, settings), health = HealthLog()
  loop {
    var forbidden = Forbidden()
    down = progress.check_health(edit health)
    start = Situation { progress, down, time_left: Fleet.time_left() }
    plan = make_plan(machines, start, edit forbidden)
    wave = plan.waves.first() else return
    expect launch(wave, edit progress, edit health) == :ran
  }
}

fn expect_waves_of_model(machines: [Machine], take campus: Campus) {
  var twin = copy campus
  _ = checked_run(machines, edit campus)
  with Fleet = edit twin { run_with_fresh_plans(machines, campus.settings) }
  expect campus.restarted == twin.restarted
}

test "a run starts the same waves as if it planned afresh for each" (seed: u64) {
  has_settings = each(false, true)
  for_each_job(seed, (machines, edit rng) => {
    campus = Campus {
      settings: any_settings_if(has_settings, edit rng),
      services: any_services(edit rng),
      remaining: 5m * rng.below(24),
      broken: any_names(edit rng, 2),
      offline: any_names(edit rng, 2),
      pace: 25 * rng.below(8),
      surprises_in_waves: List.filled_by(rng.below(8), _ => {
        if rng.below(2) == 0 { :calm } else { :only_down(any_names(edit rng, 3)) }
      }),
    }

    expect_waves_of_model(machines, campus)
  })
}

test "a run that's too long for whole plans starts the waves that fresh plans would" (seed: u64) {
  set_time_limit(120s)
  var rng = random.new(seed)
  machines = List.filled_by(45, i => {
    Machine { name: "m{i}", kind: "k{rng.below(2)}", estimate: 5m * (1 + rng.below(4)) }
  })

  campus = Campus {
    services: [service_of(machines[8..], spare: 1)] + any_services(edit rng),
    remaining: 7h + 5m * rng.below(24),
    surprises_in_waves: machines.map(_ => :only_down(names("m{4 + rng.below(4)}"))),
    pace: 75 + 25 * rng.below(3),
  }

  expect_waves_of_model(machines, campus)
}
