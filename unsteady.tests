// Long runs on generated campuses, whose health keeps changing. These look at what that costs.

import random
import ./fleet { Campus, Fleet, Service, service_of }
import ./machine { Machine, names, names_of, pool }
import ./settings { Settings }
import ./waves { run }

with Fleet = Campus {}

fn Campus.count_questions(self) -> Int { @answered.count(call => call == :question) }

// The most waves in a row that were turned away, before the last of these machines started.
fn Campus.most_retries_before(self, machines: [Machine]) -> Int {
  last =
    @restarted.find_last_where(wave => wave.any(machine => machines.has(machine))) else return 0

  // A plan is announced after each such wave, with no restart since the plan before.
  steps = @answered.filter(call => call is :announcement | :restart)
  plans_by_wave = steps.split_where(call => call == :restart)[..last + 1]
  plans_by_wave.map(plans => plans.size - 1).max() else panic("a wave has run")
}

test "however often health changes, a long run costs no more questions than a few steady ones" (
  seed: u64,
) {
  set_time_limit(120s)
  var rng = random.new(seed)
  spare = 2 + rng.below(2)
  machines = pool("web", spare * (20 + rng.below(10)))
  others = names("other1 other2")[..spare - 1]
  var campus = Campus { services: [service_of(machines, spare, others)] }
  var at_worst = Campus { ..campus, offline: others }
  campus.surprises_in_waves = machines.map(_ => :only_down(others.filter(_ => rng.below(2) == 0)))

  report = with Fleet = edit campus { run(machines) }
  _ = with Fleet = edit at_worst { run(machines) }
  expect report.outcomes.all(outcome => outcome.status == :finished)
  expect campus.count_questions() <= 3 * at_worst.count_questions()
}

test "whatever monitors disagree about, few retries hold up what could go by them all" (seed: u64) {
  var rng = random.new(seed)
  machines = List.filled_by(30, i => Machine { name: "m{i}", kind: "k{i % 2}", estimate: 5m })
  others = names("other1 other2 other3")

  // The trials can always go, so that a machine's own health and the judge settle whether it can.
  unsure = names_of(machines[2..])
  everything = service_of(machines, spare: 4, others: others)
  var campus = Campus {
    settings: Settings { asks_operator: rng.below(2) == 0 },
    services: [everything] + List.filled_by(rng.below(3), _ => {
      Service { members: (unsure + others).filter(_ => rng.below(2) == 0), spare: 3 }
    }),
    monitors: List.filled_by(2 + rng.below(4), _ => {
      List.filled_by(rng.below(4), i => if rng.below(3) == 0 {
        unsure[rng.below(unsure.size)]
      } else {
        others[i]
      })
    }),
  }

  steady = machines.filter(machine => campus.monitors.all(down => {
    not down.has(machine.name) and campus.is_available(down + [machine.name])
  }))

  settings = campus.settings
  _ = with Fleet = edit campus { run(machines, settings) }
  expect steady.all(machine => campus.came_back.has(machine.name))
  expect campus.most_retries_before(steady) <= 2
}

test "labs that go down one after another hold up no server, whatever their types" (seed: u64) {
  var rng = random.new(seed)
  webs = pool("web", 20)
  kind_count = [1, 3, 60][rng.below(3)]
  labs =
    List.filled_by(60, i => Machine { name: "lab{i}", kind: "k{i % kind_count}", estimate: 5m })
  var machines = labs + webs
  if rng.below(2) == 0 { rng.shuffle(edit machines) }
  if rng.below(3) == 0 {
    machines = [webs[0]] + machines.filter(machine => machine != webs[0])
    for edit machine in machines { machine.kind = "web" }
  }

  var rota = names_of(labs)
  if rng.below(2) == 0 { rng.shuffle(edit rota) }
  settings = Settings { asks_operator: rng.below(2) == 0 }
  var campus = Campus {
    settings,
    services: [service_of(webs, spare: 5)],
    remaining: 2h,
    monitors: rota.chunks(1 + rng.below(3)).map(down => copy down),
    checking_takes: 5s,
    judging_takes: 100ms,
    confirming_takes: 1m,
  }

  report = with Fleet = edit campus { run(machines, settings) }
  expect webs.all(machine => campus.came_back.has(machine.name))
  expect campus.most_retries_before(webs) <= if settings.asks_operator { 12 } else { 2 }

  // With no yes to wait for, a lab is only left out if it or its trial is down at the very end.
  if not settings.asks_operator {
    expect report.outcomes.all(
      outcome => outcome.status is :finished | :blocked(:already_down | :trial_down(_))
    )
  }
}
