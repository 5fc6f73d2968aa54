// Whole runs, in which machines fail or relapse.

import ./fleet { Campus, Fleet, Service, Surprise, service, service_of }
import ./machine { Machine, names, names_of, pool, server, servers, show }
import ./outcome { Status }
import ./report { names_with, wave_sizes }
import ./settings { KindPolicy, Limit, Policy, Settings }
import ./waves { preview, run }

with Fleet = Campus {}

fn by_default(growth: Limit = 0, casualty_limit: Limit = 0) -> Settings {
  Settings { default_policy: Policy { growth, casualty_limit } }
}

// Health checks count from 1. A calm run has two for each wave, and the second is the wave's own.
fn down_at_one_check(check: Size, down: Str) -> List<Surprise> {
  List.filled(check - 1, Surprise.calm) + [:only_down(names(down)), :only_down([])]
}

test "a relapse at any one health check is listed, in the job's order, and is still finished" {
  Fleet.surprises = down_at_one_check(each(3..=5), "b1 a1 a1 printer")
  report = run(servers("a1 b1 c1 c2"))
  expect report.relapsed == names("a1 b1")
  expect report.outcomes.all(outcome => outcome.status == :finished)
}

test "a machine hasn't relapsed if it failed, or was only down before its restart" {
  Fleet.broken = names("b1")
  Fleet.surprises = [:crash("a2"), :recovery("a2")]
  expect run(servers("a1 a2 b1")).relapsed.is_empty()
  expect show(Fleet.restarted) == "a1 b1 | a2"
}

test "a relapse is listed wherever the run is then cut short" {
  check = each(3, 4)
  Fleet.surprises = down_at_one_check(check, "a1")
  Fleet.answers_left = each(0..20)
  report = run(servers("a1 b1 b2"))
  was_heard = Fleet.answered.count(call => call == :health_check) >= check
  expect report.relapsed == names(if was_heard { "a1" } else { "" })
}

test "waves grow with the sound machines, in one plan, and the preview agrees" {
  previewed = preview(pool("lab", 240), by_default(growth: 2))
  report = run(pool("lab", 240), by_default(growth: 2))
  expect wave_sizes(report, "lab") == [1, 2, 6, 18, 54, 159]
  expect previewed == report
  expect Fleet.announce.calls.map(call => show(call.args.waves)) == [show(Fleet.restarted), ""]
}

test "growing waves stop at the end of the window" {
  Fleet.remaining = 20m
  report = run(pool("lab", 240), by_default(growth: 2))
  expect names_with(report, :finished).size == 27
  expect names_with(report, :postponed(:no_time)).size == 213
}

test "the judge can keep a wave below what its growth allows" {
  webs = pool("web", 30)
  Fleet.services = [service_of(webs, spare: 5)]
  expect wave_sizes(run(webs, by_default(growth: 2)), "web") == [1, 2, 5, 5, 5, 5, 5, 2]
}

test "the largest growth doesn't overflow" {
  webs = pool("web", 8)
  Fleet.services = [service_of(webs, spare: 3)]
  expect wave_sizes(run(webs, by_default(growth: Int.max_value())), "web") == [1, 3, 3, 1]
}

test "a relapse that only a wave's own health check shows makes that wave smaller" {
  Fleet.surprises = down_at_one_check(6, "web2")
  report = run(pool("web", 10), by_default(growth: 1))
  expect wave_sizes(report, "web") == [1, 1, 1, 2, 4, 1]
  expect names_with(report, :finished).size == 10 and report.relapsed == names("web2")
}

test "a type with no sound machine goes on with one, once its trial has recovered" {
  Fleet.surprises = down_at_one_check(4, "web1")
  expect wave_sizes(run(pool("web", 5), by_default(growth: 3)), "web") == [1, 1, 3]
}

test "a plan is revised for a relapse that left room for one wave, but not for the next" {
  Fleet.services = names("web4 web5 web6").map(name => service("web3 {name}", 1))
  Fleet.surprises = down_at_one_check(6, "web2")
  report = run(pool("web", 6), by_default(growth: 1))
  expect show(Fleet.restarted) == "web1 | web2 | web3 | web4 web5 | web6"

  // A wave that was turned away would have cost another health check.
  expect Fleet.down.calls.size == 2 * report.waves.size + 3
}

test "a type's own policy replaces the default, and one for another type is ignored" {
  var settings = by_default(growth: 1)
  settings.kind_policies = [
    KindPolicy { kind: "db", policy: Policy { growth: 2 } },
    KindPolicy { kind: "lab", policy: Policy {} },
  ]
  report = run(pool("lab", 4) + pool("web", 4), settings)
  expect wave_sizes(report, "lab") == [1, 3, 0] and wave_sizes(report, "web") == [1, 1, 2]
}

test "a bad patch halts its own type, and the other types go on" {
  labs = pool("lab", 240)
  webs = pool("web", 10)
  Fleet.broken = names_of(labs[1..])
  report = run(labs + webs, by_default(growth: 2, casualty_limit: 3))
  expect wave_sizes(report, "lab") == [1, 2, 2, 0] and wave_sizes(report, "web") == [1, 2, 6, 1]
  expect names_with(report, :failed("no boot")) == names("lab2 lab3 lab4 lab5")
  expect names_with(report, :blocked(:type_halted(names("lab2 lab3 lab4 lab5"))))
    == names_of(labs[5..])
  expect names_with(report, :finished) == names("lab1") + names_of(webs)
  expect report.conclusion is :ran_its_course
}

test "a run that's cut short still reports its halts" {
  labs = pool("lab", 240)
  machines = labs + pool("web", 10)
  settings = by_default(growth: 2, casualty_limit: 3)
  Fleet.broken = names_of(labs[1..])

  // A rehearsal finds the call that starts the third wave. The health check after it then fails.
  var rehearsal = Campus { broken: Fleet.broken }
  _ = with Fleet = edit rehearsal { run(machines, settings) }
  calls = rehearsal.answered
  Fleet.answers_left = List.filled_by(calls.size, i => i).filter(i => calls[i] == :restart)[2] + 1

  report = run(machines, settings)
  expect report.waves.size == 3 and report.conclusion is :cut_short(_)
  expect names_with(report, :blocked(:type_halted(names("lab2 lab3 lab4 lab5"))))
    == names_of(labs[5..])
  expect names_with(report, :postponed(:interrupted)) == names("web10")
}

test "a relapse that only a wave's own health check shows can halt that wave" {
  Fleet.surprises = down_at_one_check(6, "web2")
  report = run(pool("web", 10), by_default(growth: 1, casualty_limit: 1))
  expect show(Fleet.restarted) == "web1 | web2"
  expect names_with(report, :finished) == names("web1 web2") and report.relapsed == names("web2")
  expect names_with(report, :blocked(:type_halted(names("web2")))).size == 8
}

test "the casualties of all types together halt the job" {
  Fleet.broken = names("a1 b1")
  report = run(pool("a", 3) + pool("b", 3) + pool("c", 3), Settings { casualty_limit: 2 })
  expect names_with(report, :finished) == names("c1")
  expect names_with(report, :blocked(:trial_failed("a1"))) == names("a2 a3")
  expect names_with(report, :blocked(:trial_failed("b1"))) == names("b2 b3")
  expect names_with(report, :blocked(:job_halted(names("a1 b1")))) == names("c2 c3")
}

test "a machine that the run hasn't restarted is no casualty" {
  Fleet.broken = names("a1")
  Fleet.offline = names("b1")
  report = run(pool("a", 3) + pool("b", 3) + pool("c", 3), Settings { casualty_limit: 2 })
  expect names_with(report, :finished) == names("b2 b3 c1 c2 c3")
  expect names_with(report, :blocked(:already_down)) == names("b1")
}

test "an unconfirmed machine is no casualty" {
  Fleet.restart.answer_next([])
  report = run(pool("a", 2), Settings { ..by_default(casualty_limit: 1), casualty_limit: 1 })
  expect report.outcomes.map(outcome => outcome.status) == [:unconfirmed, :postponed(:interrupted)]
}

test "a casualty counts once, however often it's reported down" {
  Fleet.surprises = down_at_one_check(3, "a1 a1") + down_at_one_check(1, "a1")
  report = run(pool("a", 1) + pool("b", 8), Settings { ..by_default(growth: 1), casualty_limit: 2 })
  expect names_with(report, :finished).size == 9
}

test "a type's own policy doesn't inherit the default's casualty limit" {
  Fleet.broken = names("lab2")
  var settings = by_default(growth: 1, casualty_limit: 1)
  settings.kind_policies = [KindPolicy { kind: "lab", policy: Policy { growth: 3 } }]
  report = run(pool("lab", 8) + pool("web", 4), settings)
  expect wave_sizes(report, "lab") == [1, 3, 4] and wave_sizes(report, "web") == [1, 1, 2]
  expect names_with(report, :finished).size == 11
    and names_with(report, :failed("no boot")) == names("lab2")
}

test "a failed trial comes before a type's halt, that before the job's, and that before the rest" {
  // b1 relapses after a1 has failed, but it's listed first.
  Fleet.broken = names("a1")
  Fleet.offline = names("c1")
  Fleet.surprises_in_waves = [:crash("b1")]
  Fleet.services = [service("c2", 0)]
  machines = servers("b1 b2 a1 a2 c1 c2") + [server("c3", 9h)]
  report = run(machines, Settings { ..by_default(casualty_limit: 1), casualty_limit: 1 })
  expect names_with(report, :blocked(:trial_failed("a1"))) == names("a2")
  expect names_with(report, :blocked(:type_halted(names("b1")))) == names("b2")
  expect names_with(report, :blocked(:job_halted(names("b1 a1")))) == names("c1 c2 c3")
}

test "a patch that only its trial survives kills few machines, however many there are" {
  growth = each(1..=4)
  casualty_limit = each(1..=5)
  labs = pool("lab", each(20, 100))
  doomed = names_of(labs[1..])
  if each(false, true) {
    Fleet.broken = doomed
  } else {
    // Each machine comes back, and has died by the next health check.
    Fleet.surprises_in_waves =
      List.filled_by(labs.size, i => :only_down(doomed.first_items(i * growth)))
  }

  _ = run(labs, by_default(growth, casualty_limit))
  expect casualty_limit <= Fleet.really_down().size < casualty_limit + growth
}
