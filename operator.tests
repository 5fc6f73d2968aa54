// Whole runs, in which the operator has the last word on each wave.

import ./fleet { Campus, Fleet, FleetError, Surprise, service }
import ./machine { names, names_of, pool, server, servers, show }
import ./outcome { Status }
import ./report { names_with }
import ./settings { KindPolicy, Policy, Settings }
import ./waves { preview, run }

const asking = Settings { asks_operator: true }
const growing = Settings { asks_operator: true, default_policy: Policy { growth: 2 } }

with Fleet = Campus { settings: asking }

test "the operator is asked once about each wave, and never by a preview" {
  previewed = preview(pool("web", 10), growing)
  expect Fleet.confirm never called

  report = run(pool("web", 10), growing)
  expect show(Fleet.asked) == "web1 | web2 web3 | web4 web5 web6 web7 web8 web9 | web10"
  expect Fleet.restarted == Fleet.asked
  expect names_with(report, :finished).size == 10 and report == previewed
}

test "a no ends the run, and isn't an error" {
  (yeses, waves, finished) = each((2, "web1 | web2 web3", 3), (0, "", 0))
  Fleet.operator_says = List.filled(yeses, true) + [false]
  machines = pool("web", 10)
  report = run(machines, growing)
  expect show(Fleet.restarted) == waves and report.waves.size == yeses
  expect names_with(report, :finished) == names_of(machines[..finished])
  expect names_with(report, :postponed(:declined)) == names_of(machines[finished..])
  expect report.conclusion is :ran_its_course
  expect Fleet.answered.last_items(2) == [:confirmation, :announcement]
  expect Fleet.announce.calls.map(call => call.args.waves.size) == [4, 0]
}

test "an error in place of an answer cuts the run short, and leaves that wave untouched" {
  Fleet.fails_from = (:confirmation, 2)
  report = run(pool("web", 10), growing)
  expect Fleet.confirm failed _ and Fleet.asked.size == 2
  expect report.conclusion == :cut_short(FleetError { message: "link lost" })
  expect report.waves == [names("web1")] and names_with(report, :finished) == names("web1")
  expect names_with(report, :postponed(:interrupted)).size == 9
}

test "a no stands, even if the tool fails as it hears that the run is ending" {
  Fleet.operator_says = [false]
  Fleet.fails_from = (:announcement, 2)
  report = run(servers("a1"), asking)
  expect Fleet.announce failed _ and report.conclusion is :cut_short(_)
  expect names_with(report, :postponed(:declined)) == names("a1")
}

test "a failed trial comes before a no" {
  Fleet.broken = names("a1")
  Fleet.operator_says = [true, false]
  report = run(pool("a", 3) + pool("b", 3), asking)
  expect show(Fleet.asked) == "a1 b1 | b2 b3"
  expect names_with(report, :finished) == names("b1")
  expect names_with(report, :blocked(:trial_failed("a1"))) == names("a2 a3")
  expect names_with(report, :postponed(:declined)) == names("b2 b3")
}

test "a halt comes before a no, and the other reasons come after it" {
  Fleet.settings.kind_policies = [KindPolicy { kind: "a", policy: Policy { casualty_limit: 1 } }]
  Fleet.services = [service("core1", 0)]
  Fleet.surprises_in_waves = [:only_down(names("a1 b1 c3"))]
  Fleet.operator_says = [true, false]
  report = run(servers("a1 a2 b1 b2 c1 c2 c3 core1") + [server("tape1", 9h)], Fleet.settings)
  expect show(Fleet.asked) == "a1 b1 c1 | c2"
  expect names_with(report, :blocked(:type_halted(names("a1")))) == names("a2")
  expect names_with(report, :postponed(:declined)) == names("b2 c2 c3 core1 tape1")
  expect report.relapsed == names("a1 b1")
}

test "the operator isn't asked about a wave that the judge now refuses" {
  Fleet.surprises_in_waves = [:new_rules([service("web3", 0)])]
  report = run(pool("web", 3), asking)
  expect show(Fleet.asked) == "web1 | web2"
  expect names_with(report, :finished) == names("web1 web2")
  expect names_with(report, :blocked(:refused(names("web3")))) == names("web3")
}

test "the operator isn't asked if there's no time" {
  Fleet.remaining = 4m
  expect names_with(run(pool("web", 3), asking), :postponed(:no_time)).size == 3
  expect Fleet.confirm never called
}

test "a yes doesn't start a wave that stopped being safe while the operator decided" {
  Fleet.services = [service("db1 db2", 1)]
  Fleet.surprises_while_asking = [
    each(Surprise.crash("db1"), :crash("db2"), :new_rules([service("db1", 0)])),
  ]
  _ = run(servers("db1 web1"), asking)
  expect show(Fleet.asked) == "db1 web1 | web1"
  expect show(Fleet.restarted) == "web1"
}

test "a relapse while the operator decides can shrink the wave, or halt the job" {
  (casualty_limit, waves) = each((0, "a1 | a2 | a3 | a4"), (1, "a1 | a2"))
  Fleet.settings = Settings { ..asking, default_policy: Policy { growth: 1 }, casualty_limit }
  Fleet.surprises_while_asking = [:calm, :calm, :crash("a2")]
  expect run(pool("a", 4), Fleet.settings).relapsed == names("a2")
  expect show(Fleet.asked[..3]) == "a1 | a2 | a3 a4"
  expect show(Fleet.restarted) == waves
}

test "the time that the operator takes counts against the window" {
  Fleet.remaining = 31m
  Fleet.confirming_takes = each(1m, 1m + 1us)
  _ = run([server("tape1", 30m), server("web1")], asking)
  expect show(Fleet.restarted) == if Fleet.confirming_takes == 1m { "tape1 web1" } else { "web1" }
}

test "a slow operator isn't asked about one machine after another that only just fits" {
  machines = List.filled_by(51, i => server("lab{i}", 1h - 1m * i))
  Fleet.remaining = 1h
  Fleet.confirming_takes = 1m
  _ = run(machines, asking)
  expect show(Fleet.asked) == "lab0 | lab1 | lab3"
  expect show(Fleet.restarted) == "lab3"
}

test "a wave that's turned away after a yes needs another yes" {
  Fleet.surprises = [:calm, :calm, :crash("a1"), :recovery("a1")]
  Fleet.operator_says = [true, false]
  expect names_with(run(servers("a1"), asking), :postponed(:declined)) == names("a1")
  expect show(Fleet.asked) == "a1 | a1"
}
