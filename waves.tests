import ./fleet { Campus, FleetError, RestartResult, Service, service, service_of }
import ./machine { names, server, servers, show }
import ./outcome { Status }
import ./report { status_of }

with Fleet = Campus {}

test "everything is restarted, trials first" {
  Fleet.services = [service("auth1 auth2 auth3", 1)]
  report = run(servers("auth1 auth2 auth3 lab1 lab2 lab3"))
  expect show(Fleet.restarted) == "auth1 lab1 | auth2 lab2 lab3 | auth3"
  expect report.waves == [names("auth1 lab1"), names("auth2 lab2 lab3"), names("auth3")]
  expect report.outcomes.all(outcome => outcome.status == :finished)
  expect report.forbidden == [names("auth2 auth3")] and report.conclusion is :ran_its_course
}

test "an empty list is fine, and a bad one is refused before anything happens" {
  expect run(servers("a1 a1")) fails InvalidMachine { position: 1, flaw: :listed_twice }
  expect preview(servers("a1 a1")) fails InvalidMachine { position: 1, flaw: :listed_twice }
  expect Fleet.down never called
  expect run([]).outcomes.is_empty()
}

test "a failed trial holds back its own type" {
  Fleet.broken = names("mail1")
  report = run(servers("mail1 mail2 web1 web2"))
  expect show(Fleet.restarted) == "mail1 web1 | web2"
  expect status_of(report, "mail1") == :failed("no boot")
  expect status_of(report, "mail2") == :blocked(:trial_failed("mail1"))
}

test "a trial that comes back and then crashes holds back its type" {
  Fleet.surprises = [:calm, :calm, :crash("mail1")]
  report = run(servers("mail1 mail2"))
  expect status_of(report, "mail1") == :finished
  expect status_of(report, "mail2") == :blocked(:trial_down("mail1"))
}

test "the remaining waves are revised after a failure" {
  Fleet.services = [service("w1 w2 w3 w4 w5", 2)]
  Fleet.broken = names("w2")
  _ = run(servers("w1 w2 w3 w4 w5"))
  expect Fleet.announce.calls.map(call => show(call.args.waves))
    == ["w1 | w2 w3 | w4 w5", "w4 | w5", ""]
  expect show(Fleet.restarted) == "w1 | w2 w3 | w4 | w5"
}

test "a failed machine blocks its partner, even while the health check shows it as up" {
  Fleet.services = [service("db1 db2 db3", 1)]
  Fleet.broken = names("db2")
  Fleet.health_lags = true
  report = run(servers("db1 db2 db3"))
  expect show(Fleet.restarted) == "db1 | db2"
  expect status_of(report, "db3") == :blocked(:refused(names("db2 db3")))
}

test "a crash between the plan and the wave blocks the partner" {
  Fleet.services = [service("db1 db2", 1)]
  Fleet.surprises = [:calm, :crash("db2")]
  report = run(servers("db1 db2 web1"))
  expect show(Fleet.restarted) == "web1"
  expect status_of(report, "db1") == :blocked(:refused(names("db1 db2")))
  expect status_of(report, "db2") == :blocked(:already_down)
}

test "a machine is restarted once its partner recovers" {
  Fleet.services = [service("db1 db2", 1)]
  Fleet.offline = names("db2")
  Fleet.surprises = [:calm, :calm, :recovery("db2")]
  _ = run(servers("db1 web1 web2"))
  expect show(Fleet.restarted) == "web1 | db1 web2"
}

test "a slow wave postpones the next, and a quick one makes room for it" {
  (pace, window, status) = each((101, 20m, Status.postponed(:no_time)), (50, 15m, Status.finished))
  Fleet.pace = pace
  Fleet.remaining = window
  expect status_of(run(servers("a1 a2")), "a2") == status
}

test "when a slow judge uses up a slow machine's time, a quick one still goes" {
  Fleet.remaining = 31m
  Fleet.judging_takes = 1m
  report = run([server("tape1", 30m), server("web1")])
  expect Fleet.announce.calls.map(call => show(call.args.waves)) == ["tape1 web1", "web1", ""]
  expect show(Fleet.restarted) == "web1"
  expect status_of(report, "tape1") == :postponed(:no_time)
}

test "slow checks don't use up the window on one machine after another that only just fits" {
  // Each of these estimates runs out of time between a plan and its first wave.
  machines = List.filled_by(51, i => server("lab{i}", 10m + 1m * i))
  Fleet.remaining = 1h
  Fleet.checking_takes = 1m
  report = run(machines)
  expect machines.all(
    machine => machine.estimate > 35m or status_of(report, machine.name) == :finished
  )
}

test "machines that only just fit still go together when no other could go in their place" {
  // Two waves are turned away for time, and the last two machines then have no time to spare.
  Fleet.remaining = 1h
  Fleet.checking_takes = 1m
  _ = run([server("a3", 59m), server("a2", 57m), server("a1", 54m), server("b1", 54m)])
  expect show(Fleet.restarted) == "a1 b1"
}

test "neither a slow machine nor an outage elsewhere costs a pool its turns" {
  // The window has room for the pool's nine waves and about two plans.
  pool = List.filled_by(40, i => server("web{i}", 1m))
  Fleet.services = [service_of(pool, spare: 5)]
  Fleet.remaining = 20m
  Fleet.judging_takes = 1s
  if each(false, true) {
    Fleet.surprises_in_waves = List.filled_by(9, i => :only_down(names("printer{i}")))
  }

  report = run(if each(false, true) { pool + [server("tape1", 9h)] } else { pool })
  expect pool.all(machine => status_of(report, machine.name) == :finished)
}

test "in a closed window, a machine that could never go is blocked and not postponed" {
  Fleet.services = [service("core1", 0)]
  Fleet.remaining = -1h
  report = run(servers("core1 web1"))
  expect status_of(report, "core1") == :blocked(:refused(names("core1")))
  expect status_of(report, "web1") == :postponed(:no_time)
}

test "a health check that flaps sets one machine aside, and the rest go on" {
  Fleet.services = [service("db1 db2", 1)]
  for _ in 0..50 { Fleet.surprises.append([:recovery("db2"), :crash("db2")]) }
  report = run(servers("db1 web1 web2"))
  expect show(Fleet.restarted) == "web1 | web2"
  expect status_of(report, "db1") == :postponed(:unsettled)
}

test "a machine that's turned away once keeps its place" {
  Fleet.surprises = [:calm, :crash("db1"), :recovery("db1")]
  _ = run(servers("db1 web1 web2"))
  expect show(Fleet.restarted) == "db1 web1 | web2"
}

test "a machine that was set aside gets its turn again as soon as another wave has run" {
  for _ in 0..2 { Fleet.surprises.append([:recovery("db1"), :crash("db1")]) }
  Fleet.surprises.push(:recovery("db1"))
  _ = run(servers("db1 web1 web2"))
  expect show(Fleet.restarted) == "web1 | db1 web2"
}

test "a machine that was only ever refused beside another gets a last try by itself" {
  Fleet.services = [service("app1 db1 switch", 2)]
  for _ in 0..2 {
    Fleet.surprises.append([:recovery("switch"), :crash("switch")])
  }

  Fleet.remaining = 64m
  Fleet.checking_takes = 1m
  report = run([server("app1", 1h), server("db1")])
  expect status_of(report, "app1") == :postponed(:no_time)
  expect status_of(report, "db1") == :finished
}

test "a machine that can't have its last try doesn't use up another's" {
  Fleet.surprises =
    ["", "a1", "", "a1", "", "b1", "", "b1", "a1"].map(down => :only_down(names(down)))
  report = run(servers("a1 b1"))
  expect status_of(report, "a1") == :blocked(:already_down)
  expect status_of(report, "b1") == :finished
}

test "a judge that relents as the run is about to end still gets its machines restarted" {
  // It refuses so many questions and then allows everything, as it might when a backup ends.
  refusals = each(0..8)
  for _ in 0..refusals { Fleet.may_be_down.answer_next(false) }
  report = run(servers("a1 a2"))
  has_relented = Fleet.may_be_down.calls.size > refusals
  expect report.outcomes.all(outcome => (outcome.status == :finished) == has_relented)
}

test "what was learned is dropped when the judge relents at the end" {
  for _ in 0..2 { Fleet.may_be_down.answer_next(false) }
  report = run(servers("a1"))
  expect status_of(report, "a1") == :finished and report.forbidden.is_empty()
}

test "a run that's cut short in a wave still reports its failed trials and what it learned" {
  Fleet.services = [service("a2 a3", 1)]
  Fleet.restart.answer_next([:back, :failed("no boot")])
  Fleet.restart.answer_next(List.filled(each(0, 2), RestartResult.back))
  report = run(servers("a1 a2 a3 b1 b2"))
  expect report.outcomes.map(outcome => outcome.status) == [
    :finished,
    :unconfirmed,
    :postponed(:interrupted),
    :failed("no boot"),
    :blocked(:trial_failed("b1")),
  ]
  expect report.waves == [names("a1 b1"), names("a2")]
  expect report.forbidden == [names("a2 a3")] and report.conclusion is :cut_short(_)
}

test "a preview restarts nothing, and gives the report of a run that goes as estimated" {
  Fleet.services = [service("a1 a2 a3", 1), service("core1", 0)]
  Fleet.remaining = 25m
  machines = servers("a1 a2 a3 core1") + [server("b1", 15m)]
  previewed = preview(machines)
  expect Fleet.restarted.is_empty()
  expect run(machines) == previewed
  expect show(Fleet.restarted) == "a1 b1 | a2"
}

test "a preview that's cut short says so" {
  Fleet.answers_left = 2
  report = preview(servers("a1"))
  expect report.conclusion == :cut_short(FleetError { message: "link lost" })
  expect status_of(report, "a1") == :postponed(:interrupted)
}
