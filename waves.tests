import ./fleet { Campus, FleetError, RestartResult, Service, service, service_of }
import ./machine { names, server, servers, show }
import ./outcome { Status }
import ./report { status_of }

with Fleet = Campus {}

test "everything is restarted, trials first" {
  Fleet.services = [service("auth1 auth2 auth3", 1)]
  report = run(servers("auth1 auth2 auth3 lab1 lab2 lab3"))
  expect show(Fleet.restarted) == "auth1 lab1 | auth2 lab2 lab3 | auth3"
  expect report.waves == [names("auth1 lab1"), names("auth2 lab2 lab3"), names("auth3")]
  expect report.outcomes.all(outcome => outcome.status == :finished)
  expect report.forbidden == [names("auth2 auth3")] and report.conclusion is :ran_its_course
}

test "an empty list is fine, and a bad one is refused before anything happens" {
  expect run(servers("a1 a1")) fails InvalidMachine { position: 1, flaw: :listed_twice }
  expect preview(servers("a1 a1")) fails InvalidMachine { position: 1, flaw: :listed_twice }
  expect Fleet.down never called
  expect run([]).outcomes.is_empty()
}

test "a failed trial holds back its own type" {
  Fleet.broken = names("mail1")
  report = run(servers("mail1 mail2 web1 web2"))
  expect show(Fleet.restarted) == "mail1 web1 | web2"
  expect status_of(report, "mail1") == :failed("no boot")
  expect status_of(report, "mail2") == :blocked(:trial_failed("mail1"))
}

test "a trial that comes back and then crashes holds back its type" {
  Fleet.surprises = [:calm, :calm, :crash("mail1")]
  report = run(servers("mail1 mail2"))
  expect status_of(report, "mail1") == :finished
  expect status_of(report, "mail2") == :blocked(:trial_down("mail1"))
}

test "a failed machine blocks its partner, even while the health check shows it as up" {
  Fleet.services = [service("db1 db2 db3", 1)]
  Fleet.broken = names("db2")
  Fleet.health_lags = true
  report = run(servers("db1 db2 db3"))
  expect show(Fleet.restarted) == "db1 | db2"
  expect status_of(report, "db3") == :blocked(:refused(names("db2 db3")))
}

test "a crash between the plan and the wave blocks the partner" {
  Fleet.services = [service("db1 db2", 1)]
  Fleet.surprises = [:calm, :crash("db2")]
  report = run(servers("db1 db2 web1"))
  expect show(Fleet.restarted) == "web1"
  expect status_of(report, "db1") == :blocked(:refused(names("db1 db2")))
  expect status_of(report, "db2") == :blocked(:already_down)
}

test "a machine is restarted once its partner recovers" {
  Fleet.services = [service("db1 db2", 1)]
  Fleet.offline = names("db2")
  Fleet.surprises = [:calm, :calm, :recovery("db2")]
  _ = run(servers("db1 web1 web2"))
  expect show(Fleet.restarted) == "web1 | db1 web2"
}

test "a slow wave postpones the next, and a quick one makes room for it" {
  (pace, window, status) = each((101, 20m, Status.postponed(:no_time)), (50, 15m, Status.finished))
  Fleet.pace = pace
  Fleet.remaining = window
  expect status_of(run(servers("a1 a2")), "a2") == status
}

test "when a slow judge uses up a slow machine's time, a quick one still goes" {
  Fleet.remaining = 31m
  Fleet.judging_takes = 1m
  report = run([server("tape1", 30m), server("web1")])
  expect Fleet.announce.calls.map(call => show(call.args.waves)) == ["tape1 web1", "web1", ""]
  expect show(Fleet.restarted) == "web1"
  expect status_of(report, "tape1") == :postponed(:no_time)
}

test "in a closed window, a machine that could never go is blocked and not postponed" {
  Fleet.services = [service("core1", 0)]
  Fleet.remaining = -1h
  report = run(servers("core1 web1"))
  expect status_of(report, "core1") == :blocked(:refused(names("core1")))
  expect status_of(report, "web1") == :postponed(:no_time)
}

test "a run that's cut short in a wave still reports its failed trials and what it learned" {
  Fleet.services = [service("a2 a3", 1)]
  Fleet.restart.answer_next([:back, :failed("no boot")])
  Fleet.restart.answer_next(List.filled(each(0, 2), RestartResult.back))
  report = run(servers("a1 a2 a3 b1 b2"))
  expect report.outcomes.map(outcome => outcome.status) == [
    :finished,
    :unconfirmed,
    :postponed(:interrupted),
    :failed("no boot"),
    :blocked(:trial_failed("b1")),
  ]
  expect report.waves == [names("a1 b1"), names("a2")]
  expect report.forbidden == [names("a2 a3")] and report.conclusion is :cut_short(_)
}

test "a preview restarts nothing, and gives the report of a run that goes as estimated" {
  Fleet.services = [service("a1 a2 a3", 1), service("core1", 0)]
  Fleet.remaining = 25m
  machines = servers("a1 a2 a3 core1") + [server("b1", 15m)]
  previewed = preview(machines)
  expect Fleet.restarted.is_empty()
  expect run(machines) == previewed
  expect show(Fleet.restarted) == "a1 b1 | a2"
}

test "a preview that's cut short says so" {
  Fleet.answers_left = 2
  report = preview(servers("a1"))
  expect report.conclusion == :cut_short(FleetError { message: "link lost" })
  expect status_of(report, "a1") == :postponed(:interrupted)
}
