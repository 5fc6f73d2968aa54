import ./fleet { Campus, service }
import ./machine { names, server, servers, show }

with Fleet = Campus {}

test "a wave is judged with the machines that are down, and its results are recorded" {
  Fleet.offline = names("switch")
  Fleet.broken = names("b1")
  var progress = Progress(), health = HealthLog()
  expect launch(servers("a1 b1"), edit progress, edit health) == :ran
  expect Fleet.may_be_down.calls[0].args.outage == names("switch a1 b1")
  expect progress.started.values() == [:finished, :failed("no boot")]
}

test "a wave is turned away if a partner has gone down" {
  Fleet.services = [service("b1 b2", 1)]
  Fleet.offline = names("b2")
  var progress = Progress(), health = HealthLog()
  expect launch(servers("a1 b1 c1"), edit progress, edit health) == :turned_away("b1")
  expect Fleet.restart never called
}

test "the time that the judge takes counts against the window" {
  Fleet.remaining = 20m
  Fleet.judging_takes = each(0s, 1us)
  var progress = Progress(), health = HealthLog()
  expect launch([server("a1"), server("b1", 20m)], edit progress, edit health)
    == if Fleet.judging_takes == 0s { :ran } else { :turned_away("b1") }
}

test "a wave that repeats a machine or skips a trial is turned away" {
  var progress = Progress(), health = HealthLog()
  expect launch(servers("a1 a2"), edit progress, edit health) == :turned_away("a2")
  expect launch(servers("a1"), edit progress, edit health) == :ran
  expect launch(servers("a2 a1"), edit progress, edit health) == :turned_away("a1")
  expect launch(servers("a2 a2"), edit progress, edit health) == :turned_away("a2")
  expect show(Fleet.restarted) == "a1"
}

test "results that don't match the wave confirm nothing" {
  Fleet.restart.answer_next([:back])
  var progress = Progress(), health = HealthLog()
  expect launch(servers("a1 b1"), edit progress, edit health) fails FleetError {
    message: "a wave of 2 got 1 result",
  }

  expect progress.started.values() == [:unconfirmed, :unconfirmed]
}

test "a wave that may be cut goes without what's down, and the judge is asked about the rest" {
  Fleet.offline = names("b1")
  var progress = Progress(), health = HealthLog()
  expect launch(servers("a1 b1 c1"), edit progress, edit health, may_cut: true) == :ran
  expect Fleet.answered == [:health_check, :question, :clock, :restart]
  expect progress.waves == [names("a1 c1")] and not progress.trials.has("b")
  expect launch(servers("b1"), edit progress, edit health, may_cut: true) == :turned_away("b1")
}

test "a wave is only cut before the operator is asked" {
  Fleet.settings.asks_operator = true
  Fleet.offline = names("b1")
  Fleet.surprises_while_asking = [:crash("c1")]
  var progress = Progress([], Fleet.settings), health = HealthLog()
  expect launch(servers("a1 b1 c1"), edit progress, edit health, may_cut: true)
    == :turned_away("c1")
  expect show(Fleet.asked) == "a1 c1" and Fleet.restart never called
}
