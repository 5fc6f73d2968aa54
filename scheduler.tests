import ./fleet { Campus, service, service_of }
import ./machine { names, server, servers, show }
import ./report { status_of }
import ./waves { run }

with Fleet = Campus {}

test "the remaining waves are revised after a failure" {
  Fleet.services = [service("w1 w2 w3 w4 w5", 2)]
  Fleet.broken = names("w2")
  _ = run(servers("w1 w2 w3 w4 w5"))
  expect Fleet.announce.calls.map(call => show(call.args.waves))
    == ["w1 | w2 w3 | w4 w5", "w4 | w5", ""]
  expect show(Fleet.restarted) == "w1 | w2 w3 | w4 | w5"
}

test "neither a slow machine nor an outage elsewhere costs a pool its turns" {
  // The window has room for the pool's nine waves and about two plans.
  pool = List.filled_by(40, i => server("web{i}", 1m))
  Fleet.services = [service_of(pool, spare: 5)]
  Fleet.remaining = 20m
  Fleet.judging_takes = 1s
  if each(false, true) {
    Fleet.surprises_in_waves = List.filled_by(9, i => :only_down(names("printer{i}")))
  }

  report = run(if each(false, true) { pool + [server("tape1", 9h)] } else { pool })
  expect pool.all(machine => status_of(report, machine.name) == :finished)
}

test "a judge that relents as the run is about to end still gets its machines restarted" {
  // It refuses so many questions and then allows everything, as it might when a backup ends.
  refusals = each(0..8)
  for _ in 0..refusals { Fleet.may_be_down.answer_next(false) }
  report = run(servers("a1 a2"))
  has_relented = Fleet.may_be_down.calls.size > refusals
  expect report.outcomes.all(outcome => (outcome.status == :finished) == has_relented)
}

test "what was learned is dropped when the judge relents at the end" {
  for _ in 0..2 { Fleet.may_be_down.answer_next(false) }
  report = run(servers("a1"))
  expect status_of(report, "a1") == :finished and report.forbidden.is_empty()
}
