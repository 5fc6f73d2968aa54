// Whole runs, in which machines fail or relapse.

import ./campus { Campus, Surprise, names, servers, show }
import ./fleet { Fleet }
import ./waves { run }

with Fleet = Campus {}

// Health checks count from 1. A calm run has two for each wave, and the second is the wave's own.
fn down_at_one_check(check: Size, down: Str) -> List<Surprise> {
  List.filled(check - 1, Surprise.calm) + [:only_down(names(down)), :only_down([])]
}

test "a relapse at any one health check is listed, in the job's order, and is still finished" {
  Fleet.surprises = down_at_one_check(each(3..=5), "b1 a1 a1 printer")
  report = run(servers("a1 b1 c1 c2"))
  expect report.relapsed == names("a1 b1")
  expect report.outcomes.all(outcome => outcome.status == :finished)
}

test "a machine hasn't relapsed if it failed, or was only down before its restart" {
  Fleet.broken = names("b1")
  Fleet.surprises = [:crash("a2"), :recovery("a2")]
  expect run(servers("a1 a2 b1")).relapsed.is_empty()
  expect show(Fleet.restarted) == "a1 b1 | a2"
}

test "a relapse is listed wherever the run is then cut short" {
  check = each(3, 4)
  Fleet.surprises = down_at_one_check(check, "a1")
  Fleet.answers_left = each(0..20)
  report = run(servers("a1 b1 b2"))
  was_heard = Fleet.answered.count(call => call == :health_check) >= check
  expect report.relapsed == names(if was_heard { "a1" } else { "" })
}
