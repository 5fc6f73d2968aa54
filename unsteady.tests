// Long runs on generated campuses, whose health keeps changing. These look at what that costs.

import random
import ./campus { Campus, Service, names, pool }
import ./fleet { Fleet }
import ./machine { names_of }
import ./waves { run }

with Fleet = Campus {}

fn Campus.count_questions(self) -> Int { @answered.count(call => call == :question) }

test "however often health changes, a long run costs no more questions than a few steady ones" (
  seed: u64,
) {
  var rng = random.new(seed)
  spare = 2 + rng.below(2)
  machines = pool("web", spare * (20 + rng.below(10)))
  others = names("other1 other2")[..spare - 1]
  var campus = Campus { services: [Service { members: names_of(machines) + others, spare }] }
  var at_worst = Campus { ..campus, offline: others }
  campus.surprises_in_waves = machines.map(_ => :only_down(others.filter(_ => rng.below(2) == 0)))

  report = with Fleet = edit campus { run(machines) }
  _ = with Fleet = edit at_worst { run(machines) }
  expect report.outcomes.all(outcome => outcome.status == :finished)
  expect campus.count_questions() <= 3 * at_worst.count_questions()
}
