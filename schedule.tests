import ./fleet { Campus, Fleet, Service, service_of }
import ./machine { names, names_of, pool, show }
import ./waves { run }

with Fleet = Campus {
  services: [service_of(pool("web", 69), spare: 2, others: names("other1"))],
  surprises_in_waves: [:crash("other1"), :recovery("other1")],
}

// Runs a job of web servers, and returns the plans that were announced.
fn plans_for_pool(size: Size) -> List<List<List<Machine>>> {
  _ = run(pool("web", size))
  Fleet.announce.calls.map(call => call.args.waves)
}

test "a short plan is made afresh for each change in health, until too many waves are discarded" {
  (size, third_plan) = each((23, "web3 web4 | web5 web6"), (24, "web3 web4 | web5"))
  plans = plans_for_pool(size)
  expect plans[0].size == size / 2 + 1 and plans[1].size == size - 1
  expect show(plans[2][..2]) == third_plan
}

test "a long plan keeps its later waves, apart from the machines that have moved up or are down" {
  Fleet.surprises_in_waves = [:crash("other1"), :only_down(names("web6")), :only_down([])]
  plans = plans_for_pool(69)
  expect plans[..4].map(plan => show(plan[..4])) == [
    "web1 | web2 web3 | web4 web5 | web6 web7",
    "web2 | web3 | web4 web5 | web6 web7",
    "web3 | web4 web5 | web7 | web8 web9",
    "web4 web5 | web6 web7 | web8 web9 | web10 web11",
  ]

  // By then only 32 waves of the first plan are left, so it can be discarded.
  expect plans[4..] == [Fleet.restarted[4..], []]
}

test "even a long plan is made afresh after a failed restart" {
  Fleet.broken = names("web2")
  plans = plans_for_pool(69)
  expect plans[2..] == [Fleet.restarted[2..], []]
}
