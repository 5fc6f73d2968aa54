import ./fleet { Campus, Fleet, service }
import ./machine { names, server, servers, show }
import ./report { status_of }
import ./waves { run }

with Fleet = Campus {}

test "slow checks don't use up the window on one machine after another that only just fits" {
  // Each of these estimates runs out of time between a plan and its first wave.
  machines = List.filled_by(51, i => server("lab{i}", 10m + 1m * i))
  Fleet.remaining = 1h
  Fleet.checking_takes = 1m
  report = run(machines)
  expect machines.all(
    machine => machine.estimate > 35m or status_of(report, machine.name) == :finished
  )
}

test "machines that only just fit still go together when no other could go in their place" {
  // Two waves are turned away for time, and the last two machines then have no time to spare.
  Fleet.remaining = 1h
  Fleet.checking_takes = 1m
  _ = run([server("a3", 59m), server("a2", 57m), server("a1", 54m), server("b1", 54m)])
  expect show(Fleet.restarted) == "a1 b1"
}

test "a health check that flaps sets one machine aside, and the rest go on" {
  Fleet.services = [service("db1 db2", 1)]
  for _ in 0..50 { Fleet.surprises.append([:recovery("db2"), :crash("db2")]) }
  report = run(servers("db1 web1 web2"))
  expect show(Fleet.restarted) == "web1 | web2"
  expect status_of(report, "db1") == :postponed(:unsettled)
}

test "a machine that's turned away once keeps its place" {
  Fleet.surprises = [:calm, :crash("db1"), :recovery("db1")]
  _ = run(servers("db1 web1 web2"))
  expect show(Fleet.restarted) == "db1 web1 | web2"
}

test "a machine that was set aside gets its turn again as soon as another wave has run" {
  for _ in 0..2 { Fleet.surprises.append([:recovery("db1"), :crash("db1")]) }
  Fleet.surprises.push(:recovery("db1"))
  _ = run(servers("db1 web1 web2"))
  expect show(Fleet.restarted) == "web1 | db1 web2"
}

test "a machine that was only ever refused beside another gets a last try by itself" {
  Fleet.services = [service("app1 db1 switch", 2)]
  for _ in 0..2 {
    Fleet.surprises.append([:recovery("switch"), :crash("switch")])
  }

  Fleet.remaining = 64m
  Fleet.checking_takes = 1m
  report = run([server("app1", 1h), server("db1")])
  expect status_of(report, "app1") == :postponed(:no_time)
  expect status_of(report, "db1") == :finished
}

test "a machine that can't have its last try doesn't use up another's" {
  Fleet.surprises =
    ["", "a1", "", "a1", "", "b1", "", "b1", "a1"].map(down => :only_down(names(down)))
  report = run(servers("a1 b1"))
  expect status_of(report, "a1") == :blocked(:already_down)
  expect status_of(report, "b1") == :finished
}
