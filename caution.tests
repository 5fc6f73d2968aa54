import ./campus { Campus, Service, names, pool, servers, service, show }
import ./machine { names_of }
import ./settings { Settings }
import ./waves { run }

with Fleet = Campus {}

fn pool_with_others(size: Size, spare: Int) -> Service {
  Service { members: names_of(pool("web", size)) + names("other1 other2 other3"), spare }
}

test "a wary wave is safe by each health check, though not by all of them added together" {
  Fleet.services = [pool_with_others(4, spare: 3)]
  Fleet.monitors = [names("other1"), names("other2 other3")]
  _ = run(pool("web", 4))
  expect Fleet.announce.calls[..3].map(call => show(call.args.waves))
    == ["web1 | web2 web3 | web4", "web2 web3 | web4", "web2 | web3 | web4"]
  expect show(Fleet.restarted) == "web1 | web2 | web3 | web4"
}

test "machines that one monitor rules out don't take the places of those that can always go" {
  Fleet.services = [pool_with_others(7, spare: 2)]
  for name in names("web2 web3 web4 web5") { Fleet.services.push(service("switch {name}", 1)) }
  Fleet.monitors = [[], names("switch")]
  _ = run(pool("web", 7))
  expect show(Fleet.announce.calls[2].args.waves[..1]) == "web6 web7"
  expect show(Fleet.restarted) == "web1 | web6 web7"
}

test "a run stays wary for ten times as long as its retries took" {
  // A retry takes two checks, so one wave makes up for it, or four if a check takes a minute.
  (checking_takes, retries) = each((0s, 16), (15s, 16), (1m, 4))
  Fleet.checking_takes = checking_takes
  Fleet.services = [pool_with_others(10, spare: 2)]
  Fleet.monitors = [[], names("other1")]
  expect run(pool("web", 10)).waves.size == 10
  expect Fleet.announce.calls.size == 10 + retries
}

test "a wary run's waves are full again once six health checks have agreed" {
  Fleet.checking_takes = 5m
  Fleet.services = [pool_with_others(8, spare: 2)]
  Fleet.surprises = ["", "", "", "other1", "", "other1", ""].map(down => :only_down(names(down)))
  _ = run(pool("web", 8))
  expect show(Fleet.restarted) == "web1 | web2 | web3 | web4 | web5 web6 | web7 web8"
}
