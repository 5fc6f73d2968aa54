import ./fleet { Campus, Service, Surprise, service, service_of }
import ./machine { names, names_of, pool, show }
import ./waves { run }

with Fleet = Campus {}

fn pool_with_others(size: Size, spare: Int) -> Service {
  service_of(pool("web", size), spare, others: names("other1 other2 other3"))
}

test "a wary wave is safe by each health check, though not by all of them added together" {
  Fleet.services = [pool_with_others(4, spare: 3)]
  Fleet.monitors = [names("other1"), names("other2 other3")]
  _ = run(pool("web", 4))
  expect Fleet.announce.calls[..3].map(call => show(call.args.waves))
    == ["web1 | web2 web3 | web4", "web2 web3 | web4", "web2 | web3 | web4"]
  expect show(Fleet.restarted) == "web1 | web2 | web3 | web4"
}

test "machines that one monitor rules out don't take the places of those that can always go" {
  Fleet.services = [pool_with_others(7, spare: 2)]
  for name in names("web2 web3 web4 web5") { Fleet.services.push(service("switch {name}", 1)) }
  Fleet.monitors = [[], names("switch")]
  _ = run(pool("web", 7))
  expect show(Fleet.announce.calls[2].args.waves[..1]) == "web6 web7"
  expect show(Fleet.restarted) == "web1 | web6 web7"
}

test "a run stays wary for 50 times as long as its retries took" {
  // A retry takes two checks, so one wave makes up for it, or four if a check takes 12 seconds.
  (checking_takes, retries) = each((0s, 16), (3s, 16), (12s, 4))
  Fleet.checking_takes = checking_takes
  Fleet.services = [pool_with_others(10, spare: 2)]
  Fleet.monitors = [[], names("other1")]
  expect run(pool("web", 10)).waves.size == 10
  expect Fleet.announce.calls.size == 10 + retries
}

test "a wary run's waves are full again once six health checks have agreed" {
  Fleet.checking_takes = 5m
  Fleet.services = [pool_with_others(8, spare: 2)]
  Fleet.surprises = ["", "", "", "other1", "", "other1", ""].map(down => :only_down(names(down)))
  _ = run(pool("web", 8))
  expect show(Fleet.restarted) == "web1 | web2 | web3 | web4 | web5 web6 | web7 web8"
}

// As the operator decides on each wave in turn, one of these becomes the only machine that's down.
fn blips(words: Str) -> List<Surprise> { names(words).map(name => :only_down([name])) }

test "a type that has cost a wary run two yeses waits until the others are done" {
  Fleet.settings.asks_operator = true
  Fleet.confirming_takes = 1m
  Fleet.services = [pool_with_others(3, spare: 1)]
  Fleet.surprises_while_asking = blips("printer lab2 lab3 lab4 lab5 printer")
  _ = run(pool("lab", 6) + pool("web", 3), Fleet.settings)
  expect show(Fleet.asked[3..5]) == "lab4 lab5 lab6 web2 | lab5 lab6 web2"
  expect show(Fleet.restarted) == "lab1 web1 | web2 | web3 | lab6 | lab2 lab3 lab4 lab5"
  expect Fleet.asked[5..] == Fleet.restarted[1..]
}

test "once three wary waves are turned away, the next is the half without the machine in the way" {
  Fleet.settings.asks_operator = true
  Fleet.surprises_while_asking = blips("printer a2 a3 a4 a5 a6 a13 printer")
  report = run(pool("a", 13), Fleet.settings)
  expect show(Fleet.asked[5..8]) == "a6 a7 a8 a9 a10 a11 a12 a13 | a10 a11 a12 a13 | a10 a11"
  expect report.waves.map(wave => wave.size) == [1, 2, 10]
}
