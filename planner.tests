import ./fleet { Campus, Service, service, service_of }
import ./machine { names, server, servers, show }

with Fleet = Campus {}

fn planned(
  machines: [Machine],
  edit forbidden: Forbidden,
  down: Str = "",
  time_left: Duration = 8h,
) -> Text {
  start = Situation { progress: Progress(), down: Set.of(names(down)), time_left }
  show(make_plan(machines, start, edit forbidden).waves)
}

test "trials go first, and then all that the judge allows" {
  Fleet.services = [service("web1 web2 web3 web4", 2)]
  var forbidden = Forbidden()
  expect planned(servers("web1 web2 web3 web4 lab1 lab2 lab3"), edit forbidden)
    == "web1 lab1 | web2 web3 lab2 lab3 | web4"
  expect forbidden.sets.keys() == [names("web2 web3 web4")]
}

test "a machine that's down uses up a place, and isn't restarted" {
  Fleet.services = [service("web1 web2 web3 web4", 2)]
  var forbidden = Forbidden()
  expect planned(servers("web1 web2 web3 web4"), edit forbidden, down: "web1")
    == "web2 | web3 | web4"
}

test "a machine that can't go doesn't keep its type from having a trial" {
  Fleet.services = [service("db1", 0)]
  var forbidden = Forbidden()
  expect planned([server("db1"), server("db2", 9h), server("db3")], edit forbidden) == "db3"
}

test "slow machines share a wave" {
  Fleet.services = [service("a2 a3", 1), service("b2 b3", 1)]
  machines = servers("a1 b1 a2") + [server("a3", 1h), server("b2", 1h), server("b3")]
  var forbidden = Forbidden()
  expect planned(machines, edit forbidden) == "a1 b1 | a3 b2 | a2 b3"
}

test "quick machines still go when there's no time for slow ones" {
  machines = [server("a1"), server("a2", 11m), server("a3")]
  var forbidden = Forbidden()
  expect planned(machines, edit forbidden, time_left: 20m) == "a1 | a3"
  expect planned(machines, edit forbidden, time_left: 20m - 1us) == "a1"
}

test "what was learned makes a second plan cost one question for each wave" {
  Fleet.services = [service("a1 a2 a3 a4", 1), service("b1 b2 b3 b4", 2)]
  machines = servers("a1 a2 a3 a4 b1 b2 b3 b4")
  var forbidden = Forbidden()
  first = planned(machines, edit forbidden)
  asked = Fleet.may_be_down.calls.size
  expect planned(machines, edit forbidden) == first
  expect Fleet.may_be_down.calls.size == asked + 4
}

test "what was learned is dropped when the judge changes its mind" {
  Fleet.services = [service("a1 b1 c1", 0)]
  var forbidden = Forbidden()
  expect planned(servers("a1 b1 c1"), edit forbidden) == ""
  Fleet.services = []
  expect planned(servers("a1 b1 c1"), edit forbidden) == "a1 b1 c1"
  expect forbidden.sets.is_empty()
}

test "a large pool is packed tightly, without a search through its forbidden sets" {
  machines = List.filled_by(101, i => server("web{i}"))
  Fleet.services = [service_of(machines, spare: 10)]
  var forbidden = Forbidden()
  expect planned(machines, edit forbidden).split('|').count() == 11
  expect Fleet.may_be_down.calls.size < 700
}
