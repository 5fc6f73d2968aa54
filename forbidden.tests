import ./fleet { Campus, Service, service }
import ./machine { names }

with Fleet = Campus {}

test "a refusal is narrowed down to the machines that caused it, and remembered once" {
  Fleet.services = [service("b e", 1)]
  var forbidden = Forbidden()
  expect forbidden.learn(names("a b c d e f")) == names("b e")
  expect forbidden.learn(names("e x b")) == names("b e")
  expect forbidden.sets.keys() == [names("b e")]
}

test "an outage bars the machines that would complete a learned set" {
  Fleet.services = [service("a b c", 2), service("z", 0)]
  var forbidden = Forbidden()
  _ = forbidden.learn(names("a b c"))
  _ = forbidden.learn(names("z"))

  var outage = Outage(Set.of(names("c")), forbidden)
  expect outage.barred == Set.of(names("z"))
  outage.add("a", forbidden)
  expect outage.barred == Set.of(names("b z"))
}

test "a set of four is learned, and a set of five isn't" {
  spare = each(3, 4)
  Fleet.services = [service("a b c d e", spare)]
  var forbidden = Forbidden()
  expect (forbidden.learn(names("a b c d e")) is not none) == (spare == 3)
  expect forbidden.sets.size == if spare == 3 { 1 } else { 0 }
}

test "a pair among a thousand machines takes few questions" {
  Fleet.services = [service("m3 m600", 1)]
  var forbidden = Forbidden()
  expect forbidden.learn(List.filled_by(1000, i => "m{i}")) == names("m3 m600")
  expect Fleet.may_be_down.calls.size <= 40
}

type Member = Int where 0 <= it < 10
type Spare = Int where 0 <= it < max_set_size

test "a learned set is refused, and has no machine to spare" (rules: List<(Set<Member>, Spare)>) {
  Fleet.services =
    rules.map(((members, spare)) => Service { members: members.map(i => "m{i}"), spare })
  outage = List.filled_by(10, i => "m{i}")
  if Fleet.is_available(outage) { return }

  set = narrow_down(outage) else panic("every service here has small sets")
  expect not Fleet.is_available(set)
  for member in set {
    expect Fleet.is_available(set.filter(name => name != member))
  }
}
