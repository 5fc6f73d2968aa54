const web = Machine { name: "web1", kind: "web", estimate: 10m }

expect check_machines([]) succeeds
expect check_machines([web, Machine { ..web, name: "web2" }]) succeeds

test "a machine needs a name, a type and an estimate" {
  expect check_machines([Machine { ..web, name: "" }]) fails InvalidMachine { flaw: :no_name, .. }
  expect check_machines([Machine { ..web, kind: "" }]) fails InvalidMachine { flaw: :no_kind, .. }
  expect check_machines([Machine { ..web, estimate: each(0s, -1s) }]) fails InvalidMachine {
    flaw: :no_estimate,
    ..,
  }
}

test "a name can't be listed twice, even under another type" {
  expect check_machines([web, Machine { ..web, kind: "mail" }]) fails InvalidMachine {
    position: 1,
    flaw: :listed_twice,
  }
}
