import ./machine { names, server, servers }

fn after_trial(restart: RestartResult?) -> Progress {
  var progress = Progress()
  progress.begin(servers("web1"))
  if restart is some(known) { progress.end(servers("web1"), [known]) }
  progress
}

test "a trial shares its wave only with other types" {
  expect Progress().meets_rules_to_join(server("web1"), servers("mail1"), Set())
  expect not Progress().meets_rules_to_join(server("web2"), servers("mail1 web1"), Set())
}

test "after a good trial, the rest of the type may go together, and each only once" {
  progress = after_trial(:back)
  expect progress.meets_rules_to_join(server("web3"), servers("web2"), Set())
  expect not progress.meets_rules_to_join(server(each("web1", "web2")), servers("web2"), Set())
}

test "a trial that hasn't finished holds back its own type alone" {
  progress = after_trial(each(:failed("no boot"), none))
  expect not progress.meets_rules_to_join(server(each("web1", "web2")), [], Set())
  expect progress.meets_rules_to_join(server("mail1"), [], Set())
}

test "a trial that goes down later holds back its type" {
  down = Set.of(names("web1"))
  expect after_trial(:back).obstacle(server("web2"), down) == :trial_down("web1")
}

test "a failure after the trial counts as down, and doesn't hold back the type" {
  var progress = after_trial(:back)
  progress.begin(servers("web2"))
  progress.end(servers("web2"), [:failed("no boot")])
  down = progress.counted_as_down(names("web4"))
  expect down == Set.of(names("web2 web4"))
  expect progress.meets_rules_to_join(server("web3"), [], down)
  expect progress.obstacle(server("web4"), down) == :already_down
}
