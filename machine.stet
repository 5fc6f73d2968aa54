// The machines that a caller wants restarted.

pub data Machine {
  name: Text,
  // The machine's type. Machines of one type are expected to take a restart alike.
  kind: Text,
  // How long it's expected to be down.
  estimate: Duration,
}

// Why a list of machines can't be used. `position` counts from 0.
pub data InvalidMachine { position: Int, flaw: Flaw }
pub type Flaw = no_name | no_kind | no_estimate | listed_twice

// A forgotten type would skip a trial, and a forgotten estimate would fit any window.
pub fn check_machines(machines: [Machine]) fails InvalidMachine {
  claim succeeds == is_valid_list(machines)

  var seen = Set<Text>()
  for position, machine in machines {
    // The machines so far are valid, and `seen` has just their names.
    invariant is_valid_list(machines[..position])
    invariant every name: Text {
      seen.has(name) == any i in 0..position { machines[i].name == name }
    }

    if machine.name.is_empty() { fail InvalidMachine { position, flaw: :no_name } }
    if machine.kind.is_empty() { fail InvalidMachine { position, flaw: :no_kind } }
    if machine.estimate <= 0s { fail InvalidMachine { position, flaw: :no_estimate } }
    if seen.has(machine.name) { fail InvalidMachine { position, flaw: :listed_twice } }
    seen.add(machine.name)
  }
}

pub fn names_of(machines: [Machine]) -> List<Text> {
  claim result.size == machines.size
  claim are_names_of(result, machines)

  machines.map(machine => machine.name)
}

// Lists what would be down while the wave restarts.
pub fn outage_during(wave: [Machine], down: Set<Text>) -> List<Text> {
  claim result.size == down.size + wave.size
  claim every name: Text {
    result.has(name) == (down.has(name) or any machine in wave { machine.name == name })
  }

  down.keys() + names_of(wave)
}

// A wave's machines restart side by side, so it takes as long as its slowest.
pub fn estimate_of(wave: [Machine]) -> Duration {
  var longest = 0s
  for machine in wave { longest = max(longest, machine.estimate) }
  longest
}

pub spec fn are_names_of(names: [Text], machines: [Machine]) -> Bool {
  opaque
  names.size == machines.size and every i, machine in machines { names[i] == machine.name }
}

// The wave has at least one of these machines, and no others.
pub spec fn is_wave_from(wave: [Machine], machines: [Machine]) -> Bool {
  not wave.is_empty() and every machine in wave { machines.has(machine) }
}

pub spec fn is_valid_list(machines: [Machine]) -> Bool {
  has_distinct_names(machines) and every machine in machines {
    machine.name != "" and machine.kind != "" and machine.estimate > 0s
  }
}

pub spec fn has_distinct_names(machines: [Machine]) -> Bool {
  every i, machine in machines {
    every j in 0..i { machines[j].name != machine.name }
  }
}
