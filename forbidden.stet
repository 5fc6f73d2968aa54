// Learns which small sets of machines may not be down together.
//
// This supposes that an outage stays forbidden when more machines join it. If the judge doesn't
// work that way, waves may be smaller than they could be, but each still needs its own approval.

import ./fleet { Fleet }

// A pool that can spare 10 of its 100 machines has about 10^14 forbidden sets. Each would take many
// questions to find and would hardly ever come up again, so only small sets are learned.
const max_set_size = 4

pub type Forbidden {
  // Each set's names are sorted.
  pub readonly sets: Set<List<Text>> = Set(),
  // For each machine, the sets that it's in.
  by_member: Map<Text, List<List<Text>>> = Map(),
  // The machines that are a forbidden set by themselves.
  essential: Set<Text> = Set(),
}

// An outage that's being put together, and the machines that are known not to fit in it.
pub type Outage { pub readonly members: Set<Text> = Set(), pub readonly barred: Set<Text> }

pub fn Forbidden.new() -> Forbidden { Forbidden {} }

// Asks the judge about parts of an outage that it refused, and remembers the set that's to blame.
// Returns none if that set is too large to be worth learning.
pub fn Forbidden.learn(edit self, refused: [Text]) -> List<Text>? {
  require not refused.is_empty()

  set = try narrow_down(refused)
  if @sets.add(set) {
    for name in set { @by_member.get_or_insert(name, []).push(set) }
    if set is [name] { @essential.add(name) }
  }

  set
}

pub fn Outage.new(down: Set<Text>, forbidden: Forbidden) -> Outage {
  claim every name: Text { result.members.has(name) == down.has(name) }

  var outage = Outage { barred: forbidden.essential }
  for name in down { outage.add(name, forbidden) }
  outage
}

// Adds a machine, and bars each one that would now complete a forbidden set.
pub fn Outage.add(edit self, name: Str, forbidden: Forbidden) {
  @members.add(name)
  sets = forbidden.by_member.get(name) else return
  for set in sets {
    still_up = set.filter(member => not @members.has(member))
    if still_up is [last] { @barred.add(last) }
  }
}

// Lists the outage's machines, followed by one more.
pub fn Outage.plus(self, name: Str) -> List<Text> {
  claim not result.is_empty()
  claim every member: Text {
    result.has(member) == (member == name or @members.has(member))
  }

  var names = @members.keys()
  names.push(name)
  names
}

// Returns the size of the shortest start of `suspects` that's refused together with `culprits`.
// It's at least 1, and all of them together are taken to be refused.
pub fn shortest_refused(suspects: [Text], culprits: [Text]) -> Size {
  require not suspects.is_empty()
  claim succeeds == (Fleet.may_be_down never failed)
  claim if succeeds { 1 <= result <= suspects.size }

  // The machines of a service tend to be listed together, so this starts near the end, and takes
  // longer strides until it's a binary search.
  var allowed = 0, refused = suspects.size
  while refused - allowed > 1 {
    stride = min(suspects.size - refused + 1, (refused - allowed) / 2)
    size = refused - stride
    if Fleet.may_be_down(suspects[..size] + culprits) { allowed = size } else { refused = size }
  }

  refused
}

// Finds a refused part of the outage that needs every one of its machines to be refused.
fn narrow_down(refused: [Text]) -> List<Text>? {
  require not refused.is_empty()
  claim succeeds == (Fleet.may_be_down never failed)

  var suspects = refused, culprits = List<Text>()
  while culprits.size < max_set_size {
    position = shortest_refused(suspects, culprits) - 1
    culprits.push(suspects[position])
    suspects = suspects[..position]
    if suspects.is_empty() or not Fleet.may_be_down(culprits) { return culprits.sorted() }
  }

  none
}
