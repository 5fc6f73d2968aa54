// A fake of the caller's tool, for the other tests.

import ./fleet { Fleet, FleetError }
import ./machine { Machine }

// A service stays available with up to `spare` of its members down.
pub data Service { members: List<Text>, spare: Int }

pub data Campus { services: List<Service> = [] }

pub fn Campus.is_available(self, outage: [Text]) -> Bool {
  @services.all(service => service.members.count(name => outage.has(name)) <= service.spare)
}

pub Campus is Fleet {
  fn may_be_down(self, outage: [Text]) -> Bool fails FleetError { @is_available(outage) }
}

pub fn names(words: Str) -> List<Text> { words.words().map(word => copy word) }

pub fn service(members: Str, spare: Int) -> Service { Service { members: names(members), spare } }

// A machine's type is its name without the number.
pub fn server(name: Str, estimate: Duration = 10m) -> Machine {
  Machine { name, kind: name.trim_chars(digits), estimate }
}

const digits = ascii_set("0123456789")

pub fn servers(words: Str) -> List<Machine> { words.words().map(name => server(name)) }
