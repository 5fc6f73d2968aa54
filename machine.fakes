// Short ways for tests to make machines and show them. Tests import these from ./machine.

// Shows waves as "a b | c".
pub fn show(waves: [List<Machine>]) -> Text {
  waves.map(wave => wave.map(machine => machine.name).join(" ")).join(" | ")
}

pub fn names(words: Str) -> List<Text> { words.words().map(word => copy word) }

// A machine's type is its name without the number.
pub fn server(name: Str, estimate: Duration = 10m) -> Machine {
  Machine { name, kind: name.trim_chars(digits), estimate }
}

const digits = ascii_set("0123456789")

pub fn servers(words: Str) -> List<Machine> { words.words().map(name => server(name)) }

pub fn pool(kind: Str, size: Size) -> List<Machine> {
  List.filled_by(size, i => server("{kind}{i + 1}", 5m))
}
