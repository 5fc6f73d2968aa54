// Short ways for tests to read a report.

import ./machine { server }

pub fn status_of(report: Report, name: Str) -> Status {
  (report.outcomes.first_where(outcome => outcome.name == name)
    else panic("it isn't listed")).status
}

pub fn names_with(report: Report, status: Status) -> List<Text> {
  report.outcomes.filter(outcome => outcome.status == status).map(outcome => outcome.name)
}

pub fn wave_sizes(report: Report, kind: Str) -> List<Int> {
  report.waves.map(wave => Int(wave.count(name => server(name).kind == kind)))
}
