// Starts a wave, after the last checks. It doesn't trust the planner, or anything that was learned.

import ./fleet { Fleet, FleetError }
import ./forbidden { shortest_refused }
import ./machine { Machine, names_of }
import ./progress { Progress }

// A wave that's turned away names one machine that stood in its way.
pub type Launch = ran | turned_away(Text)

pub fn launch(wave: [Machine], edit progress: Progress) -> Launch {
  require not wave.is_empty()

  down = progress.counted_as_down(Fleet.down())
  for position, machine in wave {
    if not progress.may_join(machine, wave[..position], down) { return :turned_away(machine.name) }
  }

  if not Fleet.may_be_down(down.keys() + names_of(wave)) {
    return :turned_away(wave[shortest_refused(names_of(wave), down.keys()) - 1].name)
  }

  // The time is read last, since the health check and the judge may be slow.
  time_left = Fleet.time_left()
  if wave.first_where(machine => machine.estimate > time_left) is some(slow) {
    return :turned_away(slow.name)
  }

  // This comes first, so that a wave is on record even if the tool fails in the middle of it.
  progress.begin(wave)
  results = Fleet.restart(wave)
  if results.size != wave.size {
    fail FleetError {
      message: "a wave of {wave.size} got {results.size.with_noun("result", "results")}",
    }
  }

  for position, machine in wave {
    progress.end(machine, match results[position] {
      :back => :finished
      :failed(message) => :failed(message)
    })
  }

  :ran
}
