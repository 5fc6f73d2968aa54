// What the library asks of the caller's tool.

import ./machine { Machine }

// The tool couldn't answer, or wants the run to stop.
pub data FleetError { message: Text }

pub type RestartResult = back | failed(Text)

pub port Fleet {
  // The machines that are down right now, whether or not they're listed for a restart.
  down() -> List<Text> fails FleetError

  // Whether every service stays available with all of these machines down at once.
  may_be_down(outage: [Text]) -> Bool fails FleetError

  // How much of the window is left, which is negative once it has closed.
  time_left() -> Duration fails FleetError

  // Restarts the machines side by side, waits for them, and gives a result for each, in order.
  restart(wave: [Machine]) -> List<RestartResult> fails FleetError

  // Hears each new plan for the remaining waves. An empty one means that the run is ending.
  announce(waves: [List<Machine>]) fails FleetError
}
