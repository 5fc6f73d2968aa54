// What the library asks of the caller's tool.

// The tool couldn't answer, or wants the run to stop.
pub data FleetError { message: Text }

pub port Fleet {
  // Whether every service stays available with all of these machines down at once.
  may_be_down(outage: [Text]) -> Bool fails FleetError
}
