// What became of each machine.

pub type Status =
  | finished
  // Its restart failed, with this message.
  | failed(Text)
  // Its restart began, and the tool hasn't said how that ended.
  | unconfirmed

// What keeps a machine from being restarted, however much time there is.
pub type Obstacle =
  | already_down
  // These two name the trial of the machine's type.
  | trial_failed(Text)
  | trial_down(Text)
