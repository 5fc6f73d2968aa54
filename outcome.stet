// What became of each machine.

import ./fleet { was_answered, went_unanswered }

pub data Outcome { name: Text, status: Status }

pub type Status =
  | finished
  // Its restart failed, with this message.
  | failed(Text)
  // Its restart began, and the tool hasn't said how that ended.
  | unconfirmed
  | postponed(Delay)
  | blocked(Obstacle)

// Why a machine was left for another window.
pub type Delay =
  | no_time
  // The tool's answers about it kept changing.
  | unsettled
  // The run was cut short before its turn.
  | interrupted
  // The operator said no to a wave, which ended the run.
  | declined

// What keeps a machine from being restarted, however much time there is.
pub type Obstacle =
  | already_down
  // These two name the trial of the machine's type.
  | trial_failed(Text)
  | trial_down(Text)
  // These two name all the casualties of the type or the job, in the caller's order.
  | type_halted(List<Text>)
  | job_halted(List<Text>)
  // The judge won't have these machines down together.
  | refused(List<Text>)

pub spec fn Status.is_untouched(self) -> Bool { self is :postponed(_) | :blocked(_) }

// A machine is only called finished or failed on the tool's word, and unconfirmed for lack of it.
pub spec fn is_attested(name: Text, status: Status) -> Bool {
  match status {
    :finished => was_answered(name, :back)
    :failed(message) => was_answered(name, :failed(message))
    :unconfirmed => went_unanswered(name)
    :postponed(_) | :blocked(_) => true
  }
}
