// Keeps the plan that a run is following, and decides when and how far to revise it. A whole plan
// asks about each waiting machine for each wave, so a long run can't afford one for every change.

import ./fleet { Fleet }
import ./forbidden { Forbidden }
import ./machine { Machine, estimate_of }
import ./planner { Horizon, Plan, Situation, pack_next_wave }
import ./progress { Progress }

// This lets a plan of eight waves be made afresh after every one of them.
const max_discarded_waves = 32

pub type Schedule {
  // The latest whole plan.
  pub readonly waves: List<List<Machine>> = [],
  // What it supposes: the restarts that have failed, what's down, and the time left at its end.
  failures: Size = 0,
  down: Set<Text> = Set(),
  spare_time: Duration = 0s,
  // Which of its waves was last tried, unless a plan of one wave has taken its place.
  position: Size? = none,
  // How many more planned waves the run may throw away.
  allowance: Size = max_discarded_waves,
}
  claim if @position is some(position) { position < @waves.size }

pub fn Schedule.new() -> Schedule { Schedule {} }

pub fn Schedule.is_followed(self) -> Bool { @position is not none }

// Once a wave has run, this moves on to the next. It returns none if it's time for a new plan.
pub fn Schedule.advance(
  edit self,
  machines: [Machine],
  now: Situation,
  edit forbidden: Forbidden,
) -> List<Machine>? {
  claim succeeds == (Fleet.may_be_down never failed)
  claim if succeeds and result is some(wave) { @waves.has(wave) }

  position = try @position
  if position + 1 == @waves.size or @is_overtaken(position, machines, now, edit forbidden) {
    return none
  }

  @position = position + 1
  @waves[position + 1]
}

// How far ahead the next plan should look.
pub fn Schedule.horizon(self, progress: Progress) -> Horizon {
  if count_failures(progress) > @failures or @count_unfinished(progress) <= @allowance {
    :whole_run
  } else {
    :next_wave
  }
}

// Takes in a new plan, whose first wave is about to be tried, and returns the waves to announce. If
// it's only of that wave, the others are what's left of the latest whole plan.
pub fn Schedule.revise(edit self, plan: Plan, now: Situation) -> List<List<Machine>> {
  require not plan.waves.is_empty()

  if plan.horizon is :whole_run {
    @allowance = max(@allowance - @count_unfinished(now.progress), 0)
    @failures = count_failures(now.progress)
    @down = now.down
    @spare_time = plan.ending.time_left
    @waves = plan.waves
    @position = 0
    return plan.waves
  }

  @position = none
  afterward = plan.ending.progress
  later_waves = @waves.map(wave => wave.filter(machine => {
    not afterward.started.has(machine.name) and afterward.obstacle(machine, now.down) is none
  }))

  plan.waves + later_waves.filter(wave => not wave.is_empty())
}

// Whether events have overtaken the waves after the one at `position`. A plan costs many questions,
// so unless a restart failed, it stands for as long as its next wave would be the same.
fn Schedule.is_overtaken(
  self,
  position: Size,
  machines: [Machine],
  now: Situation,
  edit forbidden: Forbidden,
) -> Bool {
  require position + 1 < @waves.size
  claim succeeds == (Fleet.may_be_down never failed)

  if @waves[position].any(machine => now.progress.started.get(machine.name) != :finished) {
    return true
  }

  remaining = @waves[position + 1..]
  next_wave = remaining[0]

  // A relapse can rule the wave out, even if that machine is up again by now.
  if not now.progress.containment.has_room_for_all(next_wave) { return true }

  var expected_time_left = @spare_time
  for wave in remaining { expected_time_left += estimate_of(wave) }
  same_machines_fit = machines.all(machine => {
    now.progress.started.has(machine.name)
      or (machine.estimate <= expected_time_left) == (machine.estimate <= now.time_left)
  })

  if same_machines_fit and now.down == @down { return false }
  pack_next_wave(machines, now, edit forbidden) != next_wave
}

fn Schedule.count_unfinished(self, progress: Progress) -> Size {
  @waves.count(wave => wave.any(machine => not progress.started.has(machine.name)))
}

fn count_failures(progress: Progress) -> Size {
  progress.started.count((_, status) => status is :failed(_))
}
