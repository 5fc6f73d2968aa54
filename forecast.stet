// Decides how far ahead to plan. A whole plan asks about each waiting machine for each wave, so a
// long run can't afford one for every change in health.

import ./machine { Machine }
import ./planner { Horizon, Plan, Situation }
import ./progress { Progress }

// This lets a plan of eight waves be made afresh after every one of them.
const max_discarded_waves = 32

pub type Forecast {
  // The latest whole plan, and how many restarts had failed when it was made.
  waves: List<List<Machine>> = [],
  failures: Size = 0,
  // How many more planned waves the run may throw away.
  allowance: Size = max_discarded_waves,
}

pub fn Forecast.new() -> Forecast { Forecast {} }

pub fn Forecast.horizon(self, progress: Progress) -> Horizon {
  if count_failures(progress) > @failures or @count_unfinished(progress) <= @allowance {
    :whole_run
  } else {
    :next_wave
  }
}

// Takes in a new plan, and returns the waves to announce. If it's only of the next wave, the others
// are what's left of the latest whole plan.
pub fn Forecast.revise(edit self, plan: Plan, now: Situation) -> List<List<Machine>> {
  if plan.horizon is :whole_run {
    @allowance = max(@allowance - @count_unfinished(now.progress), 0)
    @failures = count_failures(now.progress)
    @waves = plan.waves
    return plan.waves
  }

  afterward = plan.ending.progress
  later_waves = @waves.map(wave => wave.filter(machine => {
    not afterward.started.has(machine.name) and afterward.obstacle(machine, now.down) is none
  }))

  plan.waves + later_waves.filter(wave => not wave.is_empty())
}

fn Forecast.count_unfinished(self, progress: Progress) -> Size {
  @waves.count(wave => wave.any(machine => not progress.started.has(machine.name)))
}

fn count_failures(progress: Progress) -> Size {
  progress.started.count((_, status) => status is :failed(_))
}
