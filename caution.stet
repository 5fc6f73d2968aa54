// Plans for health that keeps changing. A wave that's packed by just the latest health check can be
// turned away by the next, time after time, so a wary run plans one that's likely to pass.

import ./fleet { Fleet }
import ./forbidden { Forbidden }
import ./machine { Machine, estimate_of }
import ./planner { Horizon, Plan, Situation, make_plan, plan_steady_wave }

// One wave that's turned away is most likely a crash, for which a new plan is the best answer.
const setbacks_until_wary = 2

// Wary waves can be smaller, which costs time too. So a run only stays wary until it has spent this
// many times as long on waves as it did on the retries.
const restart_to_retry_ratio = 10

pub type Caution {
  // How many more waves may be turned away before the run is wary.
  patience: Size = setbacks_until_wary,
  // The time spent on retries that waves haven't yet made up for.
  debt: Duration = 0s,
}

pub fn Caution.new() -> Caution { Caution {} }

pub fn Caution.is_wary(self) -> Bool { @patience == 0 }

pub fn Caution.hear_setback(edit self) {
  if not @is_wary() { @patience -= 1 }
}

// `delay` is the time that was spent on retries before this wave ran.
pub fn Caution.hear_restart(edit self, wave: [Machine], delay: Duration) {
  @debt += delay - estimate_of(wave) / restart_to_retry_ratio
  if @debt <= 0s { self = Caution() }
}

pub fn Caution.plan(
  self,
  machines: [Machine],
  now: Situation,
  edit forbidden: Forbidden,
  horizon: Horizon,
) -> Plan {
  claim succeeds == (Fleet.may_be_down never failed)
  claim if succeeds { result.is_drawn_from(machines) }

  if not @is_wary() { return make_plan(machines, now, edit forbidden, horizon) }

  plan_steady_wave(machines, now) else make_plan(machines, now, edit forbidden, :next_wave)
}
