// Plans for health that keeps changing. A wave that's packed by just the latest health check can be
// turned away by the next, time after time, so a wary run plans one that's likely to pass.

import ./fleet { Fleet }
import ./forbidden { Forbidden }
import ./machine { Machine, estimate_of, names_of }
import ./planner { Horizon, Plan, Situation, make_plan, plan_steady_wave }
import ./progress { Progress }

// One wave that's turned away is most likely a crash, for which a new plan is the best answer.
const setbacks_until_wary = 2

// Wary waves can be smaller, which costs time too. So a run only stays wary until it has spent this
// many times as long on waves as it did on the retries.
const restart_to_retry_ratio = 50

// A miss is a wave that's turned away although the run was wary. One may be bad luck, but more
// suggest that another machine goes down each time, which recent health checks can't foresee.
const misses_until_suspect = 2

// A wary wave's machines all come from the first of these groups that has any that can go.
type Trust = shortlisted | unsuspected | suspect | doubly_suspect

pub type Caution {
  // How many more waves may be turned away before the run is wary.
  patience: Size = setbacks_until_wary,
  // The time spent on retries that waves haven't yet made up for.
  debt: Duration = 0s,
  // For each miss, the type of the machine that stood in its way.
  misses: List<Text> = [],
  // The part of the latest miss that's worth another try.
  shortlist: Set<Text> = Set(),
}

pub fn Caution.new() -> Caution { Caution {} }

pub fn Caution.is_wary(self) -> Bool { @patience == 0 }

pub fn Caution.hear_setback(edit self, wave: [Machine], blamed: Text) {
  proved require any machine in wave { machine.name == blamed }

  if not @is_wary() {
    @patience -= 1
    return
  }

  position = wave.find_where(machine => machine.name == blamed) else panic("it's in the wave")
  @misses.push(wave[position].kind)

  // Types may not tell the unsteady machines from the rest, but halving gets clear of them anyway.
  if @misses.size > misses_until_suspect {
    middle = wave.size / 2
    @shortlist = Set.of(names_of(if position < middle { wave[middle..] } else { wave[..middle] }))
  }
}

// `delay` is the time that was spent on retries before this wave ran.
pub fn Caution.hear_restart(edit self, wave: [Machine], delay: Duration) {
  @shortlist = Set()
  @debt += delay - estimate_of(wave) / restart_to_retry_ratio
  if @debt <= 0s { self = Caution() }
}

pub fn Caution.plan(
  self,
  machines: [Machine],
  now: Situation,
  edit forbidden: Forbidden,
  horizon: Horizon,
) -> Plan {
  claim succeeds == (Fleet.may_be_down never failed)
  claim if succeeds { result.is_drawn_from(machines) }

  if not @is_wary() { return make_plan(machines, now, edit forbidden, horizon) }

  for trust in Trust.all {
    group = machines.filter(machine => @trust_in(machine, now.progress) == trust)
    if plan_steady_wave(group, now) is some(plan) { return plan }
  }

  make_plan(machines, now, edit forbidden, :next_wave)
}

fn Caution.trust_in(self, machine: Machine, progress: Progress) -> Trust {
  if @shortlist.has(machine.name) { return :shortlisted }
  if @misses.size < misses_until_suspect { return :unsuspected }

  is_kind_blamed = @misses.count(kind => kind == machine.kind) >= misses_until_suspect
  match (is_kind_blamed, progress.ever_reported.has(machine.name)) {
    (false, false) => :unsuspected
    (true, false) | (false, true) => :suspect
    (true, true) => :doubly_suspect
  }
}
