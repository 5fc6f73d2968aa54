// Chooses the wave that a run tries next. It follows a plan until events overtake it or a wave is
// turned away, and then makes another. It only proposes waves, and launch.stet has the last word.

import ./fleet { Fleet, tool_never_failed }
import ./forbidden { Forbidden }
import ./health { HealthLog }
import ./machine { Machine, is_wave_from }
import ./planner { Plan, Situation, make_plan, observe, plan_alone }
import ./progress { Progress }
import ./report { Report, final_report }
import ./retries { Retries }
import ./schedule { Schedule }

pub type Scheduler {
  pub retries: Retries = Retries(),
  pub health: HealthLog = HealthLog(),
  schedule: Schedule = Schedule(),
}

// A run goes on with a wave or a plan, or else stops, since no machine can go.
pub type Step<Work: Owned> = go_on(Work) | stop(Report)

pub fn Scheduler.new() -> Scheduler { Scheduler {} }

// If this makes a new plan, or finds that the run is over, it announces that.
pub fn Scheduler.next_wave(
  edit self,
  machines: [Machine],
  edit progress: Progress,
  edit forbidden: Forbidden,
) -> Step<List<Machine>> {
  proved require @draws_from(machines)
  claim @draws_from(machines) and @retries.has_same_tries(old @retries)
  claim progress.has_only_heard_since(old progress)
  claim succeeds == tool_never_failed()
  claim never uses Fleet except [Fleet.down, Fleet.may_be_down, Fleet.time_left, Fleet.announce]
  claim if succeeds and result is :go_on(wave) {
    is_wave_from(wave, machines) and @retries.has_tries_for(wave)
  }

  claim if succeeds and result is :stop(report) {
    last observe returned ending
      and ending.is_latest()
      and identical(ending.progress, progress)
      and @may_stop_with(report, machines, ending)
  }

  if @schedule.is_followed() and not @retries.is_retrying() {
    next = @schedule.advance(machines, observe(edit progress, edit @health), edit forbidden)
    if next is some(wave) { return :go_on(wave) }
  }

  now = observe(edit progress, edit @health)
  @retries.hear_time_left(now.time_left)
  match take @next_plan(machines, now, edit forbidden) {
    :go_on(plan) => {
      Fleet.announce(@schedule.revise(plan, now))
      :go_on(plan.waves[0])
    }
    :stop(report) => {
      Fleet.announce([])
      :stop(report)
    }
  }
}

fn Scheduler.next_plan(
  self,
  machines: [Machine],
  now: Situation,
  edit forbidden: Forbidden,
) -> Step<Plan> {
  claim succeeds == (Fleet.may_be_down never failed)
  claim if succeeds and result is :stop(report) { @may_stop_with(report, machines, now) }
  claim if succeeds and result is :go_on(plan) {
    not plan.waves.is_empty()
      and plan.is_drawn_from(machines)
      and every wave in plan.waves { @retries.has_tries_for(wave) }
  }

  eligible = machines.filter(machine => not @retries.is_set_aside(machine.name))
  if @retries.delay_to_allow_for(machines, now.time_left) is some(delay) {
    later = Situation { ..now, time_left: now.time_left - delay }
    delayed_plan = @plan(eligible, later, edit forbidden)
    if not delayed_plan.waves.is_empty() { return :go_on(delayed_plan) }
  }

  plan = @plan(eligible, now, edit forbidden)
  if not plan.waves.is_empty() { return :go_on(plan) }

  // The report may find nothing in a machine's way, since it was set aside or the judge has just
  // relented. It then gets a try by itself, where it can't be refused on account of others.
  report = final_report(machines, now, edit forbidden)
  for position, machine in machines {
    is_free = report.outcomes[position].status is :postponed(:unsettled)
    if is_free and @retries.has_try_left(machine.name) {
      return :go_on(plan_alone(machine, now, edit forbidden))
    }
  }

  :stop(report)
}

fn Scheduler.plan(self, machines: [Machine], start: Situation, edit forbidden: Forbidden) -> Plan {
  claim succeeds == (Fleet.may_be_down never failed)
  claim if succeeds { result.is_drawn_from(machines) }

  match @retries.caution {
    some(caution) => caution.plan(machines, start, @health, edit forbidden)
    none => make_plan(machines, start, edit forbidden, @schedule.horizon(start.progress))
  }
}

// The waves that it has in store are made of these machines.
pub spec fn Scheduler.draws_from(self, machines: [Machine]) -> Bool {
  every wave in @schedule.waves { is_wave_from(wave, machines) }
}

// The report is true, and only gives up on the machines that are out of tries.
pub spec fn Scheduler.may_stop_with(
  self,
  report: Report,
  machines: [Machine],
  ending: Situation,
) -> Bool {
  report.is_final(machines, ending) and every i, machine in machines {
    report.outcomes[i].status != :postponed(:unsettled) or @retries.is_out_of_tries(machine.name)
  }
}
