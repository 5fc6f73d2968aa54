// A fake of the caller's tool, which audits each wave. Tests import it from ./fleet.

import ./machine { Machine, names }
import ./settings { Policy, Settings }

// A service stays available with up to `spare` of its members down.
pub data Service { members: List<Text>, spare: Int }

pub fn service(members: Str, spare: Int) -> Service { Service { members: names(members), spare } }

// The service of a whole pool. `others` names any members that aren't in the job.
pub fn service_of(pool: [Machine], spare: Int, others: [Text] = []) -> Service {
  Service { members: pool.map(machine => machine.name) + others, spare }
}

// Something that happens just before a health check, during a wave, or as the operator decides.
pub type Surprise =
  | calm
  | crash(Text)
  | recovery(Text)
  | only_down(List<Text>)
  | new_rules(List<Service>)

pub type Call = health_check | question | clock | confirmation | restart | announcement

// How things stood at a health check.
pub data Conditions { down: List<Text>, services: List<Service> }

pub data Campus {
  // Each wave is audited against these.
  settings: Settings = Settings {},
  services: List<Service> = [],
  offline: List<Text> = [],
  remaining: Duration = 8h,
  // The machines that won't come back from a restart.
  broken: List<Text> = [],
  // Whether the health check goes on showing those as up.
  health_lags: Bool = false,
  // If there are any, these take turns to say what's offline, one for each health check.
  monitors: List<List<Text>> = [],
  // Each health check uses up one of these.
  surprises: List<Surprise> = [],
  // And each wave uses up one of these, as it ends.
  surprises_in_waves: List<Surprise> = [],
  // And each question to the operator uses up one of each of these. Later answers are all yes.
  surprises_while_asking: List<Surprise> = [],
  operator_says: List<Bool> = [],
  checking_takes: Duration = 0s,
  judging_takes: Duration = 0s,
  announcing_takes: Duration = 0s,
  confirming_takes: Duration = 0s,
  // How long a restart takes, as a percentage of its estimate.
  pace: Int = 100,
  // The tool fails once it has answered this many calls.
  answers_left: Int? = none,
  // Or it fails from this call on, where `(:restart, 2)` is the second restart.
  fails_from: (Call, Int)? = none,
  restarted: List<List<Machine>> = [],
  asked: List<List<Machine>> = [],
  has_declined: Bool = false,
  // The machines that a restart's result said were back, and those of them since reported down.
  came_back: List<Text> = [],
  relapsed: Set<Text> = Set(),
  // And those that it said had failed.
  failed: List<Text> = [],
  answered: List<Call> = [],
  since_last_wave: List<Conditions> = [],
  // The time that was left as the last wave ended, and at each announcement since.
  idle_times: List<Duration> = [],
  last_plan: List<List<Machine>> = [],
  last_question: List<Text> = [],
  last_time_left: Duration = 0s,
}

pub fn Campus.is_available(self, outage: [Text]) -> Bool {
  @services.all(service => service.members.count(name => outage.has(name)) <= service.spare)
}

// A machine that failed its restart is down, whatever the health check shows.
pub fn Campus.really_down(self) -> List<Text> {
  restarted = @restarted.flat_map(wave => wave.map(machine => machine.name))
  Set.of(@offline + restarted.filter(name => @broken.has(name))).keys()
}

pub fn Campus.is_casualty(self, name: Text) -> Bool { @failed.has(name) or @relapsed.has(name) }

fn Campus.policy(self, kind: Text) -> Policy {
  for own in @settings.kind_policies {
    if own.kind == kind { return own.policy }
  }

  @settings.default_policy
}

pub fn Campus.is_type_halted(self, kind: Text) -> Bool {
  limit = @policy(kind).casualty_limit
  restarted = @restarted.flat_map(wave => wave)
  limit != 0
    and restarted.count(machine => machine.kind == kind and @is_casualty(machine.name)) >= limit
}

pub fn Campus.is_job_halted(self) -> Bool {
  @settings.casualty_limit != 0 and @failed.size + @relapsed.size >= @settings.casualty_limit
}

fn Campus.count_answer(edit self, call: Call) {
  if @fails_from is some((failing, number)) and failing == call {
    if @answered.count(earlier => earlier == call) + 1 == number { @answers_left = 0 }
  }

  if @answers_left == 0 { fail FleetError { message: "link lost" } }
  @answers_left = @answers_left.map(left => left - 1)
  @answered.push(call)
}

fn Campus.undergo(edit self, surprise: Surprise) {
  match surprise {
    :calm => {}
    :crash(name) => @offline.push(name)
    :recovery(name) => @offline.retain(other => other != name)
    :only_down(offline) => @offline = offline
    :new_rules(services) => @services = services
  }
}

// Panics if the wave breaks a rule of NOTES.md. This calls none of the library's code.
fn Campus.audit(self, wave: [Machine]) {
  if @has_declined { panic("went on after a no") }
  if @answered.last_items(3) is not [:health_check, :question, :clock] { panic("stale checks") }

  outage = @really_down() + wave.map(machine => machine.name)
  if not @is_available(outage) { panic("a service is out") }
  if @last_question.sorted() != outage.sorted() { panic("another outage was approved") }

  earlier = @restarted.flat_map(each_wave => each_wave)
  for machine in wave {
    if (earlier + wave).count(other => other.name == machine.name) > 1 { panic("restarted twice") }
    if @offline.has(machine.name) { panic("restarted while down") }
    if machine.estimate > @remaining { panic("started too late") }
    if earlier.first_where(other => other.kind == machine.kind) is some(trial) {
      if @broken.has(trial.name) or @offline.has(trial.name) { panic("its trial failed") }
    } else if wave.count(other => other.kind == machine.kind) > 1 {
      panic("a type had no single trial")
    }

    if @is_type_halted(machine.kind) or @is_job_halted() { panic("started after a halt") }
    growth = @policy(machine.kind).growth
    sound = earlier.count(other => other.kind == machine.kind and not @is_casualty(other.name))
    size = wave.count(other => other.kind == machine.kind)
    if growth != 0 and size > 1 and size > growth * sound { panic("grew too fast") }
  }
}

pub Campus is Fleet {
  fn down(edit self) -> List<Text> fails FleetError {
    @count_answer(:health_check)
    @remaining -= @checking_takes
    if not @monitors.is_empty() {
      @offline = @monitors.remove(0)
      @monitors.push(@offline)
    }

    if not @surprises.is_empty() { @undergo(@surprises.remove(0)) }
    @since_last_wave.push(Conditions { down: @really_down(), services: @services })
    @relapsed.extend(@offline.filter(name => @came_back.has(name)))
    @offline
  }

  fn may_be_down(edit self, outage: [Text]) -> Bool fails FleetError {
    @count_answer(:question)
    @remaining -= @judging_takes
    @last_question = outage
    @is_available(outage)
  }

  fn time_left(edit self) -> Duration fails FleetError {
    @count_answer(:clock)
    @last_time_left = @remaining
    @remaining
  }

  fn confirm(edit self, wave: [Machine]) -> Bool fails FleetError {
    @audit(wave)
    if not @settings.asks_operator { panic("asked in a job that doesn't ask") }
    @asked.push(wave)
    @count_answer(:confirmation)
    @remaining -= @confirming_takes
    if not @surprises_while_asking.is_empty() { @undergo(@surprises_while_asking.remove(0)) }
    if not @operator_says.is_empty() { @has_declined = not @operator_says.remove(0) }
    not @has_declined
  }

  fn restart(edit self, wave: [Machine]) -> List<RestartResult> fails FleetError {
    @audit(wave)
    if @settings.asks_operator and @asked.last() != wave { panic("started without a yes") }
    is_planned = @last_plan.any(planned => wave.all(machine => planned.has(machine)))
    if @answered.has(:announcement) and not is_planned { panic("started outside the latest plan") }
    @restarted.push(wave)
    @since_last_wave.clear()
    @count_answer(:restart)
    slowest = wave.map(machine => machine.estimate).max() else panic("an empty wave")
    @remaining -= slowest * @pace / 100
    @idle_times = [@remaining]
    if not @surprises_in_waves.is_empty() { @undergo(@surprises_in_waves.remove(0)) }
    if not @health_lags {
      @offline.append(wave.map(machine => machine.name).filter(name => @broken.has(name)))
    }

    @failed.append(wave.map(machine => machine.name).filter(name => @broken.has(name)))
    @came_back.append(wave.map(machine => machine.name).filter(name => not @broken.has(name)))
    wave.map(machine => if @broken.has(machine.name) { :failed("no boot") } else { :back })
  }

  fn announce(edit self, waves: [List<Machine>]) fails FleetError {
    @count_answer(:announcement)
    @remaining -= @announcing_takes
    @idle_times.push(@remaining)
    @last_plan = waves
  }
}
