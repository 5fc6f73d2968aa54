// Remembers what a run's health checks have reported, so that a wary run can plan by more than one.

// That's the checks of two tries at a wave, or of three if there's no operator.
const recent_check_count = 6

pub type HealthLog {
  // What each of the latest checks reported, newest first.
  pub readonly recent_checks: List<List<Text>> = [],
  // Each machine that any check of the whole run has reported.
  pub readonly ever_down: Set<Text> = Set(),
}

pub fn HealthLog.new() -> HealthLog { HealthLog {} }

pub fn HealthLog.add(edit self, take reported: List<Text>) {
  @ever_down.extend(reported)
  @recent_checks.insert(0, reported)
  @recent_checks.truncate(recent_check_count)
}
