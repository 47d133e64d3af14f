// The alarm for water that runs too long.

// In liters per minute.
pub type Rate = F64 where 0.0 <= it and it.is_finite(), "has to be a number of 0 or more"

pub type FlowAlarm {
  // When the present stretch of flow above a trickle was first read, or its warning was last
  // canceled.
  pub readonly running_since: MonotonicTime? = none,
  pub readonly warning_ends: MonotonicTime? = none,
  pub readonly snoozed_until: MonotonicTime? = none,
}

pub fn FlowAlarm.new() -> FlowAlarm { FlowAlarm {} }

pub fn FlowAlarm.read(edit self, is_running: Bool, now: MonotonicTime) {
  @running_since = if is_running { @running_since else now } else { none }
}

// Starts a warning if one is due, and returns whether it did.
pub fn FlowAlarm.check(
  edit self,
  now: MonotonicTime,
  max_flow: Duration,
  countdown: Duration,
) -> Bool {
  since = @running_since else return false
  if now - since <= max_flow or @is_snoozed(now) or @warning_ends is not none { return false }
  @warning_ends = now + countdown
  true
}

// Withdraws a warning but goes on timing the water, so that the alarm is only postponed.
pub fn FlowAlarm.snooze(edit self, until: MonotonicTime) {
  @snoozed_until = until
  @warning_ends = none
}

pub fn FlowAlarm.end_snooze(edit self) { @snoozed_until = none }

// Ends a warning, and gives water that's still running a whole new allowance from now.
pub fn FlowAlarm.cancel(edit self, now: MonotonicTime) {
  if @warning_ends is none { return }
  @warning_ends = none
  if @running_since is not none { @running_since = now }
}

// Ends a warning, and times the water afresh from its next reading.
pub fn FlowAlarm.clear(edit self) {
  @running_since = none
  @warning_ends = none
}

pub fn FlowAlarm.is_snoozed(self, now: MonotonicTime) -> Bool {
  @snoozed_until is some(until) and now < until
}
