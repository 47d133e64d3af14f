// The alarm of one wet-floor sensor.

pub type FloorAlarm =
  | calm
  | warning(ends: MonotonicTime)
  | excused(until: MonotonicTime)  // The owner canceled its warning, and it hasn't read dry since.

// A floor's latest reading. It's new if it has just arrived, and otherwise it's remembered.
pub data Reading { is_wet: Bool, is_new: Bool }

// Starts a warning if one is due, and returns whether it did.
pub fn FloorAlarm.check(
  edit self,
  latest: Reading,
  now: MonotonicTime,
  countdown: Duration,
) -> Bool {
  if @is_due(latest, now) {
    self = :warning(now + countdown)
    return true
  }

  // Drying out ends an excuse, but not a warning.
  if latest.is_new and not latest.is_wet and self is :excused(_) { self = :calm }
  false
}

fn FloorAlarm.is_due(self, latest: Reading, now: MonotonicTime) -> Bool {
  latest.is_wet and match self {
    :calm => latest.is_new
    :warning(_) => false

    // An excuse runs out with no need of a new reading, as a flooded sensor may die. Only at the
    // very moment `until` does it take one. No rule needs that: the next step would warn anyway.
    :excused(until) => until < now or (until == now and latest.is_new)
  }
}

pub fn FloorAlarm.canceled(self, excused_until: MonotonicTime) -> FloorAlarm {
  if self is :warning(_) { :excused(excused_until) } else { self }
}
