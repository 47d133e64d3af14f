// The alarm of one wet-floor sensor.

pub type FloorAlarm =
  | calm
  | warning(ends: MonotonicTime)
  | excused(until: MonotonicTime)  // The owner canceled its warning, and it hasn't read dry since.

// Takes in a reading, and returns whether that started a warning.
pub fn FloorAlarm.read(edit self, is_wet: Bool, now: MonotonicTime, countdown: Duration) -> Bool {
  match self {
    :warning(_) => return false  // Drying out doesn't end a warning.
    :excused(until) if is_wet and now < until => return false
    :calm | :excused(_) => self = if is_wet { :warning(now + countdown) } else { :calm }
  }

  is_wet
}

// Starts a warning if an excuse has run out, and returns whether it did.
pub fn FloorAlarm.recheck(edit self, now: MonotonicTime, countdown: Duration) -> Bool {
  is_due = self is :excused(until) and until < now
  if is_due { self = :warning(now + countdown) }
  is_due
}

pub fn FloorAlarm.canceled(self, excused_until: MonotonicTime) -> FloorAlarm {
  if self is :warning(_) { :excused(excused_until) } else { self }
}
