// One shutoff, from the first request to the valve until the owner resets it.

pub type Shutoff {
  pub readonly began: MonotonicTime,
  pub readonly next_request: MonotonicTime,
  // A fresh reading has shown no flow, and none since has shown any. Nor has the meter gone silent
  // since then, unless the water was already off.
  pub readonly is_confirmed: Bool = false,
  // The valve has accepted a request. That doesn't show that it closed.
  pub readonly was_accepted: Bool = false,
  // The length that the latest reminder gave.
  pub readonly reminded_of: Duration = 0s,
}

// All that the owner is told of a shutoff goes by this.
pub type Progress =
  | unconfirmed
  | no_flow  // It's confirmed, but the valve hasn't accepted, and so may still be open.
  | water_off

// Begins a shutoff, whose first request is due at once.
pub fn Shutoff.new(now: MonotonicTime) -> Shutoff { Shutoff { began: now, next_request: now } }

pub fn Shutoff.progress(self) -> Progress {
  if not @is_confirmed { :unconfirmed } else if @was_accepted { :water_off } else { :no_flow }
}

// Returns whether to ask the valve to close now, and if so schedules the next request.
pub fn Shutoff.take_request(edit self, now: MonotonicTime, retry: Duration) -> Bool {
  // A valve that hasn't accepted is asked even when nothing flows, as the meter can miss a drip.
  if @progress() is :water_off or now < @next_request { return false }
  @next_request = now + retry
  true
}

// If a reminder is due, returns the multiple of `remind` that has passed since the shutoff began.
pub fn Shutoff.take_reminder(edit self, now: MonotonicTime, remind: Duration) -> Duration? {
  require remind > 0s

  if @progress() is :water_off or now - @began < @reminded_of + remind { return none }
  @reminded_of = (now - @began).round_down(remind)
  @reminded_of
}

pub fn Shutoff.read_meter(
  edit self,
  is_flowing: Bool,
  asked_at: MonotonicTime,
  now: MonotonicTime,
) {
  if is_flowing {
    if @is_confirmed { self = Shutoff(now) }
  } else if asked_at > @began {
    @is_confirmed = true
  }
}

// While the valve may be open, water can start to run unseen, so the reading is needed anew.
pub fn Shutoff.note_meter_silent(edit self) {
  if @progress() is :no_flow { @is_confirmed = false }
}

pub fn Shutoff.note_accepted(edit self, sent_at: MonotonicTime) {
  if sent_at >= @began { @was_accepted = true }
}
