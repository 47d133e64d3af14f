// What Controller.step is proved to do, from the state `was` to the state `next`. These read the
// states' fields and call none of the controller's code, so that one slip can't change both.
import ./controller { Controller, Event, Notice, Outcome, Sensor }

// ## Warnings and cancels (rules 1, 2 and 11)

pub spec fn has_run_out(state: Controller, now: MonotonicTime) -> Bool {
  (state.flow.warning_ends is some(flow_ends) and flow_ends <= now)
    or any alarm in state.floors { alarm is :warning(ends) and ends <= now }
}

pub spec fn warning_end(state: Controller, sensor: Sensor) -> MonotonicTime? {
  match sensor {
    :meter => state.flow.warning_ends
    :floor(floor) => if state.floors.get(floor) is some(:warning(ends)) { ends } else { none }
  }
}

pub spec fn ran_out_first(state: Controller, sensor: Sensor, now: MonotonicTime) -> Bool {
  first = warning_end(state, sensor) else return false
  first <= now
    and not (state.flow.warning_ends is some(flow_ends) and flow_ends < first)
    and not any alarm in state.floors { alarm is :warning(ends) and ends < first }
}

// The valve is told to close when a warning runs out, and never before.
pub spec fn shutoff_begins_when_due(
  was: Controller,
  next: Controller,
  now: MonotonicTime,
  outcome: Outcome,
) -> Bool {
  if was.shutoff is not none { return true }
  outcome.closes_valve == has_run_out(was, now)
    and (next.shutoff is not none) == outcome.closes_valve
}

// That's announced once, with the sensor whose warning ran out first.
pub spec fn shutoff_is_announced(was: Controller, now: MonotonicTime, outcome: Outcome) -> Bool {
  if not has_run_out(was, now) {
    return not outcome.notices.any(notice => notice is :shutting_off(_))
  }

  outcome.notices.first() is some(:shutting_off(cause))
    and ran_out_first(was, cause, now)
    and not outcome.notices[1..].any(notice => notice is :shutting_off(_))
}

spec fn is_guarding(was: Controller, next: Controller) -> Bool {
  was.shutoff is none and next.shutoff is none
}

spec fn cancels_floor(event: Event, floor: Int) -> Bool {
  event is :cancel or (event is :cancel_only(some(:floor(named))) and named == floor)
}

spec fn cancels_flow(event: Event) -> Bool { event is :cancel | :cancel_only(some(:meter)) }

// A fair warning is announced, lasts its full time, and only the owner or a shutoff can end it.
pub spec fn floor_warning_is_fair(
  was: Controller,
  next: Controller,
  floor: Size,
  event: Event,
  now: MonotonicTime,
  outcome: Outcome,
) -> Bool {
  if was.floors[floor] is :warning(_) {
    if cancels_floor(event, floor) or next.shutoff is not none {
      next.floors[floor] is not :warning(_)
    } else {
      next.floors[floor] == was.floors[floor]
    }
  } else if next.floors[floor] is :warning(ends) {
    is_due = match was.floors[floor] {
      :excused(until) => until <= now and next.wet_floors.has(floor)
      else => event == :floor_read(floor, true)
    }

    is_due and ends == now + was.policy.warning and outcome.notices.has(:warning(:floor(floor)))
  } else {
    true
  }
}

pub spec fn flow_warning_is_fair(
  was: Controller,
  next: Controller,
  event: Event,
  now: MonotonicTime,
  outcome: Outcome,
) -> Bool {
  is_ended = cancels_flow(event) or event is :snooze(_) or next.shutoff is not none
  if was.flow.warning_ends is not none and not is_ended {
    return next.flow.warning_ends == was.flow.warning_ends
  }

  ends = next.flow.warning_ends else return true
  is_flow_due(next, now)
    and ends == now + was.policy.warning
    and outcome.notices.has(:warning(:meter))
}

pub spec fn canceled_warning_is_over(next: Controller, sensor: Sensor, outcome: Outcome) -> Bool {
  if not outcome.notices.has(:canceled(sensor)) { return true }
  not outcome.closes_valve and next.shutoff is none and warning_end(next, sensor) is none
}

// After a bare cancel's "canceled", it takes a whole new warning to shut the water off.
pub spec fn bare_cancel_buys_full_warning(
  next: Controller,
  event: Event,
  now: MonotonicTime,
  outcome: Outcome,
) -> Bool {
  is_answered = outcome.notices.any(notice => notice is :canceled(_) | :nothing_to_cancel)
  if event is :cancel_only(_) or not is_answered { return true }
  not outcome.closes_valve and next.shutoff is none and every later: MonotonicTime {
    if has_run_out(next, later) { later >= now + next.policy.warning }
  }
}

// A cancel that names a warning neither ends another nor buys it any time.
pub spec fn named_cancel_leaves_others(
  was: Controller,
  next: Controller,
  sensor: Sensor,
  event: Event,
) -> Bool {
  :cancel_only(named) = event else return true
  if named == sensor or next.shutoff is not none { return true }
  warning_end(was, sensor) is none or warning_end(next, sensor) == warning_end(was, sensor)
}

// ## Wet floors (rule 3)

// A snooze has no part in this. The only excuse is a cancel of this floor's own warning, which
// lasts for a limited time, and not past a dry reading.
pub spec fn wet_floor_warns(
  was: Controller,
  next: Controller,
  floor: Int,
  event: Event,
  now: MonotonicTime,
) -> Bool {
  is_wet = event is :floor_read(wet, true) and wet == floor
  is_dry = event is :floor_read(dry, false) and dry == floor
  match next.floors[floor] {
    :warning(_) => true
    :calm => not (is_wet and is_guarding(was, next))
    :excused(until) => if was.floors[floor] is :warning(_) {
      cancels_floor(event, floor) and until == now + was.policy.recheck
    } else {
      was.floors[floor] == next.floors[floor] and not is_dry and (not is_wet or now < until)
    }
  }
}

pub spec fn reading_is_kept(was: Controller, next: Controller, floor: Size, event: Event) -> Bool {
  next.wet_floors.has(floor) == match event {
    :floor_read(which, is_wet) if which == floor => is_wet
    else => was.wet_floors.has(floor)
  }
}

// This is about a floor that has warned and was last seen wet, even if no reading comes.
pub spec fn wet_floor_is_never_forgotten(
  was: Controller,
  next: Controller,
  floor: Size,
  now: MonotonicTime,
) -> Bool {
  if was.floors[floor] is :calm or not next.wet_floors.has(floor) { return true }
  next.shutoff is not none
    or next.floors[floor] is :warning(_)
    or (next.floors[floor] is :excused(until) and now <= until)
}

// ## Running water (rule 4)

// Only a shutoff or a reading of a trickle or less stops the clock, and only a cancel of the flow's
// own warning starts it again from zero.
pub spec fn flow_is_timed(
  was: Controller,
  next: Controller,
  event: Event,
  now: MonotonicTime,
) -> Bool {
  if not is_guarding(was, next) { return next.flow.running_since is none }
  starts_over =
    cancels_flow(event) and was.flow.warning_ends is not none and was.flow.running_since is not none
  match event {
    :meter_read(rate, _) if rate > was.policy.trickle =>
      next.flow.running_since == (was.flow.running_since else now)
    :meter_read(_, _) => next.flow.running_since is none
    _ if starts_over => next.flow.running_since == now
    else => next.flow.running_since == was.flow.running_since
  }
}

// Goes by this event's reading, and without one, by whether any water was being timed.
spec fn is_trickle_or_less(was: Controller, event: Event) -> Bool {
  match event {
    :meter_read(rate, _) => rate <= was.policy.trickle
    else => was.flow.running_since is none
  }
}

// A trickle starts no flow warning, and nor does anything after it but a faster reading.
pub spec fn trickle_never_warns(
  was: Controller,
  next: Controller,
  event: Event,
  outcome: Outcome,
) -> Bool {
  if not is_trickle_or_less(was, event) { return true }
  not outcome.notices.has(:warning(:meter)) and next.flow.running_since is none
}

// This holds whatever the owner types.
pub spec fn running_water_is_never_forgotten(
  was: Controller,
  next: Controller,
  event: Event,
) -> Bool {
  if was.flow.running_since is none { return true }
  if event is :meter_read(rate, _) and rate <= next.policy.trickle { return true }
  next.flow.running_since is not none or next.shutoff is not none
}

spec fn is_snoozed(state: Controller, now: MonotonicTime) -> Bool {
  state.flow.snoozed_until is some(until) and now < until
}

spec fn is_flow_due(state: Controller, now: MonotonicTime) -> Bool {
  state.flow.running_since is some(since)
    and now - since > state.policy.max_flow
    and not is_snoozed(state, now)
}

pub spec fn long_flow_warns(
  was: Controller,
  next: Controller,
  event: Event,
  now: MonotonicTime,
) -> Bool {
  snooze_is_the_owners = match event {
    :snooze(length) if is_guarding(was, next) => next.flow.snoozed_until == now + length
    :resume => next.flow.snoozed_until is none
    else => next.flow.snoozed_until == was.flow.snoozed_until
  }

  snooze_is_the_owners and (next.flow.warning_ends is not none or not is_flow_due(next, now))
}

// ## Turning the water off (rule 5)

pub spec fn is_meter_silent(was_silent: Bool, event: Event) -> Bool {
  event is :meter_silent or (was_silent and event is not :meter_read(_, _))
}

pub spec fn says_flow_stopped(outcome: Outcome) -> Bool {
  outcome.notices.has(:water_off) or outcome.notices.has(:no_flow)
}

spec fn is_confirmed(state: Controller) -> Bool {
  state.shutoff is some(shutoff) and shutoff.is_confirmed
}

spec fn flows_again(was: Controller, event: Event) -> Bool {
  is_confirmed(was) and event is :meter_read(rate, _) and rate > 0.0
}

spec fn was_accepted(state: Controller) -> Bool {
  state.shutoff is some(shutoff) and shutoff.was_accepted
}

// A fresh reading has shown no flow, and the valve has accepted a request.
pub spec fn is_off(state: Controller) -> Bool { is_confirmed(state) and was_accepted(state) }

// The state that NO FLOW announces: a fresh reading has shown none, but the valve hasn't accepted.
pub spec fn is_no_flow(state: Controller) -> Bool {
  is_confirmed(state) and not was_accepted(state)
}

// A shutoff is dated from when it began, or began again. That decides which readings are fresh.
pub spec fn beginning_is_dated(
  was: Controller,
  next: Controller,
  event: Event,
  now: MonotonicTime,
) -> Bool {
  shutoff = next.shutoff else return true
  earlier = was.shutoff else return shutoff.began == now
  shutoff.began == if flows_again(was, event) { now } else { earlier.began }
}

// A fresh reading of 0 confirms a shutoff. Any flow undoes that, and so does the meter's silence
// unless the water is off. Nothing else changes it.
pub spec fn confirmation_follows_meter(was: Controller, next: Controller, event: Event) -> Bool {
  shutoff = next.shutoff else return true
  is_confirmed(next) == match event {
    :meter_read(rate, asked_at) => rate == 0.0 and (is_confirmed(was) or asked_at > shutoff.began)
    :meter_silent => is_off(was)
    else => is_confirmed(was)
  }
}

// An acceptance counts just if its request was sent during this shutoff.
pub spec fn acceptance_is_of_this_shutoff(was: Controller, next: Controller, event: Event) -> Bool {
  shutoff = next.shutoff else return true
  is_accepted = event is :valve_accepted(sent_at) and sent_at >= shutoff.began
  was_accepted(next) == (is_accepted or (was_accepted(was) and not flows_again(was, event)))
}

// A trickle never passes for water that's off. This follows from confirmation_follows_meter.
pub spec fn trickle_never_confirms(next: Controller, event: Event) -> Bool {
  not (event is :meter_read(rate, _) and rate > 0.0 and is_confirmed(next))
}

// This follows from notice_is_truthful.
pub spec fn water_off_needs_acceptance(next: Controller, outcome: Outcome) -> Bool {
  not outcome.notices.has(:water_off) or was_accepted(next)
}

pub spec fn keeps_trying(
  was: Controller,
  next: Controller,
  event: Event,
  now: MonotonicTime,
  outcome: Outcome,
) -> Bool {
  shutoff = next.shutoff
    else return not outcome.closes_valve
      and (was.shutoff is none or (is_confirmed(was) and event is :reset))

  // A shutoff that begins, or begins again, asks at once.
  due = if was.shutoff is some(earlier) and not flows_again(was, event) {
    earlier.next_request
  } else {
    now
  }

  outcome.closes_valve == (due <= now and not is_off(next))
    and shutoff.next_request == (if outcome.closes_valve { now + was.policy.retry } else { due })
}

// A reset ends a confirmed shutoff, and nothing else ends any.
pub spec fn reset_ends_shutoff(was: Controller, next: Controller, event: Event) -> Bool {
  was.shutoff is none or (next.shutoff is none) == (event is :reset and is_confirmed(was))
}

// ## Reminders

// The length that the latest reminder gave, or 0s if this shutoff has had none.
spec fn last_reminder(was: Controller, event: Event) -> Duration {
  if was.shutoff is some(earlier) and not flows_again(was, event) {
    earlier.reminded_of
  } else {
    0s
  }
}

spec fn due_reminder(
  was: Controller,
  next: Controller,
  event: Event,
  now: MonotonicTime,
) -> Duration? {
  shutoff = next.shutoff else return none
  elapsed = now - shutoff.began
  is_due = not is_off(next) and elapsed >= last_reminder(was, event) + was.policy.remind
  if is_due { elapsed.round_down(was.policy.remind) } else { none }
}

// They're counted from when the shutoff began, or began again, and none is repeated.
pub spec fn reminders_are_counted(
  was: Controller,
  next: Controller,
  event: Event,
  now: MonotonicTime,
) -> Bool {
  shutoff = next.shutoff else return true
  shutoff.reminded_of == (due_reminder(was, next, event, now) else last_reminder(was, event))
}

// Nobody is sent to the main for nothing, or told of more time than has passed.
pub spec fn reminder_is_true(
  next: Controller,
  length: Duration,
  now: MonotonicTime,
  outcome: Outcome,
) -> Bool {
  if not outcome.notices.has(:still_trying(length)) { return true }
  next.shutoff is some(shutoff) and not is_off(next) and length <= now - shutoff.began
}

// ## What the owner is told (rules 7 and 9, and a part of each other)

pub spec fn answers_cancel(was: Controller, notice: Notice) -> Bool {
  match notice {
    :canceled(sensor) => warning_end(was, sensor) is not none
    :nothing_to_cancel => not has_warning(was)
    else => false
  }
}

// Each notice is given once when it's true, and never otherwise.
pub spec fn notice_is_truthful(
  was: Controller,
  next: Controller,
  notice: Notice,
  event: Event,
  now: MonotonicTime,
  outcome: Outcome,
) -> Bool {
  is_true = match notice {
    :warning(sensor) => warning_end(next, sensor) is not none
      and (warning_end(was, sensor) is none or (sensor is :meter and event is :snooze(_)))
    :canceled(sensor) if event is :cancel_only(named) =>
      named == sensor and is_guarding(was, next) and warning_end(was, sensor) is not none
    :no_such_warning => event is :cancel_only(named)
      and is_guarding(was, next)
      and not (named is some(sensor) and warning_end(was, sensor) is not none)
    :canceled(_) | :nothing_to_cancel =>
      event is :cancel and is_guarding(was, next) and answers_cancel(was, notice)
    :snoozed(length) => event == :snooze(length) and is_guarding(was, next)
    :warning_postponed =>
      event is :snooze(_) and is_guarding(was, next) and was.flow.warning_ends is not none
    :snooze_ended => event is :resume and is_snoozed(was, now)
    :not_snoozed => event is :resume and not is_snoozed(was, now)
    :shutting_off(_) => return true  // See shutoff_is_announced, which allows for a tie.
    :still_trying(length) => due_reminder(was, next, event, now) == length
    :too_late => event is :cancel | :cancel_only(_) | :snooze(_) and next.shutoff is not none
    :wet_during_shutoff(floor) => event == :floor_read(floor, true)
      and not was.wet_floors.has(floor)
      and next.shutoff is not none
    :no_flow => is_no_flow(next) and not is_no_flow(was)
    :water_off => is_off(next) and not is_off(was)
    :flowing_again => flows_again(was, event)
    :was_reset => event is :reset and is_off(was)
    :was_reset_at_no_flow => event is :reset and is_no_flow(was)
    :nothing_to_reset => event is :reset and is_guarding(was, next)
    :not_off_yet => event is :reset and next.shutoff is not none
  }

  outcome.notices.count(given => given == notice) == if is_true { 1 } else { 0 }
}

spec fn has_warning(state: Controller) -> Bool {
  state.flow.warning_ends is not none or any alarm in state.floors { alarm is :warning(_) }
}

// This is about the words themselves, so that two lines can't be swapped.
pub spec fn stop_is_truthful(state: Controller, line: Str, exit_code: Int) -> Bool {
  is_unconfirmed = state.shutoff is not none and not is_confirmed(state)
  exit_code == (if is_unconfirmed { 3 } else { 0 })
    and line.contains("STILL UNCONFIRMED") == is_unconfirmed
    and line.contains("No shutoff is unconfirmed") == (not is_unconfirmed)
    and line.contains("the water is off") == is_off(state)
    and line.contains("the valve may still be open") == is_no_flow(state)
    and line.contains("WARNING") == has_warning(state)
}
