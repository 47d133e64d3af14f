// The controller's rules. They take an event and the time, and reach nothing outside.
import ./floors { FloorAlarm }
import ./flow { FlowAlarm }
import ./shutoff { Shutoff }

pub data Policy {
  max_flow: Duration,  // how long water may run without a break
  warning: Duration,   // how long the owner has to cancel
  recheck: Duration,   // how long a cancel excuses a floor that stays wet
  retry: Duration,     // the time between requests to the valve
}

// A floor is known by its position on the command line.
pub type Sensor = meter | floor(Size)

pub type Event =
  | tick  // Only time has passed.
  | floor_read(floor: Size, is_wet: Bool)
  | meter_read(is_flowing: Bool, asked_at: MonotonicTime)
  | valve_accepted(sent_at: MonotonicTime)
  | cancel
  | snooze(Duration)
  | resume
  | reset

// What the owner should be told.
pub type Notice =
  | warning(Sensor)
  | canceled(Sensor)
  | nothing_to_cancel
  | snoozed(Duration)
  | warning_postponed
  | snooze_ended
  | not_snoozed
  | shutting_off(Sensor)
  | too_late
  | water_off
  | flowing_again
  | was_reset
  | nothing_to_reset
  | not_off_yet

pub data Outcome { closes_valve: Bool, notices: List<Notice> }

pub type Controller {
  pub readonly policy: Policy,
  pub readonly floors: List<FloorAlarm>,
  pub readonly flow: FlowAlarm = FlowAlarm(),
  pub readonly shutoff: Shutoff? = none,
}

pub fn Controller.new(policy: Policy, floor_count: Size) -> Controller {
  Controller { policy, floors: List.filled(floor_count, FloorAlarm.calm) }
}

// This is the only way that a Controller changes.
pub fn Controller.step(edit self, event: Event, now: MonotonicTime) -> Outcome {
  require if event is :floor_read(floor, _) { floor < @floors.size }

  // Countdowns come before the event, so that a late cancel can't win by arriving ahead of a tick.
  var notices = List<Notice>()
  if @shutoff is none and @overdue_warning(now) is some(cause) {
    @begin_shutoff(now)
    notices.push(:shutting_off(cause))
  }

  if @shutoff is none {
    @guard(event, now, edit notices)
    if @flow.check(now, @policy.max_flow, @policy.warning) { notices.push(:warning(:meter)) }
  } else {
    @follow_shutoff(event, now, edit notices)
  }

  Outcome { closes_valve: @take_request(now), notices }
}

fn Controller.overdue_warning(self, now: MonotonicTime) -> Sensor? {
  if @flow.is_overdue(now) { return :meter }
  :floor(try @floors.find_where(alarm => alarm.is_overdue(now)))
}

fn Controller.begin_shutoff(edit self, now: MonotonicTime) {
  @shutoff = Shutoff(now)
  @floors = List.filled(@floors.size, FloorAlarm.calm)
  @flow.clear()
}

// Handles an event while there's no shutoff.
fn Controller.guard(edit self, event: Event, now: MonotonicTime, edit notices: List<Notice>) {
  match event {
    :floor_read(floor, is_wet) => {
      if @floors[floor].read(is_wet, now, @policy.warning) { notices.push(:warning(:floor(floor))) }
    }
    :meter_read(is_flowing, _) => @flow.read(is_flowing, now)
    :cancel => @cancel(now, edit notices)
    :snooze(length) => {
      notices.push(:snoozed(length))
      if @flow.warning_ends is not none { notices.push(:warning_postponed) }
      @flow.snooze(now + length)
    }
    :resume => @resume(now, edit notices)
    :reset => notices.push(:nothing_to_reset)
    :tick | :valve_accepted(_) => {}
  }
}

fn Controller.cancel(edit self, now: MonotonicTime, edit notices: List<Notice>) {
  warnings = @warnings()
  if warnings.is_empty() { notices.push(:nothing_to_cancel) }
  for (sensor, _) in warnings { notices.push(:canceled(sensor)) }

  @floors = @floors.map(alarm => alarm.canceled(now + @policy.recheck))
  if @flow.warning_ends is not none { @flow.clear() }
}

fn Controller.resume(edit self, now: MonotonicTime, edit notices: List<Notice>) {
  notices.push(if @flow.is_snoozed(now) { :snooze_ended } else { :not_snoozed })
  @flow.end_snooze()
}

// Returns each warning that's counting down, with the time that it runs out.
pub fn Controller.warnings(self) -> List<(Sensor, MonotonicTime)> {
  var warnings = List<(Sensor, MonotonicTime)>()
  if @flow.warning_ends is some(ends) { warnings.push((:meter, ends)) }
  for floor, alarm in @floors {
    if alarm is :warning(ends) { warnings.push((:floor(floor), ends)) }
  }

  warnings
}

fn Controller.follow_shutoff(
  edit self,
  event: Event,
  now: MonotonicTime,
  edit notices: List<Notice>,
) {
  edit current = @shutoff else panic("there's a shutoff to follow")
  was_confirmed = current.is_confirmed
  match event {
    :meter_read(is_flowing, asked_at) => {
      current.read_meter(is_flowing, asked_at, now)
      if current.is_confirmed != was_confirmed {
        notices.push(if was_confirmed { :flowing_again } else { :water_off })
      }
    }
    :valve_accepted(sent_at) => current.note_accepted(sent_at)
    :cancel | :snooze(_) => notices.push(:too_late)
    :resume => @resume(now, edit notices)
    :reset if was_confirmed => {
      @shutoff = none
      notices.push(:was_reset)
    }
    :reset => notices.push(:not_off_yet)
    :tick | :floor_read(_, _) => {}
  }
}

fn Controller.take_request(edit self, now: MonotonicTime) -> Bool {
  edit current = @shutoff else return false
  current.take_request(now, @policy.retry)
}
