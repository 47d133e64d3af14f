// The controller's rules. They take an event and the time, and reach nothing outside.
import ./floors { FloorAlarm, Reading }
import ./flow { FlowAlarm, Rate }
import ./promises
import ./shutoff { Shutoff }

pub type Length = Duration where it > 0s, "has to be longer than 0s"

pub data Policy {
  max_flow: Length,  // how long water may run without a break
  trickle: Rate,     // the fastest flow that isn't timed toward max_flow
  warning: Length,   // how long the owner has to cancel
  recheck: Length,   // how long a cancel excuses a floor that stays wet
  retry: Length,     // the time between requests to the valve
  remind: Length,    // the time between reminders of a shutoff that hasn't turned the water off
}

// A floor is known by its position on the command line.
pub type Sensor = meter | floor(Size)

pub type Event =
  | tick  // Only time has passed.
  | floor_read(floor: Size, is_wet: Bool)
  | meter_read(rate: Rate, asked_at: MonotonicTime)
  | meter_silent  // It has just been reported as SILENT, and stays so until its next reading.
  | valve_accepted(sent_at: MonotonicTime)
  | cancel
  | cancel_only(Sensor?)  // It's none for an id that isn't any sensor's latest.
  | snooze(Duration)
  | resume
  | reset

// What the owner should be told.
pub type Notice =
  | warning(Sensor)
  | canceled(Sensor)
  | nothing_to_cancel
  | no_such_warning
  | snoozed(Duration)
  | warning_postponed
  | snooze_ended
  | not_snoozed
  | shutting_off(Sensor)
  | still_trying(Duration)
  | too_late
  | wet_during_shutoff(floor: Size)
  | no_flow
  | water_off
  | flowing_again
  | was_reset
  | was_reset_at_no_flow
  | nothing_to_reset
  | not_off_yet

// Whether it answers a command. The rest can come in the same step as one, by time or a reading.
pub table Notice.is_answer(self) -> Bool {
  :canceled(_) or :nothing_to_cancel or :no_such_warning or :too_late           => true
  :snoozed(_) or :warning_postponed or :snooze_ended or :not_snoozed            => true
  :was_reset or :was_reset_at_no_flow or :nothing_to_reset or :not_off_yet      => true
  :warning(_) or :shutting_off(_) or :still_trying(_) or :wet_during_shutoff(_) => false
  :no_flow or :water_off or :flowing_again                                      => false
}

// Whether it's sent to the owner's phone, as well as printed.
pub table Notice.is_alert(self) -> Bool {
  :warning(_) or :canceled(_) or :warning_postponed              => true
  :shutting_off(_) or :still_trying(_) or :wet_during_shutoff(_) => true
  :no_flow or :water_off or :flowing_again                       => true
  :was_reset or :was_reset_at_no_flow                            => true
  :nothing_to_cancel or :no_such_warning or :too_late            => false
  :snoozed(_) or :snooze_ended or :not_snoozed                   => false
  :nothing_to_reset or :not_off_yet                              => false
}

pub data Outcome { closes_valve: Bool, notices: List<Notice> }

pub type Controller {
  pub readonly policy: Policy,
  pub readonly floors: List<FloorAlarm>,
  pub readonly wet_floors: Set<Size> = Set(),  // those whose latest reading was wet
  pub readonly flow: FlowAlarm = FlowAlarm(),
  pub readonly shutoff: Shutoff? = none,
  meter_is_silent: ProofOnly<Bool> = proof_only(false),
}
  // No countdown is left over to run out just after a reset.
  claim if @shutoff is not none {
    @flow.warning_ends is none
      and @flow.running_since is none
      and every alarm in @floors { alarm is :calm }
  }

  // A silent meter's last reading never vouches for a valve that may be open.
  claim if @meter_is_silent and @shutoff is some(current) {
    current.was_accepted or not current.is_confirmed
  }

pub fn Controller.new(policy: Policy, floor_count: Size) -> Controller {
  claim result.policy == policy and result.floors.size == floor_count and result.shutoff is none
  claim result.flow.warning_ends is none and result.flow.running_since is none
  claim result.flow.snoozed_until is none and every alarm in result.floors { alarm is :calm }
  claim result.wet_floors.is_empty() and not result.meter_is_silent

  Controller { policy, floors: List.filled(floor_count, FloorAlarm.calm) }
}

// This is the only way that a Controller changes.
pub fn Controller.step(edit self, event: Event, now: MonotonicTime) -> Outcome {
  require if event is :floor_read(floor, _) { floor < @floors.size }

  // The other claims say nothing of a step that crashes or hangs, which would leave nobody on
  // guard.
  claim never panics
  claim terminates

  claim @policy == old @policy and @floors.size == (old @floors).size

  // The rest are grouped by the rule in NOTES.md that they keep. One that's marked as a harm says
  // what must never happen. It may follow from those above it, and stays in case they have a slip.

  // Rules 1 and 2: the water is shut off just when a full warning has run out, uncanceled.
  claim promises.shutoff_begins_when_due(old self, self, now, result)
  claim promises.shutoff_is_announced(old self, now, result)
  claim promises.flow_warning_is_fair(old self, self, event, now, result)
  claim every floor in 0..@floors.size {
    promises.floor_warning_is_fair(old self, self, floor, event, now, result)
  }

  claim every sensor: Sensor { promises.canceled_warning_is_over(self, sensor, result) }  // harm
  claim promises.bare_cancel_buys_full_warning(self, event, now, result)                  // harm

  // Rule 3: a wet floor warns at once, and again after a cancel.
  claim every floor: Size { promises.reading_is_kept(old self, self, floor, event) }
  claim every floor in 0..@floors.size {
    promises.wet_floor_warns(old self, self, floor, event, now)
  }

  claim every floor in 0..@floors.size {
    promises.wet_floor_is_never_forgotten(old self, self, floor, now)  // harm
  }

  // Rule 4: water that runs too long warns once any snooze is over, and a trickle never does.
  claim promises.flow_is_timed(old self, self, event, now)
  claim promises.long_flow_warns(old self, self, event, now)
  claim promises.running_water_is_never_forgotten(old self, self, event)  // harm
  claim promises.trickle_never_warns(old self, self, event, result)       // harm

  // Rule 5: the water is off only after a fresh reading of 0, and a request that was accepted.
  claim promises.beginning_is_dated(old self, self, event, now)
  claim promises.confirmation_follows_meter(old self, self, event)
  claim promises.acceptance_is_of_this_shutoff(old self, self, event)
  claim promises.trickle_never_confirms(self, event)       // harm
  claim promises.water_off_needs_acceptance(self, result)  // harm

  // Rule 5: nobody is told that the flow has stopped while the meter is silent.
  claim @meter_is_silent == promises.is_meter_silent(old @meter_is_silent, event)
  claim if @meter_is_silent { not promises.says_flow_stopped(result) }  // harm

  // Rule 5: the requests go on until the water is off, or a confirmed shutoff is reset.
  claim promises.keeps_trying(old self, self, event, now, result)
  claim promises.reset_ends_shutoff(old self, self, event)

  // Rule 9, and what each other rule has the owner told: all that happened, and nothing else.
  claim every notice: Notice {
    promises.notice_is_truthful(old self, self, notice, event, now, result)
  }

  // Rule 11: a cancel from the phone ends only the warning that it names.
  claim every sensor: Sensor {
    promises.named_cancel_leaves_others(old self, self, sensor, event)
  }

  // README.md's reminders: STILL TRYING comes every --remind, until the water is off.
  claim promises.reminders_are_counted(old self, self, event, now)
  claim every length: Duration { promises.reminder_is_true(self, length, now, result) }  // harm

  if event is :meter_read(_, _) { @meter_is_silent = proof_only(false) }

  // Countdowns come before the event, so that a late cancel can't win by arriving ahead of a tick.
  var notices = List<Notice>()
  if @shutoff is none and @overdue_warning(now) is some(cause) {
    @begin_shutoff(now)
    notices.push(:shutting_off(cause))
  }

  if event is :floor_read(floor, is_wet) {
    got_wet = @remember_reading(floor, is_wet)
    if got_wet and @shutoff is not none { notices.push(:wet_during_shutoff(floor)) }
  }

  if @shutoff is none {
    @guard(event, now, edit notices)
    @recheck_floors(now, edit notices)
    if @flow.check(now, @policy.max_flow, @policy.warning) { notices.push(:warning(:meter)) }
  } else {
    @follow_shutoff(event, now, edit notices)
    if @take_reminder(now) is some(length) { notices.push(:still_trying(length)) }
  }

  if event is :meter_silent { @meter_is_silent = proof_only(true) }
  Outcome { closes_valve: @take_request(now), notices }
}

// Several warnings can run out between two steps, and this returns the one that did so first.
fn Controller.overdue_warning(self, now: MonotonicTime) -> Sensor? {
  warnings = @warnings()
  (sensor, ends) = try warnings.min_by(warning => warning.1)
  if ends <= now { sensor } else { none }
}

fn Controller.begin_shutoff(edit self, now: MonotonicTime) {
  @shutoff = Shutoff(now)
  @floors = List.filled(@floors.size, FloorAlarm.calm)
  @flow.clear()
}

// Returns whether the floor is wet now, and wasn't at its previous reading, if it had one.
fn Controller.remember_reading(edit self, floor: Size, is_wet: Bool) -> Bool {
  was_wet = @wet_floors.has(floor)
  if is_wet { @wet_floors.add(floor) } else { _ = @wet_floors.swap_remove(floor) }
  is_wet and not was_wet
}

// Handles an event while there's no shutoff.
fn Controller.guard(edit self, event: Event, now: MonotonicTime, edit notices: List<Notice>) {
  proved require @shutoff is none

  match event {
    :floor_read(floor, is_wet) => {
      latest = Reading { is_wet, is_new: true }
      if @floors[floor].check(latest, now, @policy.warning) {
        notices.push(:warning(:floor(floor)))
      }
    }
    :meter_read(rate, _) => @flow.read(rate > @policy.trickle, now)
    :cancel => @cancel(now, edit notices)
    :cancel_only(named) => notices.push(@cancel_only(named, now))
    :snooze(length) => {
      notices.push(:snoozed(length))
      if @flow.warning_ends is not none { notices.push(:warning_postponed) }
      @flow.snooze(now + length)
    }
    :resume => @resume(now, edit notices)
    :reset => notices.push(:nothing_to_reset)
    :tick | :meter_silent | :valve_accepted(_) => {}
  }
}

// Checks every floor by its remembered reading.
fn Controller.recheck_floors(edit self, now: MonotonicTime, edit notices: List<Notice>) {
  proved require @shutoff is none

  claim identical(self, Controller { ..old self, floors: @floors })
  claim @floors.size == (old @floors).size
  claim every floor, alarm in old @floors {
    is_due = alarm is :excused(until) and until < now and @wet_floors.has(floor)
    @floors[floor] == if is_due { :warning(now + @policy.warning) } else { alarm }
  }

  claim every notice: Notice {
    is_new = notice is :warning(sensor)
      and promises.warning_end(old self, sensor) is none
      and promises.warning_end(self, sensor) is not none
    notices.count(given => given == notice)
      == (old notices).count(given => given == notice) + if is_new { 1 } else { 0 }
  }

  for floor in 0..@floors.size {
    latest = Reading { is_wet: @wet_floors.has(floor), is_new: false }
    if @floors[floor].check(latest, now, @policy.warning) { notices.push(:warning(:floor(floor))) }
  }
}

fn Controller.cancel(edit self, now: MonotonicTime, edit notices: List<Notice>) {
  claim every notice: Notice {
    notices.count(given => given == notice)
      == (old notices).count(given => given == notice)
        + if promises.answers_cancel(old self, notice) { 1 } else { 0 }
  }

  warnings = @warnings()
  if warnings.is_empty() { notices.push(:nothing_to_cancel) }
  for (sensor, _) in warnings { notices.push(:canceled(sensor)) }

  @floors = @floors.map(alarm => alarm.canceled(now + @policy.recheck))
  @flow.cancel(now)
}

fn Controller.cancel_only(edit self, named: Sensor?, now: MonotonicTime) -> Notice {
  proved require @shutoff is none

  sensor = named else return :no_such_warning
  match sensor {
    :meter if @flow.warning_ends is not none => @flow.cancel(now)
    :floor(floor) if @floors.get(floor) is some(:warning(_)) =>
      @floors[floor] = @floors[floor].canceled(now + @policy.recheck)
    :meter | :floor(_) => return :no_such_warning
  }

  :canceled(sensor)
}

fn Controller.resume(edit self, now: MonotonicTime, edit notices: List<Notice>) {
  notices.push(if @flow.is_snoozed(now) { :snooze_ended } else { :not_snoozed })
  @flow.end_snooze()
}

// Returns each warning that's counting down, with the time that it runs out.
pub fn Controller.warnings(self) -> List<(Sensor, MonotonicTime)> {
  claim every sensor: Sensor {
    result.count(warning => warning.0 == sensor)
      == if promises.warning_end(self, sensor) is none { 0 } else { 1 }
  }

  claim every warning in result { promises.warning_end(self, warning.0) == warning.1 }
  claim if @flow.warning_ends is some(ends) { result.has((:meter, ends)) }
  claim every floor, alarm in @floors {
    if alarm is :warning(ends) { result.has((:floor(floor), ends)) }
  }

  var warnings = List<(Sensor, MonotonicTime)>()
  if @flow.warning_ends is some(ends) { warnings.push((:meter, ends)) }
  for floor, alarm in @floors {
    if alarm is :warning(ends) { warnings.push((:floor(floor), ends)) }
  }

  warnings
}

fn Controller.follow_shutoff(
  edit self,
  event: Event,
  now: MonotonicTime,
  edit notices: List<Notice>,
) {
  proved require if event is :meter_read(_, _) { not @meter_is_silent }

  edit current = @shutoff else panic("there's a shutoff to follow")
  earlier = current.progress()
  match event {
    // Even a trickle shows that the water isn't off.
    :meter_read(rate, asked_at) => current.read_meter(rate > 0.0, asked_at, now)
    :meter_silent => return current.note_meter_silent()  // The SILENT line is all that's said.
    :valve_accepted(sent_at) => current.note_accepted(sent_at)
    :cancel | :cancel_only(_) | :snooze(_) => notices.push(:too_late)
    :resume => return @resume(now, edit notices)
    :reset if earlier is :unconfirmed => notices.push(:not_off_yet)
    :reset => {
      @shutoff = none
      return notices.push(if earlier is :water_off { :was_reset } else { :was_reset_at_no_flow })
    }
    :tick | :floor_read(_, _) => {}
  }

  if current.progress() == earlier { return }
  notices.push(match current.progress() {
    :unconfirmed => :flowing_again
    :no_flow => :no_flow
    :water_off => :water_off
  })
}

fn Controller.take_request(edit self, now: MonotonicTime) -> Bool {
  edit current = @shutoff else return false
  current.take_request(now, @policy.retry)
}

fn Controller.take_reminder(edit self, now: MonotonicTime) -> Duration? {
  edit current = @shutoff else return none
  current.take_reminder(now, @policy.remind)
}
