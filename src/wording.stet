// What the owner is told, in words.
import io
import time
import ./controller { Controller, Notice, Policy, Sensor }
import ./devices { Fault }
import ./promises

pub data Wording { policy: Policy, floor_names: List<Text>, has_phone: Bool }

pub const ctrl_z_ignored = "Ctrl-Z is ignored: still watching. Ctrl-C stops it."
pub const valve_accepted = "Asked the valve to close, and it accepted."

pub fn valve_failed(fault: Fault) -> Text { "Asked the valve to close, but {fault.describe()}." }

pub fn input_failed(problem: io.Error) -> Text { "Commands can't be read: {problem.unquoted()}." }

pub fn input_ended(has_phone: Bool) -> Str {
  if has_phone {
    "Input has ended. Still watching, and taking commands from your phone."
  } else {
    "Input has ended. Still watching, but nothing can be canceled."
  }
}

pub fn Wording.first_line(self) -> Text {
  "Watching the meter and {@floor_names.size.with_noun("floor sensor")}."
}

pub fn Wording.notice(self, notice: Notice) -> Text {
  match notice {
    :warning(sensor) => {
      action = if sensor is :meter { "`cancel` or `snooze 2h`" } else { "`cancel`" }
      "WARNING: {@cause(sensor)}. Shutting off in {length(@policy.warning)} unless you type {action}."
    }
    :canceled(:meter) => "Canceled: the water may run for another {length(@policy.max_flow)}."
    :canceled(:floor(floor)) => "Canceled: {@floor_names[floor]} will warn again if it's still wet in {length(@policy.recheck)}."
    :nothing_to_cancel => "There's no warning to cancel."
    :no_such_warning => "There's no such warning to cancel."
    :snoozed(span) => "Flow alarms are snoozed for {length(span)}. A wet floor still warns."
    :warning_postponed => "The flow warning is postponed until the snooze ends."
    :snooze_ended => "The snooze is ended."
    :not_snoozed => "There's no snooze to end."
    :shutting_off(sensor) => "SHUTTING OFF: {@cause(sensor)}, and nobody canceled."
    :still_trying(span) =>
      "STILL TRYING: {length(span)} since the shutoff began. Close the main by hand."
    :too_late => "Too late: the shutoff has begun. Once the water is off, you can type `reset`."
    :wet_during_shutoff(floor) => "WET: {@cause(:floor(floor))}, during a shutoff."
    :no_flow => "NO FLOW: a fresh reading shows none, but the valve may still be open. Still asking it to close."
    :water_off =>
      "WATER OFF: a fresh reading shows no flow. Type `reset` before you open the valve."
    :flowing_again => "SHUTTING OFF AGAIN: water is flowing, so the shutoff is unconfirmed."
    :was_reset => "Reset: watching for leaks again. You can open the valve."
    :was_reset_at_no_flow =>
      "Reset: watching for leaks again. The valve hasn't accepted a request, so check it by hand."
    :nothing_to_reset => "There's no shutoff to reset."
    :not_off_yet => "Can't reset: the shutoff is still unconfirmed."
  }
}

// Words a notice that's sent as the alert with this id.
pub fn Wording.alert(self, notice: Notice, id: Int) -> Text {
  if notice is not :warning(_) or not @has_phone { return @notice(notice) }
  "{@notice(notice)} From your phone, send `cancel {id}`."
}

// The lines that answer a command from the phone. There's a status if it asked for one.
pub fn Wording.phone_answer(self, notices: [Notice], status: Text?) -> Text {
  var answer = ""
  for notice in notices {
    if notice.is_answer() { answer.add("{@notice(notice)}\n") }
  }

  if status is some(line) { answer.add("{line}\n") }
  answer
}

fn Wording.cause(self, sensor: Sensor) -> Text {
  match sensor {
    :meter => "water ran for over {length(@policy.max_flow)}"
    :floor(floor) => "wet floor at {@floor_names[floor]}"
  }
}

pub fn Wording.silent(self, sensor: Sensor, fault: Fault) -> Text {
  risk = if sensor is :meter {
    "No shutoff can be confirmed"
  } else {
    "A leak there would be missed"
  }

  "SILENT: {@name(sensor)} gives no readings ({fault.describe()}). {risk}."
}

pub fn Wording.answering_again(self, sensor: Sensor) -> Text {
  "Readings from {@name(sensor)} are back."
}

fn Wording.name(self, sensor: Sensor) -> Text {
  match sensor {
    :meter => "the meter"
    :floor(floor) => "the {@floor_names[floor]} sensor"
  }
}

pub fn Wording.status(
  self,
  state: Controller,
  silent: [Sensor],
  now: MonotonicTime,
  undelivered: Size = 0,
) -> Text {
  var parts: List<Text> = [headline(state)]
  if state.shutoff is not none {
    for floor in state.wet_floors.keys().sorted() { parts.push(@cause(:floor(floor))) }
  }

  for (sensor, ends) in state.warnings() {
    parts.push("WARNING: {@cause(sensor)}, {time_left(ends, now)} left")
  }

  if state.flow.running_since is some(since) {
    parts.push("water running for {length((now - since).round_down(1s))}")
  }

  if state.flow.snoozed_until is some(until) and now < until {
    parts.push("flow alarms snoozed for {time_left(until, now)}")
  }

  for sensor in silent { parts.push("{@name(sensor)} is SILENT") }
  if undelivered > 0 { parts.push("{undelivered.with_noun("alert")} undelivered") }
  "Status: {parts.join("; ")}."
}

// The first part of the status.
fn headline(state: Controller) -> Text {
  claim result.contains("the water is off") == promises.is_off(state)
  claim result.contains("the valve may still be open") == promises.is_no_flow(state)

  match state.shutoff?.progress() {
    none => "watching"
    some(:unconfirmed) => "shutoff UNCONFIRMED"
    some(:no_flow) => "no flow, but the valve may still be open"
    some(:water_off) => "the water is off"
  }
}

fn time_left(until: MonotonicTime, now: MonotonicTime) -> Text {
  length((until - now).round_down(1s))
}

// Writes 30m, and not 30m0s.
pub fn length(span: Duration) -> Text {
  time.format_duration(span).replace("m0s", "m").replace("h0m", "h")
}
