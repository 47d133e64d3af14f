import ./times { at }

const policy = Policy {
  max_flow: 30m,
  trickle: 0.0,
  warning: 1m,
  recheck: 15m,
  retry: 5s,
  remind: 2m,
}

const words = Wording { policy, floor_names: ["kitchen", "cellar"], has_phone: false }

fn worded(notice: Notice) -> Text { words.notice(notice) }

// The claims stop at which notice is given, so each one's words are checked here.
test worded {
  :warning(:meter)         => "WARNING: water ran for over 30m. Shutting off in 1m unless you type `cancel` or `snooze 2h`."
  :warning(:floor(1))      => "WARNING: wet floor at cellar. Shutting off in 1m unless you type `cancel`."
  :canceled(:meter)        => "Canceled: the water may run for another 30m."
  :canceled(:floor(1))     => "Canceled: cellar will warn again if it's still wet in 15m."
  :nothing_to_cancel       => "There's no warning to cancel."
  :no_such_warning         => "There's no such warning to cancel."
  :snoozed(2h)             => "Flow alarms are snoozed for 2h. A wet floor still warns."
  :warning_postponed       => "The flow warning is postponed until the snooze ends."
  :snooze_ended            => "The snooze is ended."
  :not_snoozed             => "There's no snooze to end."
  :shutting_off(:meter)    => "SHUTTING OFF: water ran for over 30m, and nobody canceled."
  :shutting_off(:floor(0)) => "SHUTTING OFF: wet floor at kitchen, and nobody canceled."
  :still_trying(4m)        => "STILL TRYING: 4m since the shutoff began. Close the main by hand."
  :too_late                => "Too late: the shutoff has begun. Once the water is off, you can type `reset`."
  :wet_during_shutoff(1)   => "WET: wet floor at cellar, during a shutoff."
  :no_flow                 => "NO FLOW: a fresh reading shows none, but the valve may still be open. Still asking it to close."
  :water_off               => "WATER OFF: a fresh reading shows no flow. Type `reset` before you open the valve."
  :flowing_again           => "SHUTTING OFF AGAIN: water is flowing, so the shutoff is unconfirmed."
  :was_reset               => "Reset: watching for leaks again. You can open the valve."
  :was_reset_at_no_flow    => "Reset: watching for leaks again. The valve hasn't accepted a request, so check it by hand."
  :nothing_to_reset        => "There's no shutoff to reset."
  :not_off_yet             => "Can't reset: the shutoff is still unconfirmed."
}

test "the status has each warning, the flow, the snooze and the silent sensors" {
  var state = Controller(policy, 2)
  expect words.status(state, [], at(0s)) == "Status: watching."

  _ = state.step(:meter_read(8.0, at(0s)), at(0s))
  _ = state.step(:snooze(2h), at(0s))
  _ = state.step(:floor_read(1, true), at(5m))
  expect words.status(state, [:floor(0)], at(5m + 10s))
    == "Status: watching; WARNING: wet floor at cellar, 50s left; water running for 5m10s; "
      + "flow alarms snoozed for 1h54m50s; the kitchen sensor is SILENT."

  _ = state.step(:resume, at(6m))
  expect words.status(state, [], at(6m)) == "Status: shutoff UNCONFIRMED; wet floor at cellar."
  _ = state.step(:meter_read(0.0, at(7m)), at(7m))
  expect words.status(state, [], at(7m))
    == "Status: no flow, but the valve may still be open; wet floor at cellar."
  _ = state.step(:valve_accepted(at(6m)), at(7m))
  expect words.status(state, [], at(7m)) == "Status: the water is off; wet floor at cellar."
}

test "during a shutoff the wet floors come second in the status, in the command line's order" {
  var state = Controller(policy, 2)
  _ = state.step(:snooze(2h), at(0s))
  for floor in [1, 0] { _ = state.step(:floor_read(floor, true), at(0s)) }
  _ = state.step(:tick, at(1h))
  expect words.status(state, [:floor(0)], at(1h))
    == "Status: shutoff UNCONFIRMED; wet floor at kitchen; wet floor at cellar; "
      + "flow alarms snoozed for 1h; the kitchen sensor is SILENT."

  _ = state.step(:floor_read(1, false), at(2h))
  expect words.status(state, [], at(2h)) == "Status: shutoff UNCONFIRMED; wet floor at kitchen."
}

test "undelivered alerts come last in the status" {
  state = Controller(policy, 2)
  expect words.status(state, [:meter], at(0s), undelivered: 1)
    == "Status: watching; the meter is SILENT; 1 alert undelivered."
}

test "lengths of time are written as the owner would type them" {
  expect [500ms, 10s, 1m, 90s, 30m, 2h, 90m, 1h + 5s].map(length)
    == ["500ms", "10s", "1m", "1m30s", "30m", "2h", "1h30m", "1h5s"]
}
