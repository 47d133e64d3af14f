import ./times { at }

test "the status has each warning, the flow, the snooze and the silent sensors" {
  policy = Policy { max_flow: 30m, warning: 1m, recheck: 15m, retry: 5s }
  words = Wording { policy, floor_names: ["kitchen", "cellar"] }
  var state = Controller(policy, 2)
  expect words.status(state, [], at(0s)) == "Status: watching."

  _ = state.step(:meter_read(true, at(0s)), at(0s))
  _ = state.step(:snooze(2h), at(0s))
  _ = state.step(:floor_read(1, true), at(5m))
  expect words.status(state, [:floor(0)], at(5m + 10s))
    == "Status: watching; WARNING: wet floor at cellar, 50s left; water running for 5m10s; "
      + "flow alarms snoozed for 1h54m50s; the kitchen sensor is SILENT."

  _ = state.step(:resume, at(6m))
  expect words.status(state, [], at(6m)) == "Status: shutoff UNCONFIRMED."
  _ = state.step(:meter_read(false, at(7m)), at(7m))
  expect words.status(state, [], at(7m)) == "Status: the water is off."
}

test "lengths of time are written as the owner would type them" {
  expect [500ms, 10s, 1m, 90s, 30m, 2h, 90m, 1h + 5s].map(length)
    == ["500ms", "10s", "1m", "1m30s", "30m", "2h", "1h30m", "1h5s"]
}
