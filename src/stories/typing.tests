// Stories of what the owner types.
import server/scenarios { Peers, becomes_true, wait }
import /src/commands
import ./helpers/house { House, burst_pipe, hold_meter_at }
import ./helpers/lines { quiet_stop }
import ./helpers/owner { reply_to, says, says_at, stop, type_at, wait_until }
import ./helpers/setup { lifelike_times, short_times, shortest_times, with_guard }

with scenarios
with Peers = House {}

test "a canceled warning leaves the water on" {
  with_guard(lifelike_times, guard => {
    Peers.wet_floors.add("kitchen")
    expect says(guard, "WARNING")
    guard.type_text("cancel\n")
    expect says(guard, "Canceled: kitchen will warn again if it's still wet in 15m.")
    wait(2m)
    expect Peers.close_requests == 0 and stop(guard) == (0, quiet_stop)
  })
}

test "a cancel answers for the flow first, and then for the floors in the command line's order" {
  Peers.wet_floors.add("cellar")
  hold_meter_at(7.5)
  with_guard("{short_times} --warning 5s --max-flow 1s", guard => {
    wait_until(guard, 500ms)
    Peers.wet_floors.add("kitchen")
    wait_until(guard, 1.5s)
    expect reply_to(guard, "cancel") == [
      "Canceled: the water may run for another 1s.",
      "Canceled: kitchen will warn again if it's still wet in 15m.",
      "Canceled: cellar will warn again if it's still wet in 15m.",
    ]
  })
}

test "a floor that stays wet warns again after --recheck, with a whole new countdown" {
  with_guard("{lifelike_times} --recheck 45s", guard => {
    Peers.wet_floors.add("cellar")
    expect says(guard, "WARNING")
    wait(10s)
    expect reply_to(guard, "cancel")
      == ["Canceled: cellar will warn again if it's still wet in 45s."]
    wait(44s)
    expect guard.stdout().count("WARNING") == 1
    expect becomes_true(3s, () => guard.stdout().count("WARNING: wet floor at cellar") == 2)
    wait(29s)
    expect Peers.close_requests == 0
    expect says(guard, "SHUTTING OFF: wet floor at cellar") and says(guard, "WATER OFF")
    expect Peers.valve_is_closed
  })
}

test "a pool can be filled during a snooze, but not for longer" {
  with_guard(lifelike_times, guard => {
    guard.type_text("snooze 4m\n")
    Peers.tap_is_on = true
    wait(239s)
    expect not guard.stdout().contains("WARNING")
    expect says(guard, "WARNING: water ran for over 2m.")
    expect says(guard, "WATER OFF", within: 34s)
  })
}

test "resume ends a snooze, and the postponed warning gets a whole new countdown" {
  with_guard(lifelike_times, guard => {
    Peers.tap_is_on = true
    expect says(guard, "WARNING", within: 123s)
    expect reply_to(guard, "snooze 2h") == [
      "Flow alarms are snoozed for 2h. A wet floor still warns.",
      "The flow warning is postponed until the snooze ends.",
    ]

    wait(1m)
    expect reply_to(guard, "resume") == [
      "The snooze is ended.",
      "WARNING: water ran for over 2m. Shutting off in 30s unless you type `cancel` or `snooze 2h`.",
    ]
    expect reply_to(guard, "resume") == ["There's no snooze to end."]
    wait(29s)
    expect Peers.close_requests == 0
    expect says(guard, "WATER OFF", within: 4s) and Peers.valve_is_closed
  })
}

test "a wet floor shuts off the water during a snooze, and a reset starts the watch again" {
  with_guard(lifelike_times, guard => {
    guard.type_text("snooze 2h\n")
    expect says(guard, "snoozed for 2h")
    burst_pipe("cellar")
    expect says(guard, "WARNING") and says(guard, "WATER OFF", within: 34s)

    Peers.wet_floors.clear()
    guard.type_text("reset\n")
    expect says(guard, "Reset")
    Peers.valve_is_closed = false
    wait(1m)
    expect Peers.close_requests == 1 and stop(guard) == (0, quiet_stop)
  })
}

test "a new snooze replaces a longer one" {
  hold_meter_at(7.5)
  with_guard(shortest_times, floors: ["kitchen"], guard => {
    type_at(guard, "snooze 1h", 300ms)
    type_at(guard, "snooze 2s", 500ms)
    expect says_at(guard, "WARNING: water ran for over 1s", 2.5s)
    expect guard.stdout().count("WARNING") == 1
  })
}

test "a snooze outlasts a shutoff and its reset, unless a resume ends it meanwhile" {
  Peers.wet_floors.add("kitchen")
  hold_meter_at(0.0)
  with_guard(shortest_times, floors: ["kitchen"], guard => {
    type_at(guard, "snooze 4s", 300ms)
    expect says_at(guard, "WATER OFF", 1.05s)
    wait_until(guard, 1.5s)
    Peers.wet_floors.clear()
    wait_until(guard, 1.7s)
    resumes = each(false, true)
    if resumes { expect reply_to(guard, "resume") == ["The snooze is ended."] }
    type_at(guard, "reset", 2s)
    wait_until(guard, 2.2s)
    Peers.tap_rate = 7.5
    expect says_at(guard, "WARNING: water ran for over 1s", if resumes { 3.25s } else { 4.3s })
  })
}

test "neither a slip nor the end of input stops a shutoff" {
  with_guard(lifelike_times, guard => {
    burst_pipe("cellar")
    expect says(guard, "WARNING")
    guard.type_bytes(concat(["cancle\n\n", [0xff], "\n"]))
    guard.close_input()
    expect says(guard, "Input has ended.") and guard.stdout().count("You can type `cancel`") == 3
    expect says(guard, "WATER OFF", within: 34s)
  })
}

test "a line can have 4,096 bytes, counting its line end, and no more" {
  Peers.wet_floors.add("kitchen")
  with_guard(shortest_times, floors: ["kitchen"], guard => {
    wait_until(guard, 300ms)
    expect reply_to(guard, "cancel".pad_end(4096)) == [commands.help]
    wait_until(guard, 600ms)
    expect reply_to(guard, "cancel".pad_end(4095))
      == ["Canceled: kitchen will warn again if it's still wet in 15m."]
    wait_until(guard, 2s)
    expect Peers.close_requests == 0
  })
}

test "a line that goes on and on isn't kept, and the next one is obeyed" {
  with_guard(lifelike_times, guard => {
    burst_pipe("cellar")
    expect says(guard, "WARNING")

    // Only a program that kept all of this could tell that it's a command.
    expect reply_to(guard, " ".repeat(200_000) + "cancel") == [commands.help]
    expect reply_to(guard, "cancel")
      == ["Canceled: cellar will warn again if it's still wet in 15m."]
  })
}

test "a flood of commands doesn't keep a stop waiting" {
  with_guard(lifelike_times, guard => {
    guard.type_text("status\n".repeat(900))
    guard.signal(:term)
    expect guard.wait_for_exit(5s) == 0
    expect guard.stdout().count("Status") < 10
  })
}

test "the water is shut off even if nobody is reading the output" {
  with_guard(lifelike_times, guard => {
    guard.close_output()
    burst_pipe("cellar")
    expect becomes_true(33s, () => Peers.valve_is_closed) and guard.exit_code() is none
  })
}
