// Stories of what the owner types.
import server/scenarios { Peers, becomes_true, wait }
import /src/commands
import ./helpers/house { House, burst_pipe }
import ./helpers/lines { quiet_stop }
import ./helpers/owner { reply_to, says, stop }
import ./helpers/setup { lifelike_times, with_guard }

with scenarios
with Peers = House {}

test "a canceled warning leaves the water on" {
  with_guard(lifelike_times, guard => {
    Peers.wet_floors.add("kitchen")
    expect says(guard, "WARNING")
    guard.type_text("cancel\n")
    expect says(guard, "Canceled: kitchen will warn again if it's still wet in 15m.")
    wait(2m)
    expect Peers.close_requests == 0 and stop(guard) == (0, quiet_stop)
  })
}

test "a floor that stays wet warns again after --recheck, with a whole new countdown" {
  with_guard("{lifelike_times} --recheck 45s", guard => {
    Peers.wet_floors.add("cellar")
    expect says(guard, "WARNING")
    wait(10s)
    expect reply_to(guard, "cancel")
      == ["Canceled: cellar will warn again if it's still wet in 45s."]
    wait(44s)
    expect guard.stdout().count("WARNING") == 1
    expect becomes_true(3s, () => guard.stdout().count("WARNING: wet floor at cellar") == 2)
    wait(29s)
    expect Peers.close_requests == 0
    expect says(guard, "SHUTTING OFF: wet floor at cellar") and says(guard, "WATER OFF")
    expect Peers.valve_is_closed
  })
}

test "a pool can be filled during a snooze, but not for longer" {
  with_guard(lifelike_times, guard => {
    guard.type_text("snooze 4m\n")
    Peers.tap_is_on = true
    wait(239s)
    expect not guard.stdout().contains("WARNING")
    expect says(guard, "WARNING: water ran for over 2m.")
    expect says(guard, "WATER OFF", within: 34s)
  })
}

test "resume ends a snooze, and the postponed warning gets a whole new countdown" {
  with_guard(lifelike_times, guard => {
    Peers.tap_is_on = true
    expect says(guard, "WARNING", within: 123s)
    expect reply_to(guard, "snooze 2h") == [
      "Flow alarms are snoozed for 2h. A wet floor still warns.",
      "The flow warning is postponed until the snooze ends.",
    ]

    wait(1m)
    expect reply_to(guard, "resume") == [
      "The snooze is ended.",
      "WARNING: water ran for over 2m. Shutting off in 30s unless you type `cancel` or `snooze 2h`.",
    ]
    expect reply_to(guard, "resume") == ["There's no snooze to end."]
    wait(29s)
    expect Peers.close_requests == 0
    expect says(guard, "WATER OFF", within: 4s) and Peers.valve_is_closed
  })
}

test "a wet floor shuts off the water during a snooze, and a reset starts the watch again" {
  with_guard(lifelike_times, guard => {
    guard.type_text("snooze 2h\n")
    expect says(guard, "snoozed for 2h")
    burst_pipe("cellar")
    expect says(guard, "WARNING") and says(guard, "WATER OFF", within: 34s)

    Peers.wet_floors.clear()
    guard.type_text("reset\n")
    expect says(guard, "Reset")
    Peers.valve_is_closed = false
    wait(1m)
    expect Peers.close_requests == 1 and stop(guard) == (0, quiet_stop)
  })
}

test "neither a slip nor the end of input stops a shutoff" {
  with_guard(lifelike_times, guard => {
    burst_pipe("cellar")
    expect says(guard, "WARNING")
    guard.type_bytes(concat(["cancle\n\n", [0xff], "\n"]))
    guard.close_input()
    expect says(guard, "Input has ended.") and guard.stdout().count("You can type `cancel`") == 3
    expect says(guard, "WATER OFF", within: 34s)
  })
}

test "a line that goes on and on isn't kept, and the next one is obeyed" {
  with_guard(lifelike_times, guard => {
    burst_pipe("cellar")
    expect says(guard, "WARNING")

    // Only a program that kept all of this could tell that it's a command.
    expect reply_to(guard, " ".repeat(200_000) + "cancel") == [commands.help]
    expect reply_to(guard, "cancel")
      == ["Canceled: cellar will warn again if it's still wet in 15m."]
  })
}

test "a flood of commands doesn't keep a stop waiting" {
  with_guard(lifelike_times, guard => {
    guard.type_text("status\n".repeat(900))
    guard.signal(:term)
    expect guard.wait_for_exit(5s) == 0
    expect guard.stdout().count("Status") < 10
  })
}

test "the water is shut off even if nobody is reading the output" {
  with_guard(lifelike_times, guard => {
    guard.close_output()
    burst_pipe("cellar")
    expect becomes_true(33s, () => Peers.valve_is_closed) and guard.exit_code() is none
  })
}
