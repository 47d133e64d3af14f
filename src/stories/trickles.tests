// Stories of water that runs no faster than --trickle.
import server/scenarios { HostProcess, Peers }
import ./helpers/house { House, hold_meter_at }
import ./helpers/lines { quiet_stop, unconfirmed_stop, warning_stop }
import ./helpers/owner { reply_to, says, says_at, stop, time_of, wait_until, without_time }
import ./helpers/setup { flow_times, with_guard }

with scenarios
with Peers = House {}

const flow_warning = "WARNING: water ran for over 1s"

fn set_meter(guard: HostProcess, rate: F64, from: Duration) {
  wait_until(guard, from)
  Peers.tap_rate = rate
}

test "a trickle, even of exactly --trickle, is neither timed nor missed" {
  hold_meter_at(0.2)
  with_guard("{flow_times} --trickle 0.3", guard => {
    set_meter(guard, 0.3, from: 2s)
    wait_until(guard, 4s)
    expect reply_to(guard, "status") == ["Status: watching."]
    wait_until(guard, 5s)
    expect not guard.stdout().contains("WARNING") and not guard.stdout().contains("SILENT")
    expect Peers.close_requests == 0 and stop(guard) == (0, quiet_stop)
  })
}

test "water that's above --trickle warns, and by default any water is" {
  (rate, options) = each((0.31, "--trickle 0.3"), (0.2, ""), (0.2, "--trickle 0"))
  hold_meter_at(rate)
  with_guard("{flow_times} {options}", guard => {
    expect says_at(guard, flow_warning, 1s)
    wait_until(guard, 2s)
    expect stop(guard) == (0, warning_stop)
  })
}

test "after a trickle, running water is timed from zero" {
  hold_meter_at(7.5)
  with_guard("{flow_times} --trickle 0.3", guard => {
    set_meter(guard, 0.2, from: 700ms)
    set_meter(guard, 7.5, from: 1.5s)
    expect says_at(guard, flow_warning, 2.5s)
    wait_until(guard, 3s)
    expect stop(guard) == (0, warning_stop)
  })
}

test "a flow warning goes on counting down through a trickle" {
  hold_meter_at(7.5)
  with_guard("{flow_times} --trickle 0.3", guard => {
    expect says_at(guard, flow_warning, 1s)
    set_meter(guard, 0.2, from: 1.5s)
    wait_until(guard, 2.5s)
    expect reply_to(guard, "status") == ["Status: watching; {flow_warning}, 1s left."]
    set_meter(guard, 7.5, from: 3s)
    expect says_at(guard, "SHUTTING OFF", 4s)
    set_meter(guard, 0.0, from: 4.5s)
    expect not guard.stdout().contains("WATER OFF") and says(guard, "WATER OFF", within: 250ms)
    expect guard.stdout().count("WARNING: water ran for over 1s. Shutting off") == 1
  })
}

test "a snooze that ends during a trickle brings no warning, and a wet floor still does" {
  hold_meter_at(7.5)
  with_guard("{flow_times} --trickle 0.3", guard => {
    wait_until(guard, 500ms)
    guard.type_text("snooze 2s\n")
    set_meter(guard, 0.2, from: 1.5s)
    wait_until(guard, 3s)
    Peers.wet_floors.add("kitchen")
    expect says(guard, "WARNING: wet floor at kitchen", within: 150ms)
    wait_until(guard, 3.5s)
    expect reply_to(guard, "cancel")
      == ["Canceled: kitchen will warn again if it's still wet in 15m."]
    wait_until(guard, 7s)
    expect guard.stdout().count("WARNING") == 1 and Peers.close_requests == 0
  })
}

test "a negative reading is a miss, and not a trickle" {
  hold_meter_at(-0.1)
  with_guard("{flow_times} --trickle 0.3", guard => {
    silent = "SILENT: the meter gives no readings (its answer can't be understood). "
      + "No shutoff can be confirmed."
    wait_until(guard, 1s)
    lines = guard.stdout().lines()
    expect lines.size == 3 and without_time(lines[2]) == silent

    // That's the third reading, as the meter's turn comes after the two floors'.
    expect 266ms <= time_of(lines[2]) - time_of(lines[0]) < 316ms
  })
}

test "a trickle confirms no shutoff, and undoes one that was confirmed" {
  Peers.wet_floors.add("kitchen")
  hold_meter_at(0.2)
  with_guard("{flow_times} --trickle 0.3", guard => {
    wait_until(guard, 6.5s)
    expect reply_to(guard, "status") == ["Status: shutoff UNCONFIRMED; wet floor at kitchen."]
    expect Peers.close_requests == 4 and not guard.stdout().contains("NO FLOW")
    set_meter(guard, 0.0, from: 6.6s)
    expect not guard.stdout().contains("WATER OFF") and says(guard, "WATER OFF", within: 250ms)

    set_meter(guard, 0.2, from: 8s)
    expect says(guard, "SHUTTING OFF AGAIN", within: 250ms)
    expect stop(guard) == (3, unconfirmed_stop) and Peers.close_requests == 5
  })
}
