// Stories of a shutoff, from its warning until the water is off.
import server/scenarios { Peers, becomes_true, set_peer, wait }
import ./helpers/house { House, burst_pipe, hold_meter_at }
import ./helpers/lines { no_flow, no_flow_stop, off_stop, quiet_stop, unconfirmed_stop, water_off }
import ./helpers/owner { reply_to, says, says_at, stop, wait_until, without_time }
import ./helpers/setup { lifelike_times, short_times, shortest_times, with_guard }

with scenarios
with Peers = House {}

test "a burst pipe gets a warning, and then the water is shut off" {
  with_guard(lifelike_times, guard => {
    burst_pipe("cellar")
    expect says(
      guard,
      "WARNING: wet floor at cellar. Shutting off in 30s unless you type `cancel`.",
    )
    wait(29s)
    expect Peers.close_requests == 0
    expect says(guard, "WATER OFF", within: 4s)
    wait(1m)
    expect Peers.close_requests == 1 and stop(guard) == (0, off_stop)
  })
}

test "a house with no floor sensors is guarded by its meter" {
  hold_meter_at(7.5)
  with_guard(shortest_times, floors: [], guard => {
    expect without_time(guard.stdout().lines()[0]) == "Watching the meter and 0 floor sensors."
    expect says_at(guard, "WARNING: water ran for over 1s", 1s)
    expect says_at(guard, "SHUTTING OFF", 2.1s)
    wait_until(guard, 2.6s)
    Peers.tap_is_on = false
    expect not guard.stdout().contains("WATER OFF") and says(guard, water_off, within: 150ms)
    wait_until(guard, 3s)
    expect Peers.close_requests == 1 and stop(guard) == (0, off_stop)
  })
}

test "a valve that only says that it closed is asked until the flow stops" {
  with_guard(lifelike_times, guard => {
    Peers.valve_is_jammed = true
    Peers.tap_is_on = true
    expect says(guard, "SHUTTING OFF: water ran for over 2m", within: 153s)
    wait(1m)
    expect Peers.close_requests >= 12 and not guard.stdout().contains("WATER OFF")
    guard.type_text("status\n")
    expect says(guard, "Status: shutoff UNCONFIRMED.")
    Peers.valve_is_jammed = false
    expect says(guard, "WATER OFF", within: 8s)
  })
}

test "a shutoff that drags on is brought up again at each multiple of --remind" {
  with_guard("{lifelike_times} --remind 45s", guard => {
    Peers.valve_is_jammed = true
    burst_pipe("cellar")
    expect says(guard, "SHUTTING OFF", within: 33s)
    for length in ["45s", "1m30s"] {
      reminder = "STILL TRYING: {length} since the shutoff began. Close the main by hand."
      expect not says(guard, reminder, within: 44s) and says(guard, reminder, within: 1.5s)
    }

    Peers.valve_is_jammed = false
    wait(1m)
    expect guard.stdout().count("STILL TRYING") == 2 and stop(guard) == (0, off_stop)
  })
}

test "a silent meter can't confirm a shutoff, and the stop says so" {
  with_guard(lifelike_times, guard => {
    wait(5s)  // The last reading shows no flow.
    set_peer("meter", :stall)
    burst_pipe("cellar")
    wait(1m)
    expect Peers.valve_is_closed and Peers.close_requests >= 5
    expect says(
      guard,
      "SILENT: the meter gives no readings (it took too long). No shutoff can be confirmed.",
    )
    expect stop(guard) == (3, unconfirmed_stop)
  })
}

test "a slow meter's \"no flow\" counts only if it was asked for after the shutoff began" {
  with_guard("{lifelike_times} --timeout 20s", guard => {
    Peers.valve_is_jammed = true
    Peers.wet_floors.add("cellar")
    expect says(guard, "WARNING")
    wait(25s)

    // The meter measures no flow, and the pipe bursts while that answer is on its way.
    Peers.meter_delay = 10s
    stale = Peers.meter_requests + 1
    expect becomes_true(3s, () => Peers.meter_requests == stale) and Peers.close_requests == 0
    Peers.tap_is_on = true
    expect says(guard, "SHUTTING OFF", within: 6s) and Peers.meter_requests == stale

    // The next request comes long before the timeout, so the answer did arrive.
    expect becomes_true(8s, () => Peers.meter_requests > stale)
    wait(20s)
    expect not guard.stdout().contains("WATER OFF") and Peers.close_requests >= 5

    Peers.valve_is_jammed = false
    expect says(guard, "WATER OFF", within: 26s) and stop(guard) == (0, off_stop)
  })
}

test "a valve that was out of reach is asked again, even though nothing flows" {
  with_guard(lifelike_times, guard => {
    set_peer("valve", :down)
    Peers.wet_floors.add("kitchen")
    expect says(guard, "Asked the valve to close, but it can't be reached.", within: 35s)
    expect says(guard, no_flow)
    wait(1m)
    expect guard.stdout().count("Asked the valve to close") == 13

    set_peer("valve", :ok)
    expect becomes_true(6s, () => Peers.valve_is_closed)
    wait(20s)
    expect Peers.close_requests == 1 and stop(guard) == (0, off_stop)
  })
}

test "water that flows again after a confirmed shutoff is shut off again, with no warning" {
  with_guard(lifelike_times, guard => {
    burst_pipe("cellar")
    expect says(guard, "WATER OFF", within: 36s)
    wait(1m)

    Peers.valve_is_jammed = true
    Peers.valve_is_closed = false
    expect says(guard, "SHUTTING OFF AGAIN")
      and becomes_true(500ms, () => Peers.close_requests == 2)
    expect reply_to(guard, "reset") == ["Can't reset: the shutoff is still unconfirmed."]
    wait(22s)
    expect Peers.close_requests == 6
    expect guard.stdout().count("WARNING") == 1 and guard.stdout().count("WATER OFF") == 1

    is_mended = each(false, true)
    Peers.valve_is_jammed = not is_mended
    wait(8s)
    expect guard.stdout().count("WATER OFF") == if is_mended { 2 } else { 1 }
    expect stop(guard) == if is_mended { (0, off_stop) } else { (3, unconfirmed_stop) }
  })
}

test "with no flow, the water is called off only once the valve has accepted a request" {
  Peers.wet_floors.add("kitchen")
  with_guard("{short_times} --warning 2s", guard => {
    set_peer("valve", :status(503))
    wait(2.5s)
    expect not guard.stdout().contains("WATER OFF") and guard.stdout().contains(no_flow)
    wait(1s)
    expect reply_to(guard, "status")
      == ["Status: no flow, but the valve may still be open; wet floor at kitchen."]

    wait(1s)
    set_peer("valve", :ok)
    expect not guard.stdout().contains("WATER OFF") and says(guard, "WATER OFF", within: 1s)
    wait(5s)
    expect guard.stdout().count("NO FLOW") == 1 and guard.stdout().count("WATER OFF") == 1
    expect guard.stdout().count("Asked the valve") == 4 and stop(guard) == (0, off_stop)
  })
}

test "a reset says to check a valve that never accepted a request, and ends the requests" {
  Peers.wet_floors.add("kitchen")
  with_guard("{short_times} --warning 2s", guard => {
    set_peer("valve", :status(503))
    wait(2.5s)
    Peers.wet_floors.clear()
    wait(1s)
    expect reply_to(guard, "reset") == [
      "Reset: watching for leaks again. The valve hasn't accepted a request, so check it by hand.",
    ]
    wait(5s)
    expect guard.stdout().count("Asked the valve") == 2 and not guard.stdout().contains("WATER OFF")
    expect stop(guard) == (0, quiet_stop)
  })
}

test "once water flows again, the valve has to accept anew before the water is called off" {
  Peers.wet_floors.add("kitchen")
  with_guard("{short_times} --warning 2s", guard => {
    wait(3s)
    expect guard.stdout().contains("WATER OFF")
    set_peer("valve", :status(503))
    wait(500ms)
    Peers.valve_is_closed = false
    Peers.tap_is_on = true
    expect says(guard, "SHUTTING OFF AGAIN", within: 200ms)

    wait(1.5s)
    seen = guard.stdout().size
    Peers.tap_is_on = false
    wait(1s)
    expect guard.stdout()[seen..].count(no_flow) == 1 and guard.stdout().count("WATER OFF") == 1
    expect stop(guard) == (0, no_flow_stop)
  })
}

test "a floor that gets wet during a shutoff is announced once each time, and is in the status" {
  Peers.wet_floors.add("kitchen")
  with_guard("{short_times} --warning 2s", guard => {
    cellar_is_wet = "WET: wet floor at cellar, during a shutoff."
    wait(3s)
    expect guard.stdout().contains("WATER OFF") and not guard.stdout().contains("WET")
    Peers.wet_floors.add("cellar")
    expect says(guard, cellar_is_wet, within: 200ms)

    wait(1s)
    set_peer("cellar", :status(503))
    wait(1s)
    set_peer("cellar", :ok)
    wait(1s)
    _ = Peers.wet_floors.swap_remove("cellar")
    wait(1s)
    expect guard.stdout().count("WET") == 1
    Peers.wet_floors.add("cellar")
    expect becomes_true(200ms, () => guard.stdout().count(cellar_is_wet) == 2)

    wait(1s)
    expect reply_to(guard, "status")
      == ["Status: the water is off; wet floor at kitchen; wet floor at cellar."]
    wait(1s)
    guard.type_text("reset\n")
    wait(1.9s)
    expect guard.stdout().count("WARNING: wet floor at kitchen. Shutting off in 2s") == 2
    expect guard.stdout().count("WARNING: wet floor at cellar. Shutting off in 2s") == 1
    expect guard.stdout().count("WET") == 2 and Peers.close_requests == 1
  })
}
