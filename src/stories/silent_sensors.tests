// Stories of devices that are slow, or give no answer.
import server/scenarios { HostProcess, Peers, becomes_true, set_peer, wait }
import ./helpers/house { House, burst_pipe, hold_meter_at }
import ./helpers/lines { no_flow, no_flow_stop, off_stop, quiet_stop, unconfirmed_stop }
import ./helpers/owner { reply_to, says, says_at, stop, type_at, wait_until }
import ./helpers/setup { lifelike_times, recheck_times, short_times, with_guard }

with scenarios
with Peers = House {}

// The valve answers 503 from the start, and so does the meter once it has given NO FLOW.
fn lose_meter_after_no_flow(guard: HostProcess) {
  set_peer("valve", :status(503))
  expect says_at(guard, no_flow, 1.15s)
  wait_until(guard, 1.6s)
  set_peer("meter", :status(503))
  expect says_at(guard, "SILENT: the meter", 1.8s)
}

test "a silent sensor is reported once, shuts nothing off, and is reported when it's back" {
  with_guard(lifelike_times, guard => {
    set_peer("kitchen", each(:stall, :down, :drop, :status(500), :slow(3s)))
    expect says(guard, "SILENT: the kitchen sensor gives no readings", within: 9s)
    wait(1m)
    expect guard.stdout().count("SILENT") == 1 and Peers.close_requests == 0
    guard.type_text("status\n")
    expect says(guard, "Status: watching; the kitchen sensor is SILENT.")

    set_peer("kitchen", :ok)
    expect says(guard, "Readings from the kitchen sensor are back.", within: 5s)
  })
}

test "devices that hang delay neither a warning nor the retries" {
  with_guard(lifelike_times, guard => {
    for name in ["meter", "kitchen", "valve"] { set_peer(name, :stall) }
    burst_pipe("cellar")
    expect says(guard, "WARNING", within: 2.2s) and says(guard, "SHUTTING OFF", within: 30.5s)
    wait(30s)
    expect guard.stdout().count("Asked the valve to close, but it took too long.") == 6
  })
}

test "a sensor that takes all of --timeout is still asked every --poll" {
  Peers.meter_delay = 1h
  with_guard(lifelike_times, guard => {
    wait_until(guard, 20s)
    expect Peers.meter_requests == 10
  })
}

test "a valve that hangs for longer than --retry is asked again meanwhile" {
  with_guard("{lifelike_times} --timeout 12s", guard => {
    set_peer("valve", :stall)
    burst_pipe("cellar")
    expect says(guard, "SHUTTING OFF", within: 33s)

    // The requests go out after 0, 5, 10 and 15 s, and each is given up 12 s later.
    wait(30s)
    expect guard.stdout().count("Asked the valve to close, but it took too long.") == 4
  })
}

test "a valve that closes, but answers later than --timeout, never gives WATER OFF" {
  Peers.wet_floors.add("kitchen")
  Peers.valve_delay = 700ms
  hold_meter_at(7.5)
  with_guard("{short_times} --warning 1s --max-flow 1m", floors: ["kitchen"], guard => {
    too_slow = "Asked the valve to close, but it took too long."
    expect says_at(guard, too_slow, 1.5s)
    wait_until(guard, 1.7s)
    Peers.tap_is_on = false
    expect says_at(guard, no_flow, 1.75s)
    for (elapsed, count) in [(2.55s, 2), (3.6s, 3), (4.65s, 4)] {
      expect says_at(guard, too_slow, elapsed, count)
    }

    wait_until(guard, 4.8s)
    expect stop(guard) == (0, no_flow_stop)
    expect guard.stdout().count("NO FLOW") == 1 and not guard.stdout().contains("WATER OFF")
  })
}

test "a longer --timeout lets a slow floor sensor warn" {
  with_guard("{lifelike_times} --timeout 5s", guard => {
    set_peer("cellar", :slow(3s))
    burst_pipe("cellar")
    expect says(guard, "WARNING: wet floor at cellar", within: 6s)
  })
}

test "a missed reading passes neither for a dry floor nor for a break in the flow" {
  with_guard(lifelike_times, guard => {
    burst_pipe("cellar")
    expect says(guard, "WARNING")
    guard.type_text("cancel\n")
    wait(30s)
    for name in ["meter", "cellar"] { set_peer(name, :down) }
    wait(30s)
    for name in ["meter", "cellar"] { set_peer(name, :ok) }
    expect says(guard, "WARNING: water ran for over 2m", within: 63s)
    expect guard.stdout().count("WARNING: wet floor") == 1
  })
}

test "water that was last seen running warns again after a cancel, though the meter is silent" {
  with_guard(lifelike_times, guard => {
    Peers.tap_is_on = true
    expect says(guard, "WARNING", within: 123s)
    set_peer("meter", :down)
    wait(10s)
    expect reply_to(guard, "cancel") == ["Canceled: the water may run for another 2m."]
    wait(119s)
    expect guard.stdout().count("WARNING") == 1
    expect becomes_true(2s, () => guard.stdout().count("WARNING") == 2)
    expect becomes_true(31s, () => Peers.valve_is_closed)
  })
}

test "a canceled floor whose sensor dies warns again after each cancel, until a shutoff" {
  Peers.wet_floors.add("kitchen")
  with_guard(recheck_times, floors: ["kitchen"], guard => {
    warning = "WARNING: wet floor at kitchen"
    type_at(guard, "cancel", 500ms)
    type_at(guard, "snooze 1h", 700ms)
    wait_until(guard, 1s)
    set_peer("kitchen", :status(503))
    expect says_at(guard, warning, 2.5s, count: 2)
    type_at(guard, "cancel", 3s)
    expect says_at(guard, warning, 5s, count: 3)
    expect says_at(guard, "SHUTTING OFF", 6s) and says(guard, "WATER OFF", within: 200ms)
    type_at(guard, "reset", 6.5s)
    wait_until(guard, 9s)
    expect guard.stdout().count(warning) == 3 and guard.stdout().count("SILENT") == 1
    expect stop(guard) == (0, quiet_stop)
  })
}

test "a canceled floor that read dry before its sensor died doesn't warn again" {
  Peers.wet_floors.add("kitchen")
  with_guard(recheck_times, floors: ["kitchen"], guard => {
    type_at(guard, "cancel", 500ms)
    wait_until(guard, 1s)
    Peers.wet_floors.clear()
    wait_until(guard, 1.5s)
    set_peer("kitchen", :status(503))
    wait_until(guard, 5s)
    expect guard.stdout().count("WARNING") == 1 and Peers.close_requests == 0
  })
}

test "a meter that goes silent after NO FLOW leaves the shutoff unconfirmed until it reads 0" {
  Peers.wet_floors.add("kitchen")
  with_guard(recheck_times, floors: ["kitchen"], guard => {
    lose_meter_after_no_flow(guard)
    wait_until(guard, 3.5s)
    set_peer("valve", :ok)
    expect says_at(guard, "and it accepted", 4s)
    wait_until(guard, 4.6s)
    expect not guard.stdout().contains("WATER OFF")
    expect reply_to(guard, "status")
      == ["Status: shutoff UNCONFIRMED; wet floor at kitchen; the meter is SILENT."]
    expect reply_to(guard, "reset") == ["Can't reset: the shutoff is still unconfirmed."]
    if each(true, false) {
      expect stop(guard) == (3, unconfirmed_stop)
      return
    }

    wait_until(guard, 5.7s)
    expect Peers.close_requests == 2 and not guard.stdout().contains("WATER OFF")
    set_peer("meter", :ok)
    expect says(guard, "WATER OFF", within: 150ms)
    wait(2s)
    expect ["WATER OFF", "NO FLOW", "SHUTTING OFF"].all(text => guard.stdout().count(text) == 1)
    expect Peers.close_requests == 2 and stop(guard) == (0, off_stop)
  })
}

test "a meter that comes back before the valve has accepted gives NO FLOW again" {
  Peers.wet_floors.add("kitchen")
  with_guard(recheck_times, floors: ["kitchen"], guard => {
    lose_meter_after_no_flow(guard)
    wait_until(guard, 5.69s)
    set_peer("meter", :ok)
    expect says_at(guard, no_flow, 5.75s, count: 2)
    wait_until(guard, 6.5s)
    expect stop(guard) == (0, no_flow_stop)
  })
}

test "a meter that goes silent after WATER OFF leaves the water off" {
  Peers.wet_floors.add("kitchen")
  with_guard(recheck_times, floors: ["kitchen"], guard => {
    wait_until(guard, 1.6s)
    set_peer("meter", :status(503))
    wait_until(guard, 3s)
    expect reply_to(guard, "status")
      == ["Status: the water is off; wet floor at kitchen; the meter is SILENT."]
  })
}

test "NO FLOW outlasts a silent floor, and two misses of the meter" {
  Peers.wet_floors.add("kitchen")
  with_guard(recheck_times, floors: ["kitchen"], guard => {
    for name in ["valve", "kitchen"] { set_peer(name, :status(503)) }
    wait_until(guard, 1.6s)
    set_peer("meter", :status(503))
    wait_until(guard, 1.8s)
    expect reply_to(guard, "status") == [
      "Status: no flow, but the valve may still be open; wet floor at kitchen; the kitchen sensor is SILENT.",
    ]
  })
}
