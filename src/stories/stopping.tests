// Stories of a stop, with its last line and its exit code.
import server/scenarios { Peers, set_peer, wait }
import ./helpers/house { House, burst_pipe }
import ./helpers/lines { no_flow, no_flow_stop, quiet_stop, unconfirmed_stop, warning_stop }
import ./helpers/owner { says, stop }
import ./helpers/setup { lifelike_times, with_guard }

with scenarios
with Peers = House {}

test "each signal stops it cleanly, even while a device hangs" {
  with_guard(lifelike_times, guard => {
    set_peer("kitchen", :stall)
    wait(3s)
    guard.signal(each(:int, :term, :hup))
    expect guard.wait_for_exit(1s) == 0 and guard.stdout().ends_with("{quiet_stop}\n")
  })
}

test "a stop during a warning says that the water was left on" {
  with_guard(lifelike_times, guard => {
    burst_pipe("cellar")
    expect says(guard, "WARNING")
    expect stop(guard) == (0, warning_stop) and Peers.close_requests == 0
  })
}

test "a stop says that the valve may still be open if it never accepted a request" {
  with_guard(lifelike_times, guard => {
    set_peer("valve", each(:down, :stall, :status(500), :status(302)))
    Peers.wet_floors.add("kitchen")
    expect says(guard, no_flow, within: 36s)
    expect stop(guard) == (0, no_flow_stop) and not Peers.valve_is_closed
  })
}

test "a stop lets a request to the valve finish" {
  with_guard(lifelike_times, guard => {
    set_peer("valve", :slow(1.5s))
    burst_pipe("cellar")
    expect says(guard, "SHUTTING OFF", within: 33s)
    expect stop(guard) == (3, unconfirmed_stop)
    expect guard.stdout().contains("Asked the valve to close, and it accepted.")
  })
}

test "a request that's accepted only after the stop doesn't change the last line" {
  with_guard("{lifelike_times} --timeout 5s", guard => {
    set_peer("valve", :slow(4s))
    Peers.wet_floors.add("kitchen")
    expect says(guard, no_flow, within: 36s) and stop(guard) == (0, no_flow_stop)
    expect guard.stdout().contains("Asked the valve to close, and it accepted.")
  })
}
