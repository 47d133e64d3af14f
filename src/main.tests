// These tests run the real main against a fake house, on a simulated network and clock.
import sim
import system { FakeEnv }
import tasks
import server/scenarios { Peers, peer_address, run_command, set_peer, set_peer_deadline, wait }
import ./stories/helpers/house { House, burst_pipe }
import ./stories/helpers/lines {
  no_flow, no_such_warning, quiet_stop, too_late, unconfirmed_stop, unheard_stop, warning_stop,
}
import ./stories/helpers/owner { says, send, stop, wait_until, without_time }
import ./stories/helpers/setup { lifelike_times, listening, notifying, reminder_times, with_guard }

with scenarios
with Peers = House {}

// ## Starting and stopping

test "each signal stops it cleanly, even while a device hangs" {
  with_guard(lifelike_times, guard => {
    set_peer("kitchen", :stall)
    wait(3s)
    guard.signal(each(:int, :term, :hup))
    expect guard.wait_for_exit(1s) == 0 and guard.stdout().ends_with("{quiet_stop}\n")
  })
}

test "a stop during a warning says that the water was left on" {
  with_guard(lifelike_times, guard => {
    burst_pipe("cellar")
    expect says(guard, "WARNING")
    expect stop(guard) == (0, warning_stop) and Peers.close_requests == 0
  })
}

test "a stop says that the valve may still be open if it never accepted a request" {
  with_guard(lifelike_times, guard => {
    set_peer("valve", each(:down, :stall, :status(500), :status(302)))
    Peers.wet_floors.add("kitchen")
    expect says(guard, no_flow, within: 36s)
    expect stop(guard) == (0, unheard_stop) and not Peers.valve_is_closed
  })
}

test "--poll and --retry set how often the devices are asked" {
  with_guard("{lifelike_times} --poll 10s --retry 3s", guard => {
    Peers.valve_is_jammed = true
    burst_pipe("cellar")
    expect says(guard, "SHUTTING OFF", within: 41s)
    wait(1s)
    readings = Peers.meter_requests
    wait(31s)
    expect Peers.meter_requests == readings + 3 and Peers.close_requests == 11
  })
}

test "the defaults are the ones that the owner is told of" {
  with Env = FakeEnv { arguments: ["--meter", "http://m", "--valve", "http://v"] } {
    home = read_home()
    expect home.policy
      == Policy { max_flow: 30m, trickle: 0.0, warning: 1m, recheck: 15m, retry: 5s, remind: 2m }
    expect home.poll == 2s
  }
}

test "a wrong command line is refused" {
  scenarios.run(main, autostart: false, () => {
    (arguments, message) = each(
      ("--meter http://m", "--valve"),
      ("--meter m --valve http://v", "--meter needs an address"),
      ("--meter http://m --valve http://v --floor a b", "--floor needs an address"),
      ("--meter http://m --valve http://v --notify n", "--notify needs an address"),
      ("--meter http://m --valve http://v --warning 0s", "has to be longer than 0s"),
      ("--meter http://m --valve http://v --floor a http://a --floor a http://b", "the same name"),
    )
    run = run_command(arguments)
    expect run.exit_code == 2 and run.stderr.contains(message)
  })
}

test "a --trickle that's no number of 0 or more gives a reason, before any watching" {
  scenarios.run(main, autostart: false, () => {
    rate = each("-1", "-0.001", "lots", "NaN", "inf", "1e999", "0,3")
    run = run_command(
      "--meter {peer_address("meter")} --valve {peer_address("valve")} --trickle {rate}"
    )
    expect run.exit_code == 2 and run.stdout == "" and run.stderr.contains("--trickle")
    expect Peers.meter_requests == 0 and Peers.close_requests == 0
  })
}

// ## Faults

test "whatever the network does, the water is never called off while it runs, and ends up off" {
  set_time_limit(120s)
  with_guard(lifelike_times, guard => {
    Peers.valve_is_jammed = true
    burst_pipe("cellar")

    // Nothing starts the controller again once it has been killed, so those faults are left out.
    simulate(except: [:crash, :power_loss], () => {
      for name in ["meter", "cellar", "valve"] { set_peer(name, :flaky(40)) }
      wait(29s)
      expect Peers.close_requests == 0
      wait(20s)
    })

    expect not guard.stdout().contains("WATER OFF")

    Peers.valve_is_jammed = false
    for name in ["meter", "cellar", "valve"] { set_peer(name, :ok) }
    expect says(guard, "WATER OFF", within: 2m) and Peers.valve_is_closed
  })
}

test "whatever the network does, every alert arrives in order, and a repeat is unchanged" {
  set_time_limit(120s)
  burst_pipe("kitchen")
  Peers.valve_is_jammed = true
  with_guard("{reminder_times} {notifying()}", guard => {
    set_peer_deadline("alerts", 400ms)  // It doesn't act on a request that the guard has given up.
    simulate(except: [:crash, :power_loss], () => {
      set_peer("alerts", :flaky(40))
      wait(2.5s)
      Peers.tap_is_on = false
      wait(2s)
    })

    set_peer("alerts", :ok)
    wait(10s)
    _ = stop(guard)
    var arrived = copy Peers.alerts
    arrived.dedup()
    expect arrived.map(alert => alert.0) == List.filled_by(arrived.size, place => place + 1)
    expect arrived.map(alert => copy alert.1.cut(' ').0).is_sorted()
    for opening in ["Watching", "WARNING", "SHUTTING OFF:", "WATER OFF", "Stopped"] {
      expect arrived.count(alert => without_time(alert.1).starts_with(opening)) == 1
    }
  })
}

test "when a cancel races the countdown, the owner is told truly which won" {
  set_time_limit(120s)
  with_guard(lifelike_times, guard => {
    burst_pipe("cellar")
    expect says(guard, "WARNING")
    wait(29.5s + 100ms * Sim.below(10))
    simulate(only: [], () => {
      guard.type_text("cancel\n")
      wait(5s)
    })

    expect guard.stdout().contains("Canceled") == (Peers.close_requests == 0)
    expect guard.stdout().contains("Too late") == Peers.valve_is_closed
  })
}

test "when phones and the keyboard race each other and the countdown, each gets its own answer" {
  set_time_limit(120s)
  burst_pipe("kitchen")
  Peers.valve_is_jammed = true
  with_guard("{reminder_times} {notifying()} {listening}", guard => {
    wait_until(guard, 1.99s + 2ms * Sim.below(10))
    sent = ["cancel 2", "status", "cancel 2", "resume"]
    answers = simulate(only: [], () => {
      guard.type_text("cancel 2\n")
      tasks.map(sent, command => send(command))
    })

    wait(1s)
    expect answers.all(answer => answer.0 == 200 and answer.1.size == 1)
    expect answers[1].1[0].starts_with("Status") and answers[3].1 == ["There's no snooze to end."]
    is_shut_off = Peers.close_requests > 0
    for (_, lines) in [answers[0], answers[2]] {
      expect (lines == [too_late]) == is_shut_off
      expect is_shut_off or lines == [no_such_warning] or lines[0].starts_with("Canceled: kitchen")
    }

    expect guard.stdout().count("Canceled") == if is_shut_off { 0 } else { 1 }
    expect guard.stdout().count(no_such_warning) == if is_shut_off { 0 } else { 2 }
  })
}

test "when a stop races the countdown, the last line says whether the valve was asked" {
  set_time_limit(120s)
  with_guard(lifelike_times, guard => {
    Peers.valve_is_jammed = true
    burst_pipe("cellar")
    expect says(guard, "WARNING")
    wait(29.5s + 100ms * each(0..10))
    ending = simulate(only: [], () => stop(guard))
    expect ending
      == if Peers.close_requests == 0 { (0, warning_stop) } else { (3, unconfirmed_stop) }
  })
}

test "a stop lets a request to the valve finish" {
  with_guard(lifelike_times, guard => {
    set_peer("valve", :slow(1.5s))
    burst_pipe("cellar")
    expect says(guard, "SHUTTING OFF", within: 33s)
    expect stop(guard) == (3, unconfirmed_stop)
    expect guard.stdout().contains("Asked the valve to close, and it accepted.")
  })
}

test "a request that's accepted only after the stop doesn't change the last line" {
  with_guard("{lifelike_times} --timeout 5s", guard => {
    set_peer("valve", :slow(4s))
    Peers.wet_floors.add("kitchen")
    expect says(guard, no_flow, within: 36s) and stop(guard) == (0, unheard_stop)
    expect guard.stdout().contains("Asked the valve to close, and it accepted.")
  })
}
