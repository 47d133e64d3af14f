// Stories that are played many times, with network faults or the tasks in another order.
import sim
import tasks
import server/scenarios { Peers, set_peer, set_peer_deadline, wait }
import ./helpers/house { House, burst_pipe }
import ./helpers/lines { no_such_warning, too_late, unconfirmed_stop, warning_stop }
import ./helpers/owner { says, send, stop, wait_until, without_time }
import ./helpers/setup { lifelike_times, listening, notifying, reminder_times, with_guard }

with scenarios
with Peers = House {}

test "whatever the network does, the water is never called off while it runs, and ends up off" {
  set_time_limit(120s)
  with_guard(lifelike_times, guard => {
    Peers.valve_is_jammed = true
    burst_pipe("cellar")

    // Nothing starts the controller again once it has been killed, so those faults are left out.
    simulate(except: [:crash, :power_loss], () => {
      for name in ["meter", "cellar", "valve"] { set_peer(name, :flaky(40)) }
      wait(29s)
      expect Peers.close_requests == 0
      wait(20s)
    })

    expect not guard.stdout().contains("WATER OFF")

    Peers.valve_is_jammed = false
    for name in ["meter", "cellar", "valve"] { set_peer(name, :ok) }
    expect says(guard, "WATER OFF", within: 2m) and Peers.valve_is_closed
  })
}

test "whatever the network does, every alert arrives in order, and a repeat is unchanged" {
  set_time_limit(120s)
  burst_pipe("kitchen")
  Peers.valve_is_jammed = true
  with_guard("{reminder_times} {notifying()}", guard => {
    set_peer_deadline("alerts", 400ms)  // It doesn't act on a request that the guard has given up.
    simulate(except: [:crash, :power_loss], () => {
      set_peer("alerts", :flaky(40))
      wait(2.5s)
      Peers.tap_is_on = false
      wait(2s)
    })

    set_peer("alerts", :ok)
    wait(10s)
    _ = stop(guard)
    var arrived = copy Peers.alerts
    arrived.dedup()
    expect arrived.map(alert => alert.0) == List.filled_by(arrived.size, place => place + 1)
    expect arrived.map(alert => copy alert.1.cut(' ').0).is_sorted()
    for opening in ["Watching", "WARNING", "SHUTTING OFF:", "WATER OFF", "Stopped"] {
      expect arrived.count(alert => without_time(alert.1).starts_with(opening)) == 1
    }
  })
}

test "when a cancel races the countdown, the owner is told truly which won" {
  set_time_limit(120s)
  with_guard(lifelike_times, guard => {
    burst_pipe("cellar")
    expect says(guard, "WARNING")
    wait(29.5s + 100ms * Sim.below(10))
    simulate(only: [], () => {
      guard.type_text("cancel\n")
      wait(5s)
    })

    expect guard.stdout().contains("Canceled") == (Peers.close_requests == 0)
    expect guard.stdout().contains("Too late") == Peers.valve_is_closed
  })
}

test "when phones and the keyboard race each other and the countdown, each gets its own answer" {
  set_time_limit(120s)
  burst_pipe("kitchen")
  Peers.valve_is_jammed = true
  with_guard("{reminder_times} {notifying()} {listening}", guard => {
    wait_until(guard, 1.99s + 2ms * Sim.below(10))
    sent = ["cancel 2", "status", "cancel 2", "resume"]
    answers = simulate(only: [], () => {
      guard.type_text("cancel 2\n")
      tasks.map(sent, command => send(command))
    })

    wait(1s)
    expect answers.all(answer => answer.0 == 200 and answer.1.size == 1)
    expect answers[1].1[0].starts_with("Status") and answers[3].1 == ["There's no snooze to end."]
    is_shut_off = Peers.close_requests > 0
    for (_, lines) in [answers[0], answers[2]] {
      expect (lines == [too_late]) == is_shut_off
      expect is_shut_off or lines == [no_such_warning] or lines[0].starts_with("Canceled: kitchen")
    }

    expect guard.stdout().count("Canceled") == if is_shut_off { 0 } else { 1 }
    expect guard.stdout().count(no_such_warning) == if is_shut_off { 0 } else { 2 }
  })
}

test "when a stop races the countdown, the last line says whether the valve was asked" {
  set_time_limit(120s)
  with_guard(lifelike_times, guard => {
    Peers.valve_is_jammed = true
    burst_pipe("cellar")
    expect says(guard, "WARNING")
    wait(29.5s + 100ms * each(0..10))
    ending = simulate(only: [], () => stop(guard))
    expect ending
      == if Peers.close_requests == 0 { (0, warning_stop) } else { (3, unconfirmed_stop) }
  })
}
