// These tests run the real main against a fake house, on a simulated network and clock.
import sim
import system { FakeEnv }
import tasks
import server/scenarios {
  Peers, anonymous, becomes_true, peer_address, run_command, set_peer, set_peer_deadline, wait,
  write, write_file,
}
import ./commands
import ./stories/helpers/house { House, burst_pipe }
import ./stories/helpers/lines {
  no_flow, no_such_warning, off_stop, quiet_stop, unconfirmed_stop, unheard_stop, warning_stop,
  water_off,
}
import ./stories/helpers/owner {
  alert_ids, alert_texts, caller, reply_to, says, says_at, send, stop, wait_until, without_time,
}
import ./stories/helpers/setup {
  lifelike_times, listening, notifying, recheck_times, reminder_times, right_secret, short_times,
  with_guard,
}

with scenarios
with Peers = House {}

// ## Alerts

const getting_through = "Alerts are getting through again."

test "a shutoff is sent as five alerts, from the first line to the last" {
  burst_pipe("kitchen")
  Peers.valve_is_jammed = true
  with_guard("{reminder_times} {notifying()}", guard => {
    Peers.alert_status = each(200, 204)
    wait_until(guard, 2.5s)
    Peers.tap_is_on = false
    wait_until(guard, 6s)
    expect stop(guard) == (0, off_stop) and alert_ids(guard) == [1, 2, 3, 4, 5]
    expect alert_texts() == [
      "Watching the meter and 2 floor sensors.",
      "WARNING: wet floor at kitchen. Shutting off in 2s unless you type `cancel`.",
      "SHUTTING OFF: wet floor at kitchen, and nobody canceled.",
      water_off,
      off_stop,
    ]
  })
}

test "an alert that fails is tried again, ahead of the rest, and holds up nothing else" {
  Peers.alert_status = each(503, 302)
  failing = "ALERTS FAILING: it answered with status {Peers.alert_status}."
  burst_pipe("kitchen")
  Peers.valve_is_jammed = true
  with_guard("{reminder_times} {notifying()}", guard => {
    wait_until(guard, 1.9s)
    expect Peers.alerts_tried == [1, 1] and not guard.stdout().contains("ALERTS")
    wait_until(guard, 2.5s)
    expect guard.stdout().contains(failing) and Peers.close_requests == 1
    Peers.tap_is_on = false
    wait_until(guard, 3.5s)
    expect reply_to(guard, "status")
      == ["Status: the water is off; wet floor at kitchen; 4 alerts undelivered."]

    wait_until(guard, 4.5s)
    Peers.alert_status = 200
    expect Peers.alerts_tried == [1, 1, 1, 1, 1]
    wait_until(guard, 5.2s)
    expect alert_ids(guard) == [1, 2, 3, 4] and alert_texts()[3] == water_off
    expect guard.stdout().count("ALERTS") == 1 and guard.stdout().count(getting_through) == 1
    expect reply_to(guard, "status") == ["Status: the water is off; wet floor at kitchen."]
  })
}

fn refusal(id: Int, status: Int) -> Text {
  "ALERT REFUSED: alert {id} got status {status}, and won't be sent again."
}

test "an alert that's refused is given up, and the rest follow at once" {
  status = each(400, 409, 413, 422)
  Peers.first_alert_statuses = [status]
  Peers.wet_floors.add("kitchen")
  with_guard("{recheck_times} {notifying()}", floors: ["kitchen"], guard => {
    wait_until(guard, 500ms)
    expect Peers.alerts_tried == [1, 2] and alert_texts()[0].starts_with("WARNING")
    wait_until(guard, 2s)
    expect reply_to(guard, "status") == ["Status: the water is off; wet floor at kitchen."]
    expect stop(guard) == (0, off_stop) and alert_ids(guard) == [2, 3, 4, 5]
    expect Peers.alerts_tried == [1, 2, 3, 4, 5] and guard.stdout().count(refusal(1, status)) == 1
  })
}

test "an alert that gets any other status is tried until it's delivered" {
  Peers.alert_status = each(404, 401, 429, 503)
  with_guard("{recheck_times} {notifying()}", floors: ["kitchen"], guard => {
    expect says_at(guard, "ALERTS FAILING", 2s)
    wait_until(guard, 2.5s)
    Peers.alert_status = 200
    expect says_at(guard, getting_through, 3s) and alert_ids(guard) == [1]
    expect not guard.stdout().contains("ALERT REFUSED")
  })
}

test "an alert that's refused after the last line holds back no other, and nothing is said of it" {
  Peers.first_alert_statuses = [503, 400]
  with_guard("{recheck_times} {notifying()}", floors: ["kitchen"], guard => {
    wait_until(guard, 500ms)
    expect stop(guard) == (0, quiet_stop) and alert_texts() == [quiet_stop]
  })
}

type Status = Int where 200 <= it <= 599
type Answer = accepts | refuses(u8) | gives(Status)

const refusing_statuses = [400, 409, 413, 422]

fn Answer.status(self) -> Int {
  match self {
    :accepts => 200
    :refuses(which) => refusing_statuses[which % 4]
    :gives(status) => status
  }
}

test "whatever each try is answered, alerts go in order, and only a failure holds any back" (
  answers: [Answer; 8],
) {
  set_time_limit(120s)
  statuses = answers.map(answer => answer.status())
  Peers.first_alert_statuses = statuses

  // There are nine alerts: the first line, and a warning for each floor.
  floors = List.filled_by(8, floor => "floor{floor}")
  Peers.wet_floors = Set.of(floors)
  var tried = List<Int>(), reports = List<Text>(), id = 1, failures = 0, held_for = 0s
  while id <= 9 {
    status = statuses.get(tried.size) else 200
    tried.push(id)
    if status <= 299 {
      if failures >= 3 { reports.push(getting_through) }
      failures = 0
      id += 1
    } else if refusing_statuses.has(status) {
      reports.push(refusal(id, status))
      id += 1
    } else {
      failures += 1
      held_for += 1s
      if failures == 3 {
        reports.push("ALERTS FAILING: it answered with status {status}.")
      }
    }
  }

  options = "--poll 500ms --retry 1s {notifying()}"
  with_guard(options, floors, guard => {
    wait_until(guard, held_for + 500ms)
    expect Peers.alerts_tried == tried
    said = guard.stdout().lines().map(without_time)
    expect said.filter(line => line.lower_ascii().starts_with("alert")) == reports
    expect not reply_to(guard, "status")[0].contains("undelivered")
  })
}

test "only three failures in a row are reported, and each such run is" {
  burst_pipe("kitchen")
  Peers.valve_is_jammed = true
  with_guard("{reminder_times} {notifying()}", guard => {
    for (failures, reports) in [(2, 0), (2, 0), (3, 1), (4, 2)] {
      wait(100ms)
      tried = Peers.alerts_tried.size
      Peers.alert_status = 500
      expect becomes_true(10s, () => Peers.alerts_tried.size == tried + failures)
      Peers.alert_status = 200
      wait(1.2s)
      expect guard.stdout().count("ALERTS FAILING") == reports
      expect guard.stdout().count(getting_through) == reports
    }
  })
}

test "reminders are sent until the water is off, and start over when it flows again" {
  burst_pipe("kitchen")
  Peers.valve_is_jammed = true
  with_guard("{reminder_times} {notifying()} {listening}", guard => {
    set_peer("valve", :status(503))
    wait_until(guard, 8.5s)
    Peers.tap_is_on = false
    set_peer("valve", :ok)
    wait_until(guard, 12s)
    Peers.tap_is_on = true
    wait_until(guard, 14.9s)
    expect Peers.alerts.size == 8
    wait_until(guard, 15.3s)
    expect alert_texts()[3..] == [
      "STILL TRYING: 3s since the shutoff began. Close the main by hand.",
      "STILL TRYING: 6s since the shutoff began. Close the main by hand.",
      no_flow,
      water_off,
      "SHUTTING OFF AGAIN: water is flowing, so the shutoff is unconfirmed.",
      "STILL TRYING: 3s since the shutoff began. Close the main by hand.",
    ]
    expect alert_ids(guard) == [1, 2, 3, 4, 5, 6, 7, 8, 9]
  })
}

test "an alert address that never answers holds up neither the valve nor a stop" {
  Peers.alert_delay = 1h
  burst_pipe("kitchen")
  Peers.valve_is_jammed = true
  with_guard("{reminder_times} {notifying()} {each("", listening)}", guard => {
    wait_until(guard, 3.3s)  // The third failure comes after the last line.
    expect Peers.close_requests == 2
    guard.signal(:term)
    expect says(guard, unconfirmed_stop, within: 50ms) and guard.wait_for_exit(550ms) == 3
    expect guard.stdout().ends_with("{unconfirmed_stop}\n")
  })
}

test "alerts that wait at a stop get a last try, and nothing is said of it" {
  Peers.alert_status = 503
  burst_pipe("kitchen")
  Peers.valve_is_jammed = true
  with_guard("{reminder_times} {notifying()}", guard => {
    expect says(guard, "ALERTS FAILING")
    wait(300ms)
    is_back = each(true, false)
    if is_back { Peers.alert_status = 200 }
    expect stop(guard) == (3, unconfirmed_stop)
    expect Peers.alerts_tried == if is_back { [1, 1, 1, 1, 2, 3, 4] } else { [1, 1, 1, 1] }
  })
}

test "a typed cancel can name a warning by its alert's id, and a bare one ends them all" {
  Peers.wet_floors.add("cellar")
  burst_pipe("kitchen")
  Peers.valve_is_jammed = true
  with_guard("{reminder_times} {notifying()}", guard => {
    expect reply_to(guard, "cancel 1") == [no_such_warning]
    floor = if alert_texts()[2].contains("cellar") { "cellar" } else { "kitchen" }
    expect reply_to(guard, "cancel 3")
      == ["Canceled: {floor} will warn again if it's still wet in 15m."]
    expect reply_to(guard, "cancel").size == 1
    wait(3s)
    expect guard.stdout().count("Canceled") == 2 and Peers.close_requests == 0
  })
}

test "without alerts there are no ids to cancel" {
  Peers.wet_floors.add("kitchen")
  with_guard("{short_times} --warning 2s", guard => {
    expect reply_to(guard, each("cancel 1", "cancel 2")) == [commands.help]
    expect says(guard, "SHUTTING OFF")
  })
}

// ## The phone

fn kitchen_warning(id: Int) -> Text {
  "WARNING: wet floor at kitchen. Shutting off in 2s unless you type `cancel`. "
    + "From your phone, send `cancel {id}`."
}

const too_late = "Too late: the shutoff has begun. Once the water is off, you can type `reset`."
const needs_id = "From your phone, send `cancel ID`, with the id that the warning gave."

test "with a phone, a warning ends with its own alert's id" {
  burst_pipe("kitchen")
  Peers.valve_is_jammed = true
  with_guard("{reminder_times} {notifying()} {listening}", guard => {
    wait_until(guard, 2.5s)
    Peers.tap_is_on = false
    wait_until(guard, 6s)
    expect stop(guard) == (0, off_stop) and alert_ids(guard) == [1, 2, 3, 4, 5]
    expect alert_texts() == [
      "Watching the meter and 2 floor sensors.",
      kitchen_warning(2),
      "SHUTTING OFF: wet floor at kitchen, and nobody canceled.",
      water_off,
      off_stop,
    ]
  })
}

test "a cancel from the phone ends only the warning that it names" {
  burst_pipe("kitchen")
  Peers.valve_is_jammed = true
  with_guard("{reminder_times} {notifying()} {listening}", guard => {
    wait_until(guard, 500ms)
    Peers.wet_floors.add("cellar")
    wait_until(guard, 1s)
    expect alert_texts()[2].starts_with("WARNING: wet floor at cellar")
    expect alert_texts()[2].ends_with("`cancel 3`.")

    canceled = "Canceled: kitchen will warn again if it's still wet in 15m."
    expect send("cancel 2") == (200, [canceled])
    for id in [2, 1, 99] { expect send("cancel {id}") == (200, [no_such_warning]) }
    expect send("cancel") == (400, [needs_id])
    wait_until(guard, 2.4s)
    expect alert_ids(guard) == [1, 2, 3, 4] and alert_texts()[3] == canceled
    expect guard.stdout().count(no_such_warning) == 3 and Peers.close_requests == 0

    wait_until(guard, 2.8s)
    expect alert_texts()[4].starts_with("SHUTTING OFF: wet floor at cellar")
    expect send("cancel 3") == (200, [too_late])
  })
}

test "a bare cancel from the phone is told to name its warning, which goes on meanwhile" {
  Peers.wet_floors.add("kitchen")
  with_guard("{reminder_times} {notifying()} {listening}", guard => {
    wait_until(guard, 1s)
    printed = guard.stdout()
    for body in ["cancel", " Cancel\r\n"] { expect send(body) == (400, [needs_id]) }
    for body in ["open", "cancel ID", "cancel\ncancel", "cancel".pad_end(4097)] {
      expect send(body) == (400, [commands.help])
    }

    expect caller("wrong-horse-battery").post("/command", "cancel", :text).status() == 401
    wait(100ms)
    expect guard.stdout() == printed
    expect send("cancel 2")
      == (200, ["Canceled: kitchen will warn again if it's still wet in 15m."])
  })
}

test "a phone that's behind can't cancel a floor's next warning" {
  burst_pipe("kitchen")
  Peers.valve_is_jammed = true
  with_guard("{reminder_times} {notifying()} {listening} --recheck 1s", guard => {
    wait_until(guard, 500ms)
    expect send("cancel 2").0 == 200
    wait_until(guard, 2s)
    expect alert_ids(guard) == [1, 2, 3, 4] and alert_texts()[3] == kitchen_warning(4)
    expect send("cancel 2") == (200, [no_such_warning])
    wait_until(guard, 3.4s)
    expect Peers.close_requests == 0
    wait_until(guard, 3.8s)
    expect Peers.close_requests == 1
  })
}

test "the phone works while alerts fail, and is told how many wait" {
  Peers.alert_status = 503
  burst_pipe("kitchen")
  Peers.valve_is_jammed = true
  with_guard("{reminder_times} {notifying()} {listening}", guard => {
    wait_until(guard, 2.5s)
    Peers.tap_is_on = false
    wait_until(guard, 3.5s)
    status = "Status: the water is off; wet floor at kitchen; 4 alerts undelivered."
    expect send(" Status\r\n") == (200, [status]) and says(guard, status)
    expect send("reset") == (200, ["Reset: watching for leaks again. You can open the valve."])
  })
}

test "the phone can snooze after the input has ended" {
  Peers.tap_is_on = true
  with_guard("{reminder_times} --max-flow 1s {notifying()} {listening}", guard => {
    guard.close_input()
    wait_until(guard, 1.5s)
    expect says(guard, "Input has ended. Still watching, and taking commands from your phone.")
    postponed = "The flow warning is postponed until the snooze ends."
    expect send("snooze 1h")
      == (200, ["Flow alarms are snoozed for 1h. A wet floor still warns.", postponed])
    wait_until(guard, 5s)
    expect alert_ids(guard) == [1, 2, 3] and Peers.close_requests == 0
    expect alert_texts()[1].ends_with("`snooze 2h`. From your phone, send `cancel 2`.")
    expect alert_texts()[2] == postponed

    expect send("resume") == (200, ["The snooze is ended."])
    expect says(guard, "From your phone, send `cancel 4`.")
    expect send("cancel 4") == (200, ["Canceled: the water may run for another 1s."])
  })
}

test "an answer leaves out the shutoff that began just as the command came" {
  Peers.wet_floors.add("kitchen")
  with_guard("--warning 2s --poll 1h {notifying()} {listening}", guard => {
    wait_until(guard, 1.9s)
    expect send("resume") == (200, ["There's no snooze to end."])  // The next tick is 250 ms away.
    wait_until(guard, 2.05s)
    expect Peers.close_requests == 0 and send("cancel 2") == (200, [too_late])
    expect says(guard, "SHUTTING OFF")
  })
}

test "what's refused changes nothing and prints nothing, and idle callers hold up nothing" {
  burst_pipe("kitchen")
  Peers.valve_is_jammed = true
  with_guard("{reminder_times} {notifying()} {listening}", guard => {
    wait_until(guard, 500ms)
    halves: [Str] = [
      "",
      "POST /comm",
      "POST /command HTTP/1.1\r\nhost: h\r\ncontent-length: 8\r\n\r\ncan",
    ]
    for number in 0..50 { _ = write("idle {number}", halves[number % 3], 1ms) }
    printed = guard.stdout()
    strangers = [
      anonymous(),
      caller("correct-horse-batter"),
      caller("{right_secret}2"),
      caller("x"),
    ]
    for stranger in strangers {
      for body in ["cancel 2", "status", "x".repeat(5000)] {
        expect stranger.post("/command", body, :text).status() == 401
      }

      expect stranger.get("/command").status() == 401 and stranger.get("/").status() == 401
    }

    expect caller(right_secret).get("/command").status() == 404
    expect caller(right_secret).post("/commands", "cancel 2", :text).status() == 404
    for body in ["open", "", "cancel \n2", "cancel 2".pad_end(4097)] {
      expect send(body) == (400, [commands.help])
    }

    expect guard.stdout() == printed and send("status".pad_end(4096)).0 == 200
    wait_until(guard, 2.3s)
    expect Peers.close_requests == 1
    guard.signal(:term)
    expect guard.wait_for_exit(100ms) == 3 and guard.stderr() == ""
    expect not guard.stdout().contains(right_secret) and alert_ids(guard) == [1, 2, 3, 4]
  })
}

test "a phone that can't be set up gives a reason, before any watching" {
  burst_pipe("kitchen")
  Peers.valve_is_jammed = true
  with_guard("{reminder_times} {notifying()} {listening}", _ => {
    write_file("short", "fifteen-letters\n{right_secret}")
    write_file("empty", "")
    free = "--notify http://n --listen 127.0.0.1:8091"
    (options, reason) = each(
      ("--notify http://n {listening}", "--listen"),
      ("{free} --secret-file short", "at least 16 characters"),
      ("{free} --secret-file empty", "at least 16 characters"),
      ("{free} --secret-file missing", "no such file"),
      (copy free, "come together"),
      (copy "--notify http://n --secret-file secret", "come together"),
      (copy "--listen 127.0.0.1:8091 --secret-file secret", "needs --notify"),
    )
    run = run_command("--meter http://m --valve http://v {options}")
    expect run.exit_code == 2 and run.stdout == "" and run.stderr.contains(reason)
    expect not run.stderr.contains("fifteen-letters")
  })
}

// ## Starting and stopping

test "each signal stops it cleanly, even while a device hangs" {
  with_guard(lifelike_times, guard => {
    set_peer("kitchen", :stall)
    wait(3s)
    guard.signal(each(:int, :term, :hup))
    expect guard.wait_for_exit(1s) == 0 and guard.stdout().ends_with("{quiet_stop}\n")
  })
}

test "a stop during a warning says that the water was left on" {
  with_guard(lifelike_times, guard => {
    burst_pipe("cellar")
    expect says(guard, "WARNING")
    expect stop(guard) == (0, warning_stop) and Peers.close_requests == 0
  })
}

test "a stop says that the valve may still be open if it never accepted a request" {
  with_guard(lifelike_times, guard => {
    set_peer("valve", each(:down, :stall, :status(500), :status(302)))
    Peers.wet_floors.add("kitchen")
    expect says(guard, no_flow, within: 36s)
    expect stop(guard) == (0, unheard_stop) and not Peers.valve_is_closed
  })
}

test "--poll and --retry set how often the devices are asked" {
  with_guard("{lifelike_times} --poll 10s --retry 3s", guard => {
    Peers.valve_is_jammed = true
    burst_pipe("cellar")
    expect says(guard, "SHUTTING OFF", within: 41s)
    wait(1s)
    readings = Peers.meter_requests
    wait(31s)
    expect Peers.meter_requests == readings + 3 and Peers.close_requests == 11
  })
}

test "the defaults are the ones that the owner is told of" {
  with Env = FakeEnv { arguments: ["--meter", "http://m", "--valve", "http://v"] } {
    home = read_home()
    expect home.policy
      == Policy { max_flow: 30m, trickle: 0.0, warning: 1m, recheck: 15m, retry: 5s, remind: 2m }
    expect home.poll == 2s
  }
}

test "a wrong command line is refused" {
  scenarios.run(main, autostart: false, () => {
    (arguments, message) = each(
      ("--meter http://m", "--valve"),
      ("--meter m --valve http://v", "--meter needs an address"),
      ("--meter http://m --valve http://v --floor a b", "--floor needs an address"),
      ("--meter http://m --valve http://v --notify n", "--notify needs an address"),
      ("--meter http://m --valve http://v --warning 0s", "has to be longer than 0s"),
      ("--meter http://m --valve http://v --floor a http://a --floor a http://b", "the same name"),
    )
    run = run_command(arguments)
    expect run.exit_code == 2 and run.stderr.contains(message)
  })
}

test "a --trickle that's no number of 0 or more gives a reason, before any watching" {
  scenarios.run(main, autostart: false, () => {
    rate = each("-1", "-0.001", "lots", "NaN", "inf", "1e999", "0,3")
    run = run_command(
      "--meter {peer_address("meter")} --valve {peer_address("valve")} --trickle {rate}"
    )
    expect run.exit_code == 2 and run.stdout == "" and run.stderr.contains("--trickle")
    expect Peers.meter_requests == 0 and Peers.close_requests == 0
  })
}

// ## Faults

test "whatever the network does, the water is never called off while it runs, and ends up off" {
  set_time_limit(120s)
  with_guard(lifelike_times, guard => {
    Peers.valve_is_jammed = true
    burst_pipe("cellar")

    // Nothing starts the controller again once it has been killed, so those faults are left out.
    simulate(except: [:crash, :power_loss], () => {
      for name in ["meter", "cellar", "valve"] { set_peer(name, :flaky(40)) }
      wait(29s)
      expect Peers.close_requests == 0
      wait(20s)
    })

    expect not guard.stdout().contains("WATER OFF")

    Peers.valve_is_jammed = false
    for name in ["meter", "cellar", "valve"] { set_peer(name, :ok) }
    expect says(guard, "WATER OFF", within: 2m) and Peers.valve_is_closed
  })
}

test "whatever the network does, every alert arrives in order, and a repeat is unchanged" {
  set_time_limit(120s)
  burst_pipe("kitchen")
  Peers.valve_is_jammed = true
  with_guard("{reminder_times} {notifying()}", guard => {
    set_peer_deadline("alerts", 400ms)  // It doesn't act on a request that the guard has given up.
    simulate(except: [:crash, :power_loss], () => {
      set_peer("alerts", :flaky(40))
      wait(2.5s)
      Peers.tap_is_on = false
      wait(2s)
    })

    set_peer("alerts", :ok)
    wait(10s)
    _ = stop(guard)
    var arrived = copy Peers.alerts
    arrived.dedup()
    expect arrived.map(alert => alert.0) == List.filled_by(arrived.size, place => place + 1)
    expect arrived.map(alert => copy alert.1.cut(' ').0).is_sorted()
    for opening in ["Watching", "WARNING", "SHUTTING OFF:", "WATER OFF", "Stopped"] {
      expect arrived.count(alert => without_time(alert.1).starts_with(opening)) == 1
    }
  })
}

test "when a cancel races the countdown, the owner is told truly which won" {
  set_time_limit(120s)
  with_guard(lifelike_times, guard => {
    burst_pipe("cellar")
    expect says(guard, "WARNING")
    wait(29.5s + 100ms * Sim.below(10))
    simulate(only: [], () => {
      guard.type_text("cancel\n")
      wait(5s)
    })

    expect guard.stdout().contains("Canceled") == (Peers.close_requests == 0)
    expect guard.stdout().contains("Too late") == Peers.valve_is_closed
  })
}

test "when phones and the keyboard race each other and the countdown, each gets its own answer" {
  set_time_limit(120s)
  burst_pipe("kitchen")
  Peers.valve_is_jammed = true
  with_guard("{reminder_times} {notifying()} {listening}", guard => {
    wait_until(guard, 1.99s + 2ms * Sim.below(10))
    sent = ["cancel 2", "status", "cancel 2", "resume"]
    answers = simulate(only: [], () => {
      guard.type_text("cancel 2\n")
      tasks.map(sent, command => send(command))
    })

    wait(1s)
    expect answers.all(answer => answer.0 == 200 and answer.1.size == 1)
    expect answers[1].1[0].starts_with("Status") and answers[3].1 == ["There's no snooze to end."]
    is_shut_off = Peers.close_requests > 0
    for (_, lines) in [answers[0], answers[2]] {
      expect (lines == [too_late]) == is_shut_off
      expect is_shut_off or lines == [no_such_warning] or lines[0].starts_with("Canceled: kitchen")
    }

    expect guard.stdout().count("Canceled") == if is_shut_off { 0 } else { 1 }
    expect guard.stdout().count(no_such_warning) == if is_shut_off { 0 } else { 2 }
  })
}

test "when a stop races the countdown, the last line says whether the valve was asked" {
  set_time_limit(120s)
  with_guard(lifelike_times, guard => {
    Peers.valve_is_jammed = true
    burst_pipe("cellar")
    expect says(guard, "WARNING")
    wait(29.5s + 100ms * each(0..10))
    ending = simulate(only: [], () => stop(guard))
    expect ending
      == if Peers.close_requests == 0 { (0, warning_stop) } else { (3, unconfirmed_stop) }
  })
}

test "a stop lets a request to the valve finish" {
  with_guard(lifelike_times, guard => {
    set_peer("valve", :slow(1.5s))
    burst_pipe("cellar")
    expect says(guard, "SHUTTING OFF", within: 33s)
    expect stop(guard) == (3, unconfirmed_stop)
    expect guard.stdout().contains("Asked the valve to close, and it accepted.")
  })
}

test "a request that's accepted only after the stop doesn't change the last line" {
  with_guard("{lifelike_times} --timeout 5s", guard => {
    set_peer("valve", :slow(4s))
    Peers.wet_floors.add("kitchen")
    expect says(guard, no_flow, within: 36s) and stop(guard) == (0, unheard_stop)
    expect guard.stdout().contains("Asked the valve to close, and it accepted.")
  })
}
