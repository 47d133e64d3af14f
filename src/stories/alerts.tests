// Stories of the alerts that --notify sends.
import server/scenarios { Peers, becomes_true, set_peer, wait }
import /src/commands
import ./helpers/house { House, burst_pipe }
import ./helpers/lines {
  no_flow, no_such_warning, off_stop, quiet_stop, unconfirmed_stop, water_off,
}
import ./helpers/owner {
  alert_ids, alert_texts, reply_to, says, says_at, stop, type_at, wait_until, without_time,
}
import ./helpers/setup {
  listening, notifying, recheck_times, reminder_times, short_times, shortest_times, with_guard,
}

with scenarios
with Peers = House {}

const getting_through = "Alerts are getting through again."
const refusing_statuses = [400, 409, 413, 422]

fn refusal(id: Int, status: Int) -> Text {
  "ALERT REFUSED: alert {id} got status {status}, and won't be sent again."
}

type Status = Int where 200 <= it <= 599
type Answer = accepts | refuses(u8) | gives(Status)

fn Answer.status(self) -> Int {
  match self {
    :accepts => 200
    :refuses(which) => refusing_statuses[which % 4]
    :gives(status) => status
  }
}

test "a shutoff is sent as five alerts, from the first line to the last" {
  burst_pipe("kitchen")
  Peers.valve_is_jammed = true
  with_guard("{reminder_times} {notifying()}", guard => {
    Peers.alert_status = each(200, 204)
    wait_until(guard, 2.5s)
    Peers.tap_is_on = false
    wait_until(guard, 6s)
    expect stop(guard) == (0, off_stop) and alert_ids(guard) == [1, 2, 3, 4, 5]
    expect alert_texts() == [
      "Watching the meter and 2 floor sensors.",
      "WARNING: wet floor at kitchen. Shutting off in 2s unless you type `cancel`.",
      "SHUTTING OFF: wet floor at kitchen, and nobody canceled.",
      water_off,
      off_stop,
    ]
  })
}

test "a silent sensor and its return are alerts, and a snooze and its end aren't" {
  with_guard("{shortest_times} {notifying()}", floors: ["kitchen"], guard => {
    type_at(guard, "snooze 1h", 300ms)
    type_at(guard, "resume", 500ms)
    wait_until(guard, 1s)
    set_peer("kitchen", :status(503))
    wait_until(guard, 2s)
    set_peer("kitchen", :ok)
    wait_until(guard, 2.5s)
    expect stop(guard) == (0, quiet_stop) and alert_ids(guard) == [1, 2, 3, 4]
    expect alert_texts() == [
      "Watching the meter and 1 floor sensor.",
      "SILENT: the kitchen sensor gives no readings (it answered with status 503). A leak there would be missed.",
      "Readings from the kitchen sensor are back.",
      quiet_stop,
    ]
  })
}

test "a silent meter and its return are alerts, and no line about the input is" {
  with_guard("{shortest_times} {notifying()}", guard => {
    guard.type_text("status\nhelp\ncancel\nreset\n")
    guard.close_input()
    set_peer("meter", :status(503))
    wait_until(guard, 1s)
    set_peer("meter", :ok)
    wait_until(guard, 2s)
    expect guard.stdout().contains("Input has ended") and alert_ids(guard) == [1, 2, 3]
    expect alert_texts()[1].starts_with("SILENT: the meter")
    expect alert_texts()[2] == "Readings from the meter are back."
  })
}

test "an alert that fails is tried again, ahead of the rest, and holds up nothing else" {
  Peers.alert_status = each(503, 302)
  failing = "ALERTS FAILING: it answered with status {Peers.alert_status}."
  burst_pipe("kitchen")
  Peers.valve_is_jammed = true
  with_guard("{reminder_times} {notifying()}", guard => {
    wait_until(guard, 1.9s)
    expect Peers.alerts_tried == [1, 1] and not guard.stdout().contains("ALERTS")
    wait_until(guard, 2.5s)
    expect guard.stdout().contains(failing) and Peers.close_requests == 1
    Peers.tap_is_on = false
    wait_until(guard, 3.5s)
    expect reply_to(guard, "status")
      == ["Status: the water is off; wet floor at kitchen; 4 alerts undelivered."]

    wait_until(guard, 4.5s)
    Peers.alert_status = 200
    expect Peers.alerts_tried == [1, 1, 1, 1, 1]
    wait_until(guard, 5.2s)
    expect alert_ids(guard) == [1, 2, 3, 4] and alert_texts()[3] == water_off
    expect guard.stdout().count("ALERTS") == 1 and guard.stdout().count(getting_through) == 1
    expect reply_to(guard, "status") == ["Status: the water is off; wet floor at kitchen."]
  })
}

test "an alert that's refused is given up, and the rest follow at once" {
  status = each(400, 409, 413, 422)
  Peers.first_alert_statuses = [status]
  Peers.wet_floors.add("kitchen")
  with_guard("{recheck_times} {notifying()}", floors: ["kitchen"], guard => {
    wait_until(guard, 500ms)
    expect Peers.alerts_tried == [1, 2] and alert_texts()[0].starts_with("WARNING")
    wait_until(guard, 2s)
    expect reply_to(guard, "status") == ["Status: the water is off; wet floor at kitchen."]
    expect stop(guard) == (0, off_stop) and alert_ids(guard) == [2, 3, 4, 5]
    expect Peers.alerts_tried == [1, 2, 3, 4, 5] and guard.stdout().count(refusal(1, status)) == 1
  })
}

test "an alert that gets any other status is tried until it's delivered" {
  Peers.alert_status = each(404, 401, 429, 503)
  with_guard("{recheck_times} {notifying()}", floors: ["kitchen"], guard => {
    expect says_at(guard, "ALERTS FAILING", 2s)
    wait_until(guard, 2.5s)
    Peers.alert_status = 200
    expect says_at(guard, getting_through, 3s) and alert_ids(guard) == [1]
    expect not guard.stdout().contains("ALERT REFUSED")
  })
}

test "an alert that's refused after the last line holds back no other, and nothing is said of it" {
  Peers.first_alert_statuses = [503, 400]
  with_guard("{recheck_times} {notifying()}", floors: ["kitchen"], guard => {
    wait_until(guard, 500ms)
    expect stop(guard) == (0, quiet_stop) and alert_texts() == [quiet_stop]
  })
}

test "whatever each try is answered, alerts go in order, and only a failure holds any back" (
  answers: [Answer; 8],
) {
  set_time_limit(120s)
  statuses = answers.map(answer => answer.status())
  Peers.first_alert_statuses = statuses

  // There are nine alerts: the first line, and a warning for each floor.
  floors = List.filled_by(8, floor => "floor{floor}")
  Peers.wet_floors = Set.of(floors)
  var tried = List<Int>(), reports = List<Text>(), id = 1, failures = 0, held_for = 0s
  while id <= 9 {
    status = statuses.get(tried.size) else 200
    tried.push(id)
    if status <= 299 {
      if failures >= 3 { reports.push(getting_through) }
      failures = 0
      id += 1
    } else if refusing_statuses.has(status) {
      reports.push(refusal(id, status))
      id += 1
    } else {
      failures += 1
      held_for += 1s
      if failures == 3 {
        reports.push("ALERTS FAILING: it answered with status {status}.")
      }
    }
  }

  options = "--poll 500ms --retry 1s {notifying()}"
  with_guard(options, floors, guard => {
    wait_until(guard, held_for + 500ms)
    expect Peers.alerts_tried == tried
    said = guard.stdout().lines().map(without_time)
    expect said.filter(line => line.lower_ascii().starts_with("alert")) == reports
    expect not reply_to(guard, "status")[0].contains("undelivered")
  })
}

test "only three failures in a row are reported, and each such run is" {
  burst_pipe("kitchen")
  Peers.valve_is_jammed = true
  with_guard("{reminder_times} {notifying()}", guard => {
    for (failures, reports) in [(2, 0), (2, 0), (3, 1), (4, 2)] {
      wait(100ms)
      tried = Peers.alerts_tried.size
      Peers.alert_status = 500
      expect becomes_true(10s, () => Peers.alerts_tried.size == tried + failures)
      Peers.alert_status = 200
      wait(1.2s)
      expect guard.stdout().count("ALERTS FAILING") == reports
      expect guard.stdout().count(getting_through) == reports
    }
  })
}

test "reminders are sent until the water is off, and start over when it flows again" {
  burst_pipe("kitchen")
  Peers.valve_is_jammed = true
  with_guard("{reminder_times} {notifying()} {listening}", guard => {
    set_peer("valve", :status(503))
    wait_until(guard, 8.5s)
    Peers.tap_is_on = false
    set_peer("valve", :ok)
    wait_until(guard, 12s)
    Peers.tap_is_on = true
    wait_until(guard, 14.9s)
    expect Peers.alerts.size == 8
    wait_until(guard, 15.3s)
    expect alert_texts()[3..] == [
      "STILL TRYING: 3s since the shutoff began. Close the main by hand.",
      "STILL TRYING: 6s since the shutoff began. Close the main by hand.",
      no_flow,
      water_off,
      "SHUTTING OFF AGAIN: water is flowing, so the shutoff is unconfirmed.",
      "STILL TRYING: 3s since the shutoff began. Close the main by hand.",
    ]
    expect alert_ids(guard) == [1, 2, 3, 4, 5, 6, 7, 8, 9]
  })
}

test "an alert address that never answers holds up neither the valve nor a stop" {
  Peers.alert_delay = 1h
  burst_pipe("kitchen")
  Peers.valve_is_jammed = true
  with_guard("{reminder_times} {notifying()} {each("", listening)}", guard => {
    wait_until(guard, 3.3s)  // The third failure comes after the last line.
    expect Peers.close_requests == 2
    guard.signal(:term)
    expect says(guard, unconfirmed_stop, within: 50ms) and guard.wait_for_exit(550ms) == 3
    expect guard.stdout().ends_with("{unconfirmed_stop}\n")
  })
}

test "alerts that wait at a stop get a last try, and nothing is said of it" {
  Peers.alert_status = 503
  burst_pipe("kitchen")
  Peers.valve_is_jammed = true
  with_guard("{reminder_times} {notifying()}", guard => {
    expect says(guard, "ALERTS FAILING")
    wait(300ms)
    is_back = each(true, false)
    if is_back { Peers.alert_status = 200 }
    expect stop(guard) == (3, unconfirmed_stop)
    expect Peers.alerts_tried == if is_back { [1, 1, 1, 1, 2, 3, 4] } else { [1, 1, 1, 1] }
  })
}

test "a typed cancel can name a warning by its alert's id, and a bare one ends them all" {
  Peers.wet_floors.add("cellar")
  burst_pipe("kitchen")
  Peers.valve_is_jammed = true
  with_guard("{reminder_times} {notifying()}", guard => {
    wait_until(guard, 400ms)
    expect reply_to(guard, "cancel 1") == [no_such_warning]
    floor = if alert_texts()[2].contains("cellar") { "cellar" } else { "kitchen" }
    expect reply_to(guard, "cancel 3")
      == ["Canceled: {floor} will warn again if it's still wet in 15m."]
    expect reply_to(guard, "cancel").size == 1
    wait(3s)
    expect guard.stdout().count("Canceled") == 2 and Peers.close_requests == 0
  })
}

test "without alerts there are no ids to cancel" {
  Peers.wet_floors.add("kitchen")
  with_guard("{short_times} --warning 2s", guard => {
    expect reply_to(guard, each("cancel 1", "cancel 2")) == [commands.help]
    expect says(guard, "SHUTTING OFF")
  })
}
