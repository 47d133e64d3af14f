// Stories of the commands that --listen takes.
import server/scenarios { Peers, anonymous, run_command, wait, write, write_file }
import /src/commands
import ./helpers/house { House, burst_pipe }
import ./helpers/lines { no_such_warning, off_stop, too_late, water_off }
import ./helpers/owner {
  alert_ids, alert_texts, caller, right_secret, says, send, stop, wait_until,
}
import ./helpers/setup { listening, notifying, reminder_times, with_guard }

with scenarios
with Peers = House {}

const needs_id = "From your phone, send `cancel ID`, with the id that the warning gave."

fn kitchen_warning(id: Int) -> Text {
  "WARNING: wet floor at kitchen. Shutting off in 2s unless you type `cancel`. "
    + "From your phone, send `cancel {id}`."
}

test "with a phone, a warning ends with its own alert's id" {
  burst_pipe("kitchen")
  Peers.valve_is_jammed = true
  with_guard("{reminder_times} {notifying()} {listening}", guard => {
    wait_until(guard, 2.5s)
    Peers.tap_is_on = false
    wait_until(guard, 6s)
    expect stop(guard) == (0, off_stop) and alert_ids(guard) == [1, 2, 3, 4, 5]
    expect alert_texts() == [
      "Watching the meter and 2 floor sensors.",
      kitchen_warning(2),
      "SHUTTING OFF: wet floor at kitchen, and nobody canceled.",
      water_off,
      off_stop,
    ]
  })
}

test "a cancel from the phone ends only the warning that it names" {
  burst_pipe("kitchen")
  Peers.valve_is_jammed = true
  with_guard("{reminder_times} {notifying()} {listening}", guard => {
    wait_until(guard, 500ms)
    Peers.wet_floors.add("cellar")
    wait_until(guard, 1s)
    expect alert_texts()[2].starts_with("WARNING: wet floor at cellar")
    expect alert_texts()[2].ends_with("`cancel 3`.")

    canceled = "Canceled: kitchen will warn again if it's still wet in 15m."
    expect send("cancel 2") == (200, [canceled])
    for id in [2, 1, 99] { expect send("cancel {id}") == (200, [no_such_warning]) }
    expect send("cancel") == (400, [needs_id])
    wait_until(guard, 2.4s)
    expect alert_ids(guard) == [1, 2, 3, 4] and alert_texts()[3] == canceled
    expect guard.stdout().count(no_such_warning) == 3 and Peers.close_requests == 0

    wait_until(guard, 2.8s)
    expect alert_texts()[4].starts_with("SHUTTING OFF: wet floor at cellar")
    expect send("cancel 3") == (200, [too_late])
  })
}

test "a bare cancel from the phone is told to name its warning, which goes on meanwhile" {
  Peers.wet_floors.add("kitchen")
  with_guard("{reminder_times} {notifying()} {listening}", guard => {
    wait_until(guard, 1s)
    printed = guard.stdout()
    for body in ["cancel", " Cancel\r\n"] { expect send(body) == (400, [needs_id]) }
    for body in ["open", "cancel ID", "cancel\ncancel", "cancel".pad_end(4097)] {
      expect send(body) == (400, [commands.help])
    }

    expect caller("wrong-horse-battery").post("/command", "cancel", :text).status() == 401
    wait(100ms)
    expect guard.stdout() == printed
    expect send("cancel 2")
      == (200, ["Canceled: kitchen will warn again if it's still wet in 15m."])
  })
}

test "a phone that's behind can't cancel a floor's next warning" {
  burst_pipe("kitchen")
  Peers.valve_is_jammed = true
  with_guard("{reminder_times} {notifying()} {listening} --recheck 1s", guard => {
    wait_until(guard, 500ms)
    expect send("cancel 2").0 == 200
    wait_until(guard, 2s)
    expect alert_ids(guard) == [1, 2, 3, 4] and alert_texts()[3] == kitchen_warning(4)
    expect send("cancel 2") == (200, [no_such_warning])
    wait_until(guard, 3.4s)
    expect Peers.close_requests == 0
    wait_until(guard, 3.8s)
    expect Peers.close_requests == 1
  })
}

test "the phone works while alerts fail, and is told how many wait" {
  Peers.alert_status = 503
  burst_pipe("kitchen")
  Peers.valve_is_jammed = true
  with_guard("{reminder_times} {notifying()} {listening}", guard => {
    wait_until(guard, 2.5s)
    Peers.tap_is_on = false
    wait_until(guard, 3.5s)
    status = "Status: the water is off; wet floor at kitchen; 4 alerts undelivered."
    expect send(" Status\r\n") == (200, [status]) and says(guard, status)
    expect send("reset") == (200, ["Reset: watching for leaks again. You can open the valve."])
  })
}

test "the phone can snooze after the input has ended" {
  Peers.tap_is_on = true
  with_guard("{reminder_times} --max-flow 1s {notifying()} {listening}", guard => {
    guard.close_input()
    wait_until(guard, 1.5s)
    expect says(guard, "Input has ended. Still watching, and taking commands from your phone.")
    postponed = "The flow warning is postponed until the snooze ends."
    expect send("snooze 1h")
      == (200, ["Flow alarms are snoozed for 1h. A wet floor still warns.", postponed])
    wait_until(guard, 5s)
    expect alert_ids(guard) == [1, 2, 3] and Peers.close_requests == 0
    expect alert_texts()[1].ends_with("`snooze 2h`. From your phone, send `cancel 2`.")
    expect alert_texts()[2] == postponed

    expect send("resume") == (200, ["The snooze is ended."])
    expect says(guard, "From your phone, send `cancel 4`.")
    expect send("cancel 4") == (200, ["Canceled: the water may run for another 1s."])
  })
}

test "an answer leaves out the shutoff that began just as the command came" {
  Peers.wet_floors.add("kitchen")
  with_guard("--warning 2s --poll 1h {notifying()} {listening}", guard => {
    wait_until(guard, 1.9s)
    expect send("resume") == (200, ["There's no snooze to end."])  // The next tick is 250 ms away.
    wait_until(guard, 2.05s)
    expect Peers.close_requests == 0 and send("cancel 2") == (200, [too_late])
    expect says(guard, "SHUTTING OFF")
  })
}

test "what's refused changes nothing and prints nothing, and idle callers hold up nothing" {
  burst_pipe("kitchen")
  Peers.valve_is_jammed = true
  with_guard("{reminder_times} {notifying()} {listening}", guard => {
    wait_until(guard, 500ms)
    halves: [Str] = [
      "",
      "POST /comm",
      "POST /command HTTP/1.1\r\nhost: h\r\ncontent-length: 8\r\n\r\ncan",
    ]
    for number in 0..50 { _ = write("idle {number}", halves[number % 3], 1ms) }
    printed = guard.stdout()
    strangers = [
      anonymous(),
      caller("correct-horse-batter"),
      caller("{right_secret}2"),
      caller("x"),
    ]
    for stranger in strangers {
      for body in ["cancel 2", "status", "x".repeat(5000)] {
        expect stranger.post("/command", body, :text).status() == 401
      }

      expect stranger.get("/command").status() == 401 and stranger.get("/").status() == 401
    }

    expect caller(right_secret).get("/command").status() == 404
    expect caller(right_secret).post("/commands", "cancel 2", :text).status() == 404
    for body in ["open", "", "cancel \n2", "cancel 2".pad_end(4097)] {
      expect send(body) == (400, [commands.help])
    }

    expect guard.stdout() == printed and send("status".pad_end(4096)).0 == 200
    wait_until(guard, 2.3s)
    expect Peers.close_requests == 1
    guard.signal(:term)
    expect guard.wait_for_exit(100ms) == 3 and guard.stderr() == ""
    expect not guard.stdout().contains(right_secret) and alert_ids(guard) == [1, 2, 3, 4]
  })
}

test "a phone that can't be set up gives a reason, before any watching" {
  burst_pipe("kitchen")
  Peers.valve_is_jammed = true
  with_guard("{reminder_times} {notifying()} {listening}", _ => {
    write_file("short", "fifteen-letters\n{right_secret}")
    write_file("empty", "")
    free = "--notify http://n --listen 127.0.0.1:8091"
    (options, reason) = each(
      ("--notify http://n {listening}", "--listen"),
      ("{free} --secret-file short", "at least 16 characters"),
      ("{free} --secret-file empty", "at least 16 characters"),
      ("{free} --secret-file missing", "no such file"),
      (copy free, "come together"),
      (copy "--notify http://n --secret-file secret", "come together"),
      (copy "--listen 127.0.0.1:8091 --secret-file secret", "needs --notify"),
    )
    run = run_command("--meter http://m --valve http://v {options}")
    expect run.exit_code == 2 and run.stdout == "" and run.stderr.contains(reason)
    expect not run.stderr.contains("fifteen-letters")
  })
}
