// What the owner does in a story.
import time
import server/scenarios { HostProcess, Peers, TestClient, anonymous, becomes_true, wait }
import ./house { House }

with scenarios
with Peers = House {}

// ## Reading the screen

pub fn says(guard: HostProcess, text: Str, within: Duration = 3s) -> Bool {
  happens_within(within, () => guard.stdout().contains(text))
}

// Whether this is said for the `count`th time at about that time.
pub fn says_at(guard: HostProcess, text: Str, elapsed: Duration, count: Int = 1) -> Bool {
  wait_until(guard, elapsed - 10ms)
  guard.stdout().count(text) == count - 1
    and happens_within(150ms, () => guard.stdout().count(text) == count)
}

// becomes_true only looks every 400 ms, which would stretch a shorter wait to that.
fn happens_within(limit: Duration, has_happened: fn() -> Bool) -> Bool {
  if limit >= 400ms { return becomes_true(limit, has_happened) }
  deadline = Clock.now() + limit
  while not has_happened() and Clock.now() < deadline { wait(10ms) }
  has_happened()
}

// Waits until this long after the first line.
pub fn wait_until(guard: HostProcess, elapsed: Duration) {
  began = time_of(guard.stdout())
  expect Clock.now() <= began + elapsed
  wait(began + elapsed - Clock.now())
}

pub fn time_of(line: Str) -> Moment {
  time.parse(line.cut(' ').0) else panic("a line begins with its time")
}

pub fn without_time(line: Str) -> Text { line.cut(' ').1 else "" }

// ## Typing and stopping

pub fn type_at(guard: HostProcess, command: Str, elapsed: Duration) {
  wait_until(guard, elapsed)
  guard.type_text("{command}\n")
}

// Types a command, and returns the lines that follow at once, without their times.
pub fn reply_to(guard: HostProcess, command: Str) -> List<Text> {
  seen = guard.stdout().size
  guard.type_text("{command}\n")
  wait(10ms)
  guard.stdout()[seen..].lines().map(without_time)
}

// Stops the program, and returns its exit code and its last line, without the time.
pub fn stop(guard: HostProcess) -> (Int?, Text) {
  guard.signal(:term)
  code = guard.wait_for_exit(5s)
  expect guard.stderr() == ""
  (code, without_time(guard.stdout().lines().last() else ""))
}

// ## Using the phone

pub const right_secret = "correct-horse-battery"

// Returns the ids of the alerts that arrived, after checking that each is a line as it was printed.
pub fn alert_ids(guard: HostProcess) -> List<Int> {
  printed = guard.stdout().lines()
  expect Peers.alerts.all(alert => printed.has(alert.1))
  Peers.alerts.map(alert => alert.0)
}

pub fn alert_texts() -> List<Text> { Peers.alerts.map(alert => without_time(alert.1)) }

pub fn caller(sent_secret: Str) -> TestClient {
  anonymous().with_header("authorization", "Bearer {sent_secret}")
}

// Sends a command from the phone, and returns the status and the lines of the answer.
pub fn send(command: Str) -> (Int, List<Text>) {
  reply = caller(right_secret).post("/command", command, :text)
  expect reply.header("content-type").starts_with("text/plain")
  (reply.status(), reply.body.lines().map(line => copy line))
}
