import exec
import tasks
import ./outbox { Outbox }

shared type Screen { shown: Text = "", is_broken: Bool = false }

Screen is Stdout {
  fn write(edit self, _data: [u8]) { panic("a buffered write could block") }

  fn flush(self) -> Stdout.flush { :done }

  fn write_unbuffered(edit self, data: [u8], _more_ms: Int) -> Stdout.write_unbuffered {
    if @is_broken { return :failed(:closed) }
    @shown.add(data.utf8_lossy())
    :done
  }
}

with Output = Backlog(), Stdout = Screen {}

fn say_two_lines() -> Int {
  Output.add("first")
  _ = tasks.sleep(1h)
  Output.add("last")
  if tasks.is_canceled() { 0 } else { 7 }
}

test "every line is printed, including the last" {
  expect print_during(say_two_lines) == 7
  expect Stdout.shown == "first\nlast\n"
}

test "the work goes on when its output is broken" {
  Stdout.is_broken = true
  for _ in 0..2 { Exec.standard_stream.answer_next(:failed(:closed)) }  // So is standard error.
  expect print_during(say_two_lines) == 7
}

test "a reader that falls far behind loses the oldest lines, and is told" {
  var backlog = Backlog()
  for number in 1..=1002 { backlog.add("{number}") }
  text = backlog.take_all()
  expect text.starts_with("(2 lines dropped, unread)\n3\n") and text.ends_with("\n1002\n")
  expect backlog.take_all() == ""
}

test "a line's words don't make it an alert" with Alerts = Outbox(is_open: true) {
  for message in ["Status: watching; WARNING: wet floor.", "WET: wet floor."] { say(message) }
  say_and_alert("Any words at all.")

  printed = Output.take_all().lines()
  expect Alerts.undelivered() == 1 and Alerts.oldest()?.text == printed[2]
}
