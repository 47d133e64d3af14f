// Lines for the owner. They wait here for a task of their own to print them, so that output which
// nobody reads, such as a paused terminal or a full pipe, can't hold up a shutoff.
import exec
import io
import net
import tasks
import unix
import ./outbox { Alerts }

// A reader that falls further behind than this loses the oldest lines.
const max_waiting = 1000

// How long the last lines get to be printed, once the work has ended.
const last_lines_wait = 2s

const changed = tasks.Notify.new()

pub shared port Output = Backlog { add, take_all, close, is_closed }

pub type Backlog { lines: Deque<Text> = Deque(), dropped: Int = 0, closed: Bool = false }

pub fn Backlog.new() -> Backlog { Backlog {} }

pub fn Backlog.add(edit self, take line: Text) {
  if @lines.size >= max_waiting {
    _ = @lines.pop_front()
    @dropped += 1
  }

  @lines.push_back(line)
  changed.wake_all()
}

pub fn Backlog.take_all(edit self) -> Text {
  var text = if @dropped > 0 { "({@dropped.with_noun("line")} dropped, unread)\n" } else { "" }
  @dropped = 0
  while @lines.pop_front() is some(line) { text.add("{line}\n") }
  text
}

pub fn Backlog.close(edit self) {
  @closed = true
  changed.wake_all()
}

pub fn Backlog.is_closed(self) -> Bool { @closed }

// Prints a line, and sends no alert. Never waits.
pub fn say(message: Str) { Output.add(with_time(message)) }

// Prints a line, and sends that same line as the next alert. Never waits.
pub fn say_and_alert(message: Str) {
  line = with_time(message)
  Output.add(line)
  Alerts.add(line)
}

fn with_time(message: Str) -> Text { "{Clock.now()} {message}" }

// Runs `work`, and meanwhile prints what it says.
pub fn print_during<R>(work: fn() -> R) -> R {
  tasks.cancel_when(() => {
    result = work()
    Output.close()
    Alerts.close()

    // This is canceled as soon as the last lines are printed.
    if tasks.sleep(last_lines_wait) is :woke { give_up_on_reader() }
    result
  }, print_until_closed)
}

// Once standard output is closed, the rest of a write that has begun is discarded. If that write
// were only canceled, it would get 2 s more, and then turn an exit code of 0 into 101.
fn give_up_on_reader() {
  if Exec.standard_stream(:output) is :ok(stream) { Net.close(stream) }
}

fn print_until_closed() {
  var errors: net.ConnId? = none
  while changed.wait_for_item(next_text) is :ok(text) and not text.is_empty() {
    // Ctrl-C also ends a reader such as tee, which may be sent the last lines and never show them.
    may_be_lost = Output.is_closed() and is_redirected_from_terminal()
    if print(text) and not may_be_lost { continue }

    // If this fails too, the house still has to be guarded.
    if errors is none { errors = open_standard_error() }
    if errors is some(stream) { _ = Net.write(stream, text) }
  }
}

// Returns whether it was written.
fn print(text: Str) -> Bool {
  io.write_stdout(text) catch _ { return false }
  true
}

fn is_redirected_from_terminal() -> Bool {
  Terminal.is_terminal(:error) and not Terminal.is_terminal(:output)
}

// Unlike an ordinary print, a write to this doesn't hold up the other tasks.
fn open_standard_error() -> net.ConnId? {
  if Exec.standard_stream(:error) is :ok(stream) { stream } else { none }
}

// Returns none while there's nothing to print yet, and an empty text when there never will be.
fn next_text() -> Text? {
  text = Output.take_all()
  if text.is_empty() and not Output.is_closed() { none } else { text }
}
