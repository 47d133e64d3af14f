// The lines that the owner types, or that come from whatever else is standard input.
import exec
import io
import net
import streams
import tasks
import unix
import ./output { say }

// No command comes near this, and a line with no end mustn't use up the memory.
const max_line_bytes = 4096

// How often to look at a terminal.
const look_again = 50ms

pub type Typed = line(Text) | too_long

pub type Keyboard { lines: streams.LineReader, terminal: net.ConnId? }

pub fn Keyboard.new() -> Keyboard {
  Keyboard { lines: streams.LineReader.new(max_line_bytes), terminal: open_terminal() }
}

fn open_terminal() -> net.ConnId? {
  if not Terminal.is_terminal(:input) { return none }
  if Exec.standard_stream(:input) is :ok(terminal) { terminal } else { none }
}

// Returns none once the input has ended.
pub fn Keyboard.next(edit self) -> Typed? {
  // The other tasks get a turn before each line. Otherwise a flood of commands would refill the
  // inbox whenever it had room, and neither a reading nor a stop would ever get in.
  pause(0s)

  terminal = @terminal
  has_line = @lines.next(() => next_chunk(terminal)) catch streams.LineTooLong(_) {
    return :too_long
  }

  if has_line { :line(@lines.line().utf8_lossy()) } else { none }
}

// The system freezes a program that reads a terminal from the background. So a terminal is read
// only in the foreground, and never by a read that waits, which could outlast that.
fn next_chunk(input: net.ConnId?) -> List<u8>? {
  terminal = input else return wait_for_chunk()
  var chunk = List<u8>()
  loop {
    if is_in_background(terminal) {
      say("In the background. Still watching, but type `fg` before any command.")
      while is_in_background(terminal) { pause(look_again) }
    }

    match Net.read_some(terminal, edit chunk, max_line_bytes) {
      :ok(0) => pause(look_again)
      :ok(_) => return chunk
      :closed if takes_lines(terminal) => ignore_ctrl_d()
      :closed | :broken => return none
    }
  }
}

// Reads a pipe, a file, or a terminal that couldn't be opened for reads that never wait.
fn wait_for_chunk() -> List<u8>? {
  loop {
    chunk = io.read_stdin_chunk()
    if chunk is not none or not Terminal.is_terminal(:input) { return chunk }
    ignore_ctrl_d()
  }
}

// Ctrl-D reads just like the end of a terminal, but one that has gone has no modes to tell of.
fn takes_lines(terminal: net.ConnId) -> Bool {
  Exec.modes(terminal) is :ok(modes) and modes.has(:icanon)
}

fn ignore_ctrl_d() {
  say("Ctrl-D is ignored: still taking commands. Ctrl-C stops it.")
  pause(0s)  // The other tasks get a turn, as they do before each line.
}

// This is false for a terminal that doesn't control the program, and so can't freeze it.
fn is_in_background(terminal: net.ConnId) -> Bool {
  Exec.foreground(terminal) is :ok(group) and group != Process.identity().process_group
}

fn pause(length: Duration) {
  if tasks.sleep(length) is not :woke { fail io.error("standard input", :canceled) }
}
