// The lines that the owner types, or that come from whatever else is standard input.
import io
import streams
import tasks

// No command comes near this, and a line with no end mustn't use up the memory.
const max_line_bytes = 4096

pub type Typed = line(Text) | too_long

pub type Keyboard { lines: streams.LineReader }

pub fn Keyboard.new() -> Keyboard { Keyboard { lines: streams.LineReader.new(max_line_bytes) } }

// Returns none once the input has ended.
pub fn Keyboard.next(edit self) -> Typed? {
  // The other tasks get a turn before each line. Otherwise a flood of commands would refill the
  // inbox whenever it had room, and neither a reading nor a stop would ever get in.
  pause(0s)

  has_line = @lines.next(io.read_stdin_chunk) catch streams.LineTooLong(_) { return :too_long }
  if has_line { :line(@lines.line().utf8_lossy()) } else { none }
}

fn pause(length: Duration) {
  if tasks.sleep(length) is not :woke { fail io.error("standard input", :canceled) }
}
