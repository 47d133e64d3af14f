// What the owner can type.
import time
import ./controller { Event }

pub type Command = tell(Event) | cancel_id(Int) | status | help

pub const help = "You can type `cancel`, `snooze 2h` (or 90m, …), `resume`, `reset` or `status`."

// Anything that isn't exactly a command gets the help, so that a slip can't cancel a warning.
pub fn parse(line: Str) -> Command {
  text = line.trim().lower_ascii()
  match text.cut(' ') {
    ("cancel", none) => :tell(:cancel)
    ("cancel", some(rest)) if rest.trim().parse_digits(10) is some(id) => :cancel_id(id)
    ("snooze", some(rest)) if time.parse_duration(rest.trim()) is some(length) and length > 0s =>
      :tell(:snooze(length))
    ("resume", none) => :tell(:resume)
    ("reset", none) => :tell(:reset)
    ("status", none) => :status
    else => :help
  }
}
