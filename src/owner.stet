// The tasks that take the owner's signals and commands.
import sockets
import tasks
import server/mailbox
import ./commands
import ./home { Home }
import ./inputs { post }
import ./keyboard { Keyboard }
import ./output { say }
import ./phone { Calls }
import ./wording

pub fn hear_signals(signals: sockets.SignalQueue) {
  // Ctrl-Z is never taken for a stop.
  claim before post(_) {
    last sockets.SignalQueue.next returned signal and signal is not some(:tstp)
  }

  while signals.next() is some(signal) {
    if signal is not :tstp { return post(:stop) }
    say(wording.ctrl_z_ignored)
  }
}

pub fn hear_phone() {
  while mailbox.receive(Calls) is some((caller, command)) { post(:command(command, caller)) }
  Calls.close()
}

pub fn hear_keyboard(home: Home) {
  obey_each_line(home) catch e {
    if not tasks.is_canceled() { say(wording.input_failed(e)) }
  }

  if tasks.is_canceled() { return }
  say(wording.input_ended(has_phone: home.phone is not none))
}

fn obey_each_line(home: Home) {
  var keys = Keyboard()
  while keys.next() is some(typed) {
    match typed {
      :line(line) => obey(home, line)
      :too_long => say(commands.help)
    }
  }
}

fn obey(home: Home, line: Str) {
  if line.is_blank() { return }
  match commands.parse(line) {
    :help => say(commands.help)
    :cancel_id(_) if home.notifier is none => say(commands.help)  // Only alerts have ids.
    command => post(:command(command, none))
  }
}
