// leakguard --meter URL --valve URL --floor NAME URL ...
import cli
import client
import net
import settings
import sockets
import tasks
import server/mailbox
import ./controller { Controller, Length, Policy }
import ./devices { Device }
import ./flow { Rate }
import ./home { Floor, Home }
import ./notifier { Notifier }
import ./outbox { Alerts, Outbox }
import ./output { Backlog, Output }
import ./phone { Calls, Phone }
import ./secret { Secret }
import ./runner
import ./ending { Ending }
import ./promises

// Watches for leaks, warns you, and then closes the water main.
data Options {
  meter: cli.Setting,  // the flow meter's address
  valve: cli.Setting,  // the valve's address
  floors: List<(Text, cli.Setting)>,  // a wet-floor sensor's name and address
  max_flow: Length = 30m,  // how long water may run without a break
  trickle: Rate = 0.0,  // the most liters per minute that don't count as running water
  warning: Length = 1m,  // how long you have to cancel a warning
  recheck: Length = 15m,  // how long a cancel excuses a floor that stays wet
  poll: Length = 2s,  // the time between readings of each sensor
  timeout: Length = 2s,  // how long to wait for a device to answer
  retry: Length = 5s,  // the time between requests to the valve, or tries of an alert
  remind: Length = 2m,  // the time between reminders that the water isn't off yet
  notify: cli.Setting?,  // the address that alerts are sent to
  listen: net.Address?,  // where to take commands from your phone
  secret_file: cli.File?,  // the file whose first line your phone has to send
}
  where Set.of(floors.map(floor => floor.0)).size == floors.size, "two floors have the same name",
    (listen is none) == (secret_file is none), "--listen and --secret-file come together",
    listen is none or notify is not none, "--listen needs --notify"

Options is cli.Cli {
  meter as "--meter URL"
  valve as "--valve URL"
  floors as "--floor NAME URL"
  trickle as "--trickle RATE"
  notify as "--notify URL"
  listen as "--listen HOST:PORT"
  secret_file as "--secret-file FILE"
}

fn device(option: Literal, address: cli.Setting, timeout: Duration) -> Device {
  problem = cli.invalid("leakguard", "{option} needs an address such as http://10.0.0.5/state")
  url = settings.parse_url(address.setting()) else fail problem
  Device(url, timeout) catch _ { fail problem }
}

fn read_phone(options: Options) -> Phone? {
  (some(address), some(file)) = (options.listen, options.secret_file) else return none
  Phone {
    address,
    secret: Secret.read(file.path()) catch e {
      fail cli.invalid("leakguard", "--secret-file: {e}")
    },
  }
}

fn read_home() -> Home {
  options = cli.read<Options>("leakguard")
  Options { max_flow, trickle, warning, recheck, retry, remind, timeout, poll, .. } = options
  Home {
    meter: device("--meter", options.meter, timeout),
    valve: device("--valve", options.valve, timeout),
    floors: options.floors.map(((name, address)) => {
      Floor { name, device: device("--floor", address, timeout) }
    }),
    poll,
    policy: Policy { max_flow, trickle, warning, recheck, retry, remind },
    notifier: options.notify.map(address => {
      Notifier { address: device("--notify", address, timeout), retry, timeout }
    }),
    phone: read_phone(options),
  }
}

fn guard(home: Home, signals: sockets.SignalQueue) -> u8 {
  // The farewell is about the state that the run ended in, and nothing is said after it.
  claim any runner.run(_, _) returned state { say_farewell(state) returned result }
  claim after say_farewell(_) returned _ {
    output.say never called and output.say_and_alert never called
  }

  say_farewell(runner.run(home, signals))
}

// Says the last line, and returns the exit code.
fn say_farewell(state: Controller) -> u8 {
  claim last output.say_and_alert(line) returned _
    and promises.stop_is_truthful(state, line, result)
  claim output.say never called

  ending = Ending(state)
  output.say_and_alert(ending.last_line)
  ending.exit_code
}

// Guards the home, while other tasks print its lines and send its alerts.
fn guard_and_tell(home: Home, signals: sockets.SignalQueue) -> u8 {
  (exit_code, _) = tasks.all(
    () => output.print_during(() => guard(home, signals)),
    () => if home.notifier is some(notifier) { notifier.run() },
  )
  exit_code
}

pub fn main() -> u8 {
  home = read_home() catch e { return cli.report(e) }

  // The pool is quiet because its log lines would block if nobody read them.
  with Output = Backlog(),
      Alerts = Outbox(is_open: home.notifier is not none),
      Calls = mailbox.new(),
      Http = client.new_pool(quiet: true) {
    sockets.receive_signals([:int, :term, :hup, :tstp], signals => {
      phone = home.phone else return guard_and_tell(home, signals)
      phone.serve_until_exit(() => guard_and_tell(home, signals)) catch e {
        cli.report(cli.invalid("leakguard", "--listen: {e}"))
      }
    })
  }
}
