// The tasks. One owns the Controller and waits only for its inbox. Each sensor and each request to
// the valve has another, so that none of them can delay the rest.
import queue
import sockets
import tasks
import server/mailbox { Ticket }
import ./commands { Command }
import ./controller { Controller, Event, Length, Notice, Policy, Sensor }
import ./devices { Device, Fault }
import ./hub { Lanes, Traffic }
import ./keyboard { Keyboard }
import ./notifier { Notifier }
import ./outbox { Alerts }
import ./output { say, say_and_alert }
import ./phone { Calls, Phone }
import ./silence { Silence }
import ./warning_ids { WarningIds }
import ./wording { Wording }

// The longest that the controller goes without looking at its countdowns.
const tick = 250ms

pub data Floor { name: Text, device: Device }

pub data Home {
  meter: Device,
  valve: Device,
  floors: List<Floor>,
  poll: Length,
  policy: Policy,
  notifier: Notifier?,
  phone: Phone?,
}

// The sensors are asked in turn, evenly spread over each poll, as one hub may serve them all.
fn Home.turn(self) -> Duration { @poll / (@floors.size + 1) }

// A hub that's quicker than this can serve both a sensor and the valve in one turn.
fn Home.hub_limit(self) -> Duration { @turn() / 2 }

type Input =
  | event(Event)
  | answered(Sensor, Event)
  | missed(Sensor, Fault)
  | command(Command, caller: Ticket?)  // There's a caller if it came from the phone.
  | stop

fn Input.as_event(self, ids: WarningIds, went_silent: Bool) -> Event {
  match self {
    :event(event) | :answered(_, event) | :command(:tell(event), _) => event
    :command(:cancel_id(id), _) => :cancel_only(ids.sensor(id))
    :missed(:meter, _) if went_silent => :meter_silent
    :missed(_, _) | :command(:status | :help, _) | :stop => :tick
  }
}

shared port Inbox = queue.Queue<Input> { handle }

fn inbox(take request: queue.Request<Input>) -> queue.Response<Input> { Inbox.handle(request) }

// Guards the home until a signal arrives, and returns the state that it was left in.
pub fn run(home: Home, signals: sockets.SignalQueue) -> Controller {
  claim any control(_, _) returned state { result == state }

  with Inbox = queue.Queue<Input>.new(64), Traffic = Lanes() {
    queue.Queue<MonotonicTime>.new(1).with_handle(requests => {
      (state, _) = tasks.all(
        () => {
          last = tasks.cancel_when(
            () => control(home, now => { _ = queue.put(requests, now) }),
            () => listen(home, signals),
          )

          // A request to the valve isn't canceled by a stop, and keeps its own time limit.
          queue.close(requests)
          queue.close(inbox)
          last
        },
        () => tasks.workers(
          max_tasks: tasks.unlimited,
          () => queue.pop(requests),
          sent_at => ask_valve(home, sent_at),
        ),
      )
      state
    })
  }
}

fn control(home: Home, close_valve: fn(MonotonicTime)) -> Controller {
  claim last Controller.step(latest, _, _) returned _ and result == latest

  // An event reaches the controller unchanged, and none is made up.
  claim before Controller.step(_, event, _) {
    last next_input returned input and match input {
      :event(sent) | :answered(_, sent) | :command(:tell(sent), _) => event == sent
      :command(:cancel_id(id), _) =>
        event is :cancel_only(named) and last WarningIds.sensor(_, id) returned named
      :missed(:meter, _) => last Silence.note_miss(_, :meter) returned is_reported
        and event == if is_reported { Event.meter_silent } else { Event.tick }
      :missed(_, _) | :command(:status | :help, _) | :stop => event is :tick
    }
  }

  words = Wording {
    policy: home.policy,
    floor_names: home.floors.map(floor => floor.name),
    has_phone: home.phone is not none,
  }

  var state = Controller(home.policy, home.floors.size), silence = Silence(), ids = WarningIds()
  say_and_alert("Watching the meter and {home.floors.size.with_noun("floor sensor")}.")
  say(commands.help)

  loop {
    input = next_input()
    now = Clock.monotonic()
    went_silent = input is :missed(missing, _) and silence.note_miss(missing)
    match input {
      :answered(sensor, _) => if silence.note_answer(sensor) {
        say_and_alert(words.answering_again(sensor))
      }
      :missed(sensor, fault) => if went_silent { say_and_alert(words.silent(sensor, fault)) }
      :event(_) | :command(_, _) | :stop => {}
    }

    outcome = state.step(input.as_event(ids, went_silent), now)
    var answer = ""
    for notice in outcome.notices {
      announce(notice, words, edit ids)
      if notice.is_answer() { answer.add("{words.notice(notice)}\n") }
    }

    if outcome.closes_valve { close_valve(now) }

    if input is :command(:status, _) {
      line = words.status(state, silence.sensors(), now, Alerts.undelivered())
      say(line)
      answer.add("{line}\n")
    }

    if input is :command(_, some(caller)) { Calls.reply(caller, answer) }
    if input is :stop { return state }
  }
}

fn announce(notice: Notice, words: Wording, edit ids: WarningIds) {
  if not notice.is_alert() { return say(words.notice(notice)) }

  // A warning is known by its alert's id. Nothing here waits, so no other alert can take that id.
  id = Alerts.next_id()
  if notice is :warning(sensor) { ids.note(sensor, id) }
  say_and_alert(words.alert(notice, id))
}

fn next_input() -> Input {
  match tasks.limit_waits(tick, () => queue.pop(inbox)) {
    :ok(input) => input
    :not_yet if not tasks.is_canceled() => :event(:tick)
    :not_yet | :done => :stop
  }
}

// The inbox only refuses an input once the controller has stopped.
fn post(take input: Input) { _ = queue.put(inbox, input) }

fn listen(home: Home, signals: sockets.SignalQueue) {
  start = Clock.monotonic()
  _ = tasks.all(
    () => tasks.each_index(home.floors.size, floor => {
      poll(home, :floor(floor), start + home.turn() * floor)
    }),
    () => poll(home, :meter, start + home.turn() * home.floors.size),
    () => hear_owner(home),
    hear_phone,
    () => hear_signals(signals),
  )
}

fn hear_signals(signals: sockets.SignalQueue) {
  // Ctrl-Z is never taken for a stop.
  claim before post(_) {
    last sockets.SignalQueue.next returned signal and signal is not some(:tstp)
  }

  while signals.next() is some(signal) {
    if signal is not :tstp { return post(:stop) }
    say("Ctrl-Z is ignored: still watching. Ctrl-C stops it.")
  }
}

fn hear_phone() {
  while mailbox.receive(Calls) is some((caller, command)) { post(:command(command, caller)) }
  Calls.close()
}

fn hear_owner(home: Home) {
  obey_each_line(home) catch e {
    if not tasks.is_canceled() { say("Commands can't be read: {e.unquoted()}.") }
  }

  if tasks.is_canceled() { return }
  say(
    if home.phone is none {
      "Input has ended. Still watching, but nothing can be canceled."
    } else {
      "Input has ended. Still watching, and taking commands from your phone."
    }
  )
}

fn obey_each_line(home: Home) {
  var keys = Keyboard()
  while keys.next() is some(typed) {
    match typed {
      :line(line) => obey(home, line)
      :too_long => say(commands.help)
    }
  }
}

fn obey(home: Home, line: Str) {
  if line.is_blank() { return }
  match commands.parse(line) {
    :help => say(commands.help)
    :cancel_id(_) if home.notifier is none => say(commands.help)  // Only alerts have ids.
    command => post(:command(command, none))
  }
}

fn poll(home: Home, sensor: Sensor, first_turn: MonotonicTime) {
  // A reading is passed on just as it was taken, and a miss never stands in for one.
  claim before post(input) {
    input is :missed(_, _)
      or (input is :answered(_, event) and last read(_, sensor) returned got and got == event)
  }

  var turn = first_turn
  while tasks.sleep(turn - Clock.monotonic()) is :woke {
    // However late this turn is, the next keeps its place, so that no two sensors drift together.
    turn += home.poll * (1 + (Clock.monotonic() - turn) / home.poll)
    event = hub.ask(:reading, home.hub_limit(), () => read(home, sensor)) catch fault {
      post(:missed(sensor, fault))
      continue
    }

    post(:answered(sensor, event))
  }
}

fn read(home: Home, sensor: Sensor) -> Event {
  claim if succeeds {
    match sensor {
      :meter => read_meter returned result
      :floor(floor) => any Device.is_wet(_) returned is_wet { result == :floor_read(floor, is_wet) }
    }
  }

  match sensor {
    :meter => read_meter(home.meter)
    :floor(floor) => :floor_read(floor, home.floors[floor].device.is_wet())
  }
}

fn read_meter(meter: Device) -> Event {
  // A reading is dated from before it was asked for, however late it's answered.
  claim before read_clock() { Device.rate never called }
  claim if succeeds {
    result is :meter_read(rate, time) and read_clock returned time and Device.rate returned rate
  }

  asked_at = read_clock()
  :meter_read(meter.rate(), asked_at)
}

// Claims name this and not the Clock, which the HTTP client reads too.
fn read_clock() -> MonotonicTime {
  claim Clock.monotonic returned result

  Clock.monotonic()
}

fn ask_valve(home: Home, sent_at: MonotonicTime) {
  // The controller hears of an acceptance just when there was one.
  claim before post(input) {
    input == :event(:valve_accepted(sent_at)) and Device.close returned _
  }

  claim Device.close called and (post called) == (Device.close returned _)

  hub.ask(:closing, home.hub_limit(), () => home.valve.close()) catch fault {
    return say("Asked the valve to close, but {fault.describe()}.")
  }

  say("Asked the valve to close, and it accepted.")
  post(:event(:valve_accepted(sent_at)))
}
