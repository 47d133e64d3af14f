// The tasks. One owns the Controller and waits only for its inbox. Each sensor and each request to
// the valve has another, so that none of them can delay the rest.
import queue
import sockets
import tasks
import ./commands
import ./controller { Controller, Event, Notice }
import ./home { Home }
import ./hub { Lanes, Traffic }
import ./inputs { Inbox, Input, inbox, next_input }
import ./outbox { Alerts }
import ./output { say, say_and_alert }
import ./owner
import ./phone { Calls }
import ./sensors
import ./silence { Silence }
import ./valve { ask_valve }
import ./warning_ids { WarningIds }
import ./wording { Wording }

// Guards the home until a signal arrives, and returns the state that it was left in.
pub fn run(home: Home, signals: sockets.SignalQueue) -> Controller {
  claim any control(_, _) returned state { result == state }

  with Inbox = queue.Queue<Input>.new(64), Traffic = Lanes() {
    queue.Queue<MonotonicTime>.new(1).with_handle(requests => {
      (state, _) = tasks.all(
        () => {
          last = tasks.cancel_when(
            () => control(home, now => { _ = queue.put(requests, now) }),
            () => listen(home, signals),
          )

          // A request to the valve isn't canceled by a stop, and keeps its own time limit.
          queue.close(requests)
          queue.close(inbox)
          last
        },
        () => tasks.workers(
          max_tasks: tasks.unlimited,
          () => queue.pop(requests),
          sent_at => ask_valve(home, sent_at),
        ),
      )
      state
    })
  }
}

fn control(home: Home, close_valve: fn(MonotonicTime)) -> Controller {
  claim last Controller.step(latest, _, _) returned _ and result == latest

  // An event reaches the controller unchanged, and none is made up.
  claim before Controller.step(_, event, _) {
    last next_input returned input and match input {
      :event(sent) | :answered(_, sent) | :command(:tell(sent), _) => event == sent
      :command(:cancel_id(id), _) =>
        event is :cancel_only(named) and last WarningIds.sensor(_, id) returned named
      :missed(:meter, _) => last Silence.note_miss(_, :meter) returned is_reported
        and event == if is_reported { Event.meter_silent } else { Event.tick }
      :missed(_, _) | :command(:status | :help, _) | :stop => event is :tick
    }
  }

  words = Wording {
    policy: home.policy,
    floor_names: home.floors.map(floor => floor.name),
    has_phone: home.phone is not none,
  }

  var state = Controller(home.policy, home.floors.size), silence = Silence(), ids = WarningIds()
  say_and_alert("Watching the meter and {home.floors.size.with_noun("floor sensor")}.")
  say(commands.help)

  loop {
    input = next_input()
    now = Clock.monotonic()
    went_silent = input is :missed(missing, _) and silence.note_miss(missing)
    match input {
      :answered(sensor, _) => if silence.note_answer(sensor) {
        say_and_alert(words.answering_again(sensor))
      }
      :missed(sensor, fault) => if went_silent { say_and_alert(words.silent(sensor, fault)) }
      :event(_) | :command(_, _) | :stop => {}
    }

    outcome = state.step(input.as_event(ids, went_silent), now)
    var answer = ""
    for notice in outcome.notices {
      announce(notice, words, edit ids)
      if notice.is_answer() { answer.add("{words.notice(notice)}\n") }
    }

    if outcome.closes_valve { close_valve(now) }

    if input is :command(:status, _) {
      line = words.status(state, silence.sensors(), now, Alerts.undelivered())
      say(line)
      answer.add("{line}\n")
    }

    if input is :command(_, some(caller)) { Calls.reply(caller, answer) }
    if input is :stop { return state }
  }
}

fn announce(notice: Notice, words: Wording, edit ids: WarningIds) {
  if not notice.is_alert() { return say(words.notice(notice)) }

  // A warning is known by its alert's id. Nothing here waits, so no other alert can take that id.
  id = Alerts.next_id()
  if notice is :warning(sensor) { ids.note(sensor, id) }
  say_and_alert(words.alert(notice, id))
}

fn listen(home: Home, signals: sockets.SignalQueue) {
  _ = tasks.all(
    () => sensors.poll_all(home),
    () => owner.hear_keyboard(home),
    owner.hear_phone,
    () => owner.hear_signals(signals),
  )
}
