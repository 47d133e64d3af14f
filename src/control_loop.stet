// The task that owns the Controller. It gives it each input, and carries out what it decides.
import ./commands
import ./controller { Controller, Event, Notice }
import ./home { Home }
import ./inputs { Input, next_input }
import ./outbox { Alerts }
import ./output { say, say_and_alert }
import ./phone { Calls }
import ./silence { Silence }
import ./warning_ids { WarningIds }
import ./wording { Wording }

// Runs until a stop, and returns the state that the Controller was left in.
pub fn control(home: Home, close_valve: fn(MonotonicTime)) -> Controller {
  claim last Controller.step(latest, _, _) returned _ and result == latest

  // An event reaches the controller unchanged, and none is made up.
  claim before Controller.step(_, event, _) {
    last next_input returned input and match input {
      :event(sent) | :answered(_, sent) | :command(:tell(sent), _) => event == sent
      :command(:cancel_id(id), _) =>
        event is :cancel_only(named) and last WarningIds.sensor(_, id) returned named
      :missed(:meter, _) => last Silence.note_miss(_, :meter) returned is_reported
        and event == if is_reported { Event.meter_silent } else { Event.tick }
      :missed(_, _) | :command(:status | :help, _) | :stop => event is :tick
    }
  }

  words = Wording {
    policy: home.policy,
    floor_names: home.floors.map(floor => floor.name),
    has_phone: home.phone is not none,
  }

  var state = Controller(home.policy, home.floors.size), silence = Silence(), ids = WarningIds()
  say_and_alert(words.first_line())
  say(commands.help)

  loop {
    input = next_input()
    now = Clock.monotonic()
    went_silent = report_silence(input, words, edit silence)
    outcome = state.step(input.as_event(ids, went_silent), now)
    for notice in outcome.notices { announce(notice, words, edit ids) }
    if outcome.closes_valve { close_valve(now) }

    status = if input is :command(:status, _) {
      some(words.status(state, silence.sensors(), now, Alerts.undelivered()))
    } else {
      none
    }

    if status is some(line) { say(line) }
    if input is :command(_, some(caller)) {
      Calls.reply(caller, words.phone_answer(outcome.notices, status))
    }

    if input is :stop { return state }
  }
}

// Counts a miss or an answer, and tells of any change. Returns whether a sensor just went silent.
fn report_silence(input: Input, words: Wording, edit silence: Silence) -> Bool {
  match input {
    :missed(sensor, fault) => if silence.note_miss(sensor) {
      say_and_alert(words.silent(sensor, fault))
      return true
    }
    :answered(sensor, _) => if silence.note_answer(sensor) {
      say_and_alert(words.answering_again(sensor))
    }
    :event(_) | :command(_, _) | :stop => {}
  }

  false
}

fn announce(notice: Notice, words: Wording, edit ids: WarningIds) {
  if not notice.is_alert() { return say(words.notice(notice)) }

  // A warning is known by its alert's id. Nothing here waits, so no other alert can take that id.
  id = Alerts.next_id()
  if notice is :warning(sensor) { ids.note(sensor, id) }
  say_and_alert(words.alert(notice, id))
}
