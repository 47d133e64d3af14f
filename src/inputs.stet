// What the other tasks send to the one that owns the Controller, and the inbox where it waits.
import queue
import tasks
import server/mailbox { Ticket }
import ./commands { Command }
import ./controller { Event, Sensor }
import ./devices { Fault }
import ./warning_ids { WarningIds }

// The longest that the controller goes without looking at its countdowns.
const tick = 250ms

pub type Input =
  | event(Event)
  | answered(Sensor, Event)
  | missed(Sensor, Fault)
  | command(Command, caller: Ticket?)  // There's a caller if it came from the phone.
  | stop

pub fn Input.as_event(self, ids: WarningIds, went_silent: Bool) -> Event {
  match self {
    :event(event) | :answered(_, event) | :command(:tell(event), _) => event
    :command(:cancel_id(id), _) => :cancel_only(ids.sensor(id))
    :missed(:meter, _) if went_silent => :meter_silent
    :missed(_, _) | :command(:status | :help, _) | :stop => :tick
  }
}

pub shared port Inbox = queue.Queue<Input> { handle }

pub fn inbox(take request: queue.Request<Input>) -> queue.Response<Input> { Inbox.handle(request) }

pub fn next_input() -> Input {
  match tasks.limit_waits(tick, () => queue.pop(inbox)) {
    :ok(input) => input
    :not_yet if not tasks.is_canceled() => :event(:tick)
    :not_yet | :done => :stop
  }
}

// The inbox only refuses an input once the controller has stopped.
pub fn post(take input: Input) { _ = queue.put(inbox, input) }
