// One hub may serve the sensors and the valve, and answer 503 while it's busy. Sensors take turns,
// but the valve can't wait for one, so its request may meet a reading. Whichever is turned away is
// sent again once the other has been served. A lock would be simpler, but a device that hangs would
// then delay the rest.
import tasks
import ./controller { Length, Sensor }
import ./devices { Fault }

// A hub may stay busy for a moment after it answers, and that's when the valve tends to be asked.
const settle = 10ms

const changed = tasks.Notify.new()

// ## Turns

// Each poll is divided evenly among the sensors: the floors in order, and then the meter.
pub data Turns { poll: Length, floor_count: Size }

fn Turns.length(self) -> Duration { @poll / (@floor_count + 1) }

// A hub that's quicker than this can serve both a sensor and the valve in one turn.
pub fn Turns.hub_limit(self) -> Duration { @length() / 2 }

pub fn Turns.first(self, sensor: Sensor, start: MonotonicTime) -> MonotonicTime {
  place = if sensor is :floor(floor) { floor } else { @floor_count }
  start + @length() * place
}

// However late a turn is taken, the next keeps its place, so that no two sensors drift together.
pub fn Turns.next(self, turn: MonotonicTime, now: MonotonicTime) -> MonotonicTime {
  turn + @poll * (1 + (now - turn) / @poll)
}

// ## Second tries

pub type Errand = reading | closing

fn Errand.other(self) -> Errand {
  if self is :reading { :closing } else { :reading }
}

// From when a request was sent until it was answered.
pub data Span { from: MonotonicTime, to: MonotonicTime }

fn Span.overlaps(self, other: Span) -> Bool { @from <= other.to and other.from <= @to }

// The requests of one errand.
pub data Lane {
  under_way: Int = 0,
  turned_away: Int = 0,  // those that got 503, and wait for a second try or its answer
  last_served: Span? = none,
}

pub shared port Traffic = Lanes { lane, begin, end, add_turned_away }

pub type Lanes { by_errand: [Lane; 2] }

pub fn Lanes.new() -> Lanes { Lanes { by_errand: [Lane {}; 2] } }

pub fn Lanes.lane(self, errand: Errand) -> Lane { @by_errand[Int(errand)] }

pub fn Lanes.begin(edit self, errand: Errand) { @by_errand[Int(errand)].under_way += 1 }

pub fn Lanes.end(edit self, errand: Errand, served: Span?) {
  edit lane = @by_errand[Int(errand)]
  lane.under_way -= 1
  lane.last_served = served else lane.last_served
  changed.wake_all()
}

pub fn Lanes.add_turned_away(edit self, errand: Errand, change: Int) {
  @by_errand[Int(errand)].turned_away += change
  changed.wake_all()
}

// Makes the request, and once more if it got 503 while the other errand was being served. Any other
// 503 is the device's own, and stands. `limit` is the longest that a hub may take over a request.
pub fn ask<R>(errand: Errand, limit: Duration, request: fn() -> R fails Fault) -> R {
  // With a short --retry, a valve that has just been served would get ahead of the reading again.
  if errand is :closing {
    _ = changed.wait_until(limit, () => Traffic.lane(:reading).turned_away == 0)
  }

  let_settle(errand.other(), limit)
  from = Clock.monotonic()
  track(errand, request) catch :status(503) {
    _counted = TurnedAway(errand)
    first_try = Span { from, to: Clock.monotonic() }
    if not wait_until_served(errand.other(), first_try, limit) { fail Fault.status(503) }
    let_settle(errand.other(), limit)
    track(errand, request)
  }
}

// Counts a request as turned away for as long as it's held.
unique type TurnedAway { errand: Errand } cleanup Traffic.add_turned_away(errand, -1)

fn TurnedAway.new(errand: Errand) -> TurnedAway {
  Traffic.add_turned_away(errand, 1)
  TurnedAway { errand }
}

// Returns whether one of the errand's requests was under way during `span`, and got served.
fn wait_until_served(errand: Errand, span: Span, limit: Duration) -> Bool {
  _ = changed.wait_until(limit, () => Traffic.lane(errand).under_way == 0)
  Traffic.lane(errand).last_served is some(served) and served.overlaps(span)
}

// Waits until the hub should be free after the errand's latest request. That's `settle` after its
// answer, or `limit` after it was sent if that's sooner. A hub within the limit is free by then,
// and a longer wait could push the next request into another sensor's turn.
fn let_settle(errand: Errand, limit: Duration) {
  served = Traffic.lane(errand).last_served else return
  _ = tasks.sleep(min(served.to + settle, served.from + limit) - Clock.monotonic())
}

fn track<R>(errand: Errand, request: fn() -> R fails Fault) -> R {
  from = Clock.monotonic()
  Traffic.begin(errand)
  answer = request() catch fault {
    Traffic.end(errand, served: none)
    fail fault
  }

  Traffic.end(errand, served: Span { from, to: Clock.monotonic() })
  answer
}
