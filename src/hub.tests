import ./times { at }

with Traffic = Lanes()

const limit = 100ms

// Takes this long, and then fails if there's a fault.
fn answer(delay: Duration, fault: Fault?) {
  _ = tasks.sleep(delay)
  if fault is some(given) { fail given }
}

// Returns when each try began, of a request that's made after 20 ms and always gets `fault`.
// Another has been under way from the start.
fn tries(
  errand: Errand,
  fault: Fault,
  other: Errand,
  delay: Duration,
  its_fault: Fault? = none,
) -> List<Int> {
  start = Clock.monotonic()
  var times = List<Int>()
  _ = tasks.all(
    () => {
      _ = tasks.sleep(20ms)
      ask(errand, limit, () => {
        times.push((Clock.monotonic() - start).ms())
        answer(1ms, fault)
      }) catch given {
        expect given == fault
      }
    },
    () => ask(other, limit, () => answer(delay, its_fault)) catch _ {},
  )
  times
}

test "the floors go first and the meter last, and a late turn moves no later one" {
  turns = Turns { poll: 3s, floor_count: 2 }
  sensors: List<Sensor> = [:floor(0), :floor(1), :meter]
  expect sensors.map(sensor => turns.first(sensor, at(0s))) == [at(0s), at(1s), at(2s)]
  expect turns.next(at(1s), now: at(each(1s, 3.9s))) == at(4s)
  expect turns.next(at(1s), now: at(8s)) == at(10s)
  expect turns.hub_limit() == 500ms
}

test "a request that was turned away is sent once more, just after the other has been served" {
  errand = each(Errand.all)
  expect tries(errand, :status(503), errand.other(), 50ms) == [20, 60]
}

test "a device that hangs or fails neither delays another's request nor gets it sent twice" {
  errand = each(Errand.all)
  expect tries(errand, :status(503), errand.other(), 1h) == [20]
  expect tries(errand, :status(503), errand.other(), 50ms, :too_slow) == [20]
}

test "a fault that the other errand can't have caused gets no second try" {
  errand = each(Errand.all)
  expect tries(errand, :status(500), errand.other(), 50ms) == [20]
  expect tries(errand, :status(503), errand.other(), 5ms) == [20]
  expect tries(errand, :status(503), errand, 50ms) == [20]
}
