import ./times { at }

// Returns the seconds, among the given ones, at which the valve is asked to close.
fn requests(edit shutoff: Shutoff, from: Int, to: Int) -> List<Int> {
  var seconds = List<Int>()
  for second in from..to {
    if shutoff.take_request(at(1s * second), 5s) { seconds.push(second) }
  }

  seconds
}

test "the valve is asked again and again, even though it accepts" {
  var shutoff = Shutoff(at(0s))
  shutoff.note_accepted(at(0s))
  expect requests(edit shutoff, 0, 16) == [0, 5, 10, 15]
  expect not shutoff.is_confirmed
}

test "only a reading that was asked for after the shutoff began confirms it" {
  var shutoff = Shutoff(at(10s))
  shutoff.read_meter(false, at(each(9s, 10s)), at(11s))
  expect not shutoff.is_confirmed
  shutoff.read_meter(true, at(11s), at(12s))
  expect not shutoff.is_confirmed
  shutoff.read_meter(false, at(12s), at(13s))
  expect shutoff.is_confirmed
}

test "with no flow, the requests go on only until the valve has accepted one" {
  var shutoff = Shutoff(at(10s))
  shutoff.read_meter(false, at(11s), at(11s))
  shutoff.note_accepted(at(9s))  // This answers a request of an earlier shutoff.
  expect requests(edit shutoff, 11, 17) == [11, 16]
  shutoff.note_accepted(at(16s))
  expect requests(edit shutoff, 17, 60) == []
}

test "flow after a confirmation starts the requests again" {
  var shutoff = Shutoff(at(0s))
  shutoff.note_accepted(at(0s))
  shutoff.read_meter(false, at(1s), at(1s))
  shutoff.read_meter(true, at(30s), at(30s))
  expect not shutoff.is_confirmed and requests(edit shutoff, 30, 36) == [30, 35]
}
