fn holding(count: Int) -> Outbox {
  var outbox = Outbox(is_open: true)
  for number in 1..=count { outbox.add("line {number}") }
  outbox
}

test "an alert stays the oldest until it's delivered" {
  var outbox = holding(2)
  expect outbox.oldest() == Alert { id: 1, text: "line 1" } and outbox.undelivered() == 2
  outbox.remove(1)
  expect outbox.oldest() == Alert { id: 2, text: "line 2" }
  outbox.remove(2)
  outbox.add("line 3")
  expect outbox.oldest() == Alert { id: 3, text: "line 3" } and outbox.undelivered() == 1
}

test "beyond 100 the oldest is dropped, and its late delivery costs no other" {
  var outbox = holding(100)
  expect outbox.oldest()?.id == 1
  outbox.add("line 101")
  outbox.remove(1)
  expect outbox.oldest() == Alert { id: 2, text: "line 2" } and outbox.undelivered() == 100
}

test "a closed outbox keeps what it has, and takes no more" {
  var outbox = holding(1)
  outbox.close()
  outbox.add("line 2")
  expect outbox.is_closed() and outbox.undelivered() == 1
}
