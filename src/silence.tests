test "a sensor is reported once when it goes silent, and once when it's back" {
  var silence = Silence()
  expect List.filled_by(5, _ => silence.note_miss(:meter)) == [false, false, true, false, false]
  expect not silence.note_miss(:floor(0)) and silence.sensors() == [:meter]
  expect silence.note_answer(:meter) and not silence.note_answer(:meter)
  expect silence.sensors() == []
}

test "only misses in a row count" {
  var silence = Silence()
  for _ in 0..3 {
    expect not silence.note_miss(:meter) and not silence.note_miss(:meter)
    expect not silence.note_answer(:meter)
  }
}
