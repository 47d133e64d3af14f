import web

fn device() -> Device { Device("http://device.example/state", 1s) }

fn answering(status: u16, body: Str) -> web.FakeHttp {
  web.FakeHttp { replies: [web.reply(status, body)] }
}

fn meter_says(body: Str, status: u16 = 200) -> Rate {
  with Http = answering(status, body) { device().rate() }
}

fn floor_says(body: Str) -> Bool {
  with Http = answering(200, body) { device().is_wet() }
}

test "a rate is read just as the meter gave it" {
  expect meter_says(`{"liters_per_minute": 12}`) == 12.0
  expect meter_says(`{"liters_per_minute": 0.001, "battery": 80}`) == 0.001
  expect meter_says(each(`{"liters_per_minute": 0}`, `{"liters_per_minute": 0.0}`)) == 0.0
}

test "a damaged answer never passes for no flow" {
  body = each(
    "",
    "0",
    `{}`,
    `{"liters_per_minute": null}`,
    `{"liters_per_minute": -1}`,
    `{"liters_per_minute": "NaN"}`,
    `{"liters_per_minute": 0`,
    `{"liters_per_minute": 5, "liters_per_minute": 0}`,
    `{"wet": false}`,
  )
  expect meter_says(body) fails :garbled
}

test "an error's body isn't a reading" {
  expect meter_says(`{"liters_per_minute": 0}`, 503) fails :status(503)
}

test "a floor is wet or dry only if its sensor says so" {
  expect floor_says(`{"wet": true}`) and not floor_says(`{"wet": false}`)
  expect floor_says(each(`{}`, `{"wet": 0}`, `{"wet": null}`)) fails :garbled
}

test "the valve gets one request, which asks it to close" {
  var http = answering(500, "")
  with Http = edit http { expect device().close() fails :status(500) }
  expect http.sent.size == 1 and http.sent[0].method == "POST"
  expect http.sent[0].url == "http://device.example/state"
  expect http.sent[0].body == `{"state":"closed"}`
}
