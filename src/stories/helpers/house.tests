// The fake house: its meter, floors and valve, a hub that can serve them, and the alerts' address.
// A story reaches its fields through `Peers`.
import server/scenarios { FakeResponse, PeerRequest, Peers }

pub shared data House {
  tap_is_on: Bool = false,
  tap_rate: F64 = 8.0,
  wet_floors: Set<Text> = Set(),
  valve_is_jammed: Bool = false,  // It then says that it closed, and doesn't.
  valve_is_closed: Bool = false,
  valve_delay: Duration = 0s,  // It acts at once, and answers this much later.
  close_requests: Int = 0,
  meter_delay: Duration = 0s,  // It measures at once, and answers this much later.
  meter_requests: Int = 0,
  alert_status: Int = 200,
  first_alert_statuses: List<Int> = [],  // These are used up before alert_status.
  alert_delay: Duration = 0s,
  alerts_tried: List<Int> = [],
  alerts: List<(Int, Text)> = [],  // the id and the text of each that was accepted
  hub_delay: Duration = 50ms,      // how long the hub takes over a request
  hub_linger: Duration = 0s,       // how much of that comes after its answer
  hub_busy_until: Moment = Moment.epoch(),
  hub_served: Map<Text, List<Moment>> = Map(),  // when it took up each device's requests
}

pub House is Peers {
  fn respond(edit self, request: PeerRequest) -> FakeResponse {
    if request.peer == "hub" { @answer_as_hub(request) } else { @answer(request) }
  }
}

// The hub serves each device under its name, and answers 503 while it's busy with another request.
fn House.answer_as_hub(edit self, request: PeerRequest) -> FakeResponse {
  if request.at < @hub_busy_until { return FakeResponse { status: 503 } }
  @hub_busy_until = request.at + @hub_delay
  [method, device] = request.route else panic("a path on the hub is a device's name")
  @hub_served.get_or_insert(device, []).push(request.at)
  answer = @answer(PeerRequest { ..request, peer: device, route: [method] })
  FakeResponse { ..answer, delay_ms: (@hub_delay - @hub_linger).ms() }
}

fn House.answer(edit self, request: PeerRequest) -> FakeResponse {
  match request.peer {
    "meter" => {
      rate = if @tap_is_on and not @valve_is_closed { @tap_rate } else { 0.0 }
      expect request.header("cache-control") == "no-cache"  // A cached answer isn't fresh.
      @meter_requests += 1
      FakeResponse { body: "\{\"liters_per_minute\": {rate}}", delay_ms: @meter_delay.ms() }
    }
    "valve" => {
      expect request.route == ["POST"] and request.text_at("state") == "closed"
      @close_requests += 1
      if not @valve_is_jammed { @valve_is_closed = true }
      FakeResponse { body: `{"state": "closed"}`, delay_ms: @valve_delay.ms() }
    }
    "alerts" => {
      expect request.route == ["POST"] and request.header("content-type") == "application/json"
      (id, text) = (request.int_at("id"), request.text_at("text"))
      expect request.body == "\{\"id\":{id},\"text\":\"{text}\"}"
      @alerts_tried.push(id)
      status = if @first_alert_statuses.is_empty() {
        @alert_status
      } else {
        @first_alert_statuses.remove(0)
      }

      if 200 <= status <= 299 { @alerts.push((id, text)) }
      FakeResponse { status, delay_ms: @alert_delay.ms() }
    }
    else => FakeResponse { body: "\{\"wet\": {@wet_floors.has(request.peer)}}" }
  }
}

with scenarios
with Peers = House {}

pub fn burst_pipe(floor: Str) {
  Peers.tap_is_on = true
  Peers.wet_floors.add(floor)
}

// Jams the valve, so that the meter reads `rate` until the story changes it.
pub fn hold_meter_at(rate: F64) {
  Peers.tap_is_on = true
  Peers.tap_rate = rate
  Peers.valve_is_jammed = true
}
