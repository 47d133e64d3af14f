// Stories of one hub that serves every device, and answers 503 while it's busy.
import server/scenarios { HostProcess, Peers }
import ./helpers/house { House, burst_pipe }
import ./helpers/owner { says, time_of, wait_until }
import ./helpers/setup { with_guard }

with scenarios
with Peers = House {}

type FloorCount = Int where 1 <= it <= 4
type Tenths = Int where 1 <= it <= 20
type Percent = Int where 1 <= it <= 100

fn served(device: Str) -> List<Moment> { Peers.hub_served.get(device) else [] }

fn time_of_first(guard: HostProcess, text: Str) -> Moment {
  printed = guard.stdout()
  time_of(printed.lines().first_where(line => line.contains(text)) else panic("it has been said"))
}

test "a hub that answers 503 while it's busy has its wet floor read, and its valve closed" {
  floor = each("cellar", "kitchen")
  Peers.wet_floors.add(floor)
  options = "--warning 1s --recheck 2s --poll 500ms --retry 1s --timeout 500ms"
  with_guard(options, on_hub: true, guard => {
    wait_until(guard, 700ms)
    expect guard.stdout().contains("WARNING: wet floor at {floor}")
    wait_until(guard, 6s)
    expect guard.stdout().contains("WATER OFF")
    wait_until(guard, 8s)
    expect not guard.stdout().contains("SILENT")
  })
}

test "a short --retry doesn't crowd a sensor out, even if the hub stays busy after it answers" {
  Peers.hub_delay = 144ms
  Peers.hub_linger = each(0s, 1ms, 5ms)
  Peers.valve_is_jammed = true
  burst_pipe("cellar")
  options = "--poll 600ms --warning 60ms --retry 12ms"
  with_guard(options, floors: ["cellar"], on_hub: true, guard => {
    wait_until(guard, 5.99s)
    expect served("cellar").size == 10 and served("meter").size == 10
    expect Peers.close_requests >= 19  // That's one in each turn since the shutoff began.
  })
}

test "a hub within the limit serves each sensor in its turn, and the valve whenever it's due" (
  floors: FloorCount,
  poll_tenths: Tenths,
  warning_tenths: Tenths,
  retry_percent: Percent,
  spare_percent: Percent,
  lingers: Bool,
) {
  set_time_limit(120s)
  poll = 500ms + 100ms * poll_tenths
  (warning, retry) = (poll * warning_tenths / 10, poll * retry_percent / 50)
  turn = poll / (floors + 1)
  limit = turn / 2
  transit = 5ms  // The simulated network adds up to this much to a request.
  Peers.hub_delay = (limit - transit) * (100 - spare_percent) / 100
  if lingers { Peers.hub_linger = min(Peers.hub_delay, 5ms) }

  names = List.filled_by(floors, floor => "floor{floor}")
  Peers.wet_floors.add(names[floors - 1])
  Peers.tap_is_on = true
  Peers.valve_is_jammed = true
  options = "--poll {poll} --warning {warning} --retry {retry}"
  with_guard(options, floors: names, on_hub: true, guard => {
    wait_until(guard, poll * 8 - 1ms)
    began = time_of(guard.stdout())
    expect not guard.stdout().contains("SILENT")
    for sensor in names + ["meter"] {
      polls = served(sensor).map(time => (time - began) / poll)

      // Several requests to the valve in one turn can cost a reading now and then.
      if retry >= turn { expect polls == [0, 1, 2, 3, 4, 5, 6, 7] }
      for first in 0..7 { expect polls.has(first) or polls.has(first + 1) }
    }

    // A request falls due at the first look at the clock after --retry, which is within 250 ms.
    // One that comes within a turn of the last one that was served needn't get through.
    var due = time_of_first(guard, "SHUTTING OFF")
    for time in served("valve") + [Clock.now()] {
      expect time <= due + limit + transit
      due = time + turn + retry + 250ms
    }

    Peers.valve_is_jammed = false
    expect says(guard, "WATER OFF", within: retry + 250ms + poll * 2)
  })
}
