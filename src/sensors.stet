// The tasks that read the sensors, and post each reading or miss.
import tasks
import ./controller { Event, Sensor }
import ./devices { Device }
import ./home { Home }
import ./hub
import ./inputs { post }

pub fn poll(home: Home, sensor: Sensor, first_turn: MonotonicTime) {
  // A reading is passed on just as it was taken, and a miss never stands in for one.
  claim before post(input) {
    input is :missed(_, _)
      or (input is :answered(_, event) and last read(_, sensor) returned got and got == event)
  }

  var turn = first_turn
  while tasks.sleep(turn - Clock.monotonic()) is :woke {
    // However late this turn is, the next keeps its place, so that no two sensors drift together.
    turn += home.poll * (1 + (Clock.monotonic() - turn) / home.poll)
    event = hub.ask(:reading, home.hub_limit(), () => read(home, sensor)) catch fault {
      post(:missed(sensor, fault))
      continue
    }

    post(:answered(sensor, event))
  }
}

fn read(home: Home, sensor: Sensor) -> Event {
  claim if succeeds {
    match sensor {
      :meter => read_meter returned result
      :floor(floor) => any Device.is_wet(_) returned is_wet { result == :floor_read(floor, is_wet) }
    }
  }

  match sensor {
    :meter => read_meter(home.meter)
    :floor(floor) => :floor_read(floor, home.floors[floor].device.is_wet())
  }
}

fn read_meter(meter: Device) -> Event {
  // A reading is dated from before it was asked for, however late it's answered.
  claim before read_clock() { Device.rate never called }
  claim if succeeds {
    result is :meter_read(rate, time) and read_clock returned time and Device.rate returned rate
  }

  asked_at = read_clock()
  :meter_read(meter.rate(), asked_at)
}

// Claims name this and not the Clock, which the HTTP client reads too.
fn read_clock() -> MonotonicTime {
  claim Clock.monotonic returned result

  Clock.monotonic()
}
