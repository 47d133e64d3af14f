// The tasks that read the sensors, and post each reading or miss.
import tasks
import ./controller { Event, Sensor }
import ./devices { Device }
import ./home { Home }
import ./hub
import ./inputs { post }

// Reads each sensor in its turn, until the task is canceled.
pub fn poll_all(home: Home) {
  start = Clock.monotonic()
  _ = tasks.all(
    () => tasks.each_index(home.floors.size, floor => poll(home, :floor(floor), start)),
    () => poll(home, :meter, start),
  )
}

fn poll(home: Home, sensor: Sensor, start: MonotonicTime) {
  // A reading is passed on just as it was taken, and a miss never stands in for one.
  claim before post(input) {
    input is :missed(_, _)
      or (input is :answered(_, event) and last read(_, sensor) returned got and got == event)
  }

  turns = home.turns()
  var turn = turns.first(sensor, start)
  while tasks.sleep(turn - Clock.monotonic()) is :woke {
    turn = turns.next(turn, Clock.monotonic())
    event = hub.ask(:reading, turns.hub_limit(), () => read(home, sensor)) catch fault {
      post(:missed(sensor, fault))
      continue
    }

    post(:answered(sensor, event))
  }
}

fn read(home: Home, sensor: Sensor) -> Event {
  claim if succeeds {
    match sensor {
      :meter => read_meter returned result
      :floor(floor) => any Device.is_wet(_) returned is_wet { result == :floor_read(floor, is_wet) }
    }
  }

  match sensor {
    :meter => read_meter(home.meter)
    :floor(floor) => :floor_read(floor, home.floors[floor].device.is_wet())
  }
}

fn read_meter(meter: Device) -> Event {
  // A reading is dated from before it was asked for, however late it's answered.
  claim before read_clock() { Device.rate never called }
  claim if succeeds {
    result is :meter_read(rate, time) and read_clock returned time and Device.rate returned rate
  }

  asked_at = read_clock()
  :meter_read(meter.rate(), asked_at)
}

// Claims name this and not the Clock, which the HTTP client reads too.
fn read_clock() -> MonotonicTime {
  claim Clock.monotonic returned result

  Clock.monotonic()
}
