// Which sensors have gone silent. That alone never starts a shutoff.
import ./controller { Sensor }

// One or two lost readings are normal on a home network.
pub const misses_until_silent = 3

type Misses = Int where 0 <= it <= misses_until_silent

pub type Silence { misses: Map<Sensor, Misses> = Map() }

pub fn Silence.new() -> Silence { Silence {} }

// Returns true if this is the miss that makes the sensor silent.
pub fn Silence.note_miss(edit self, sensor: Sensor) -> Bool {
  edit misses = @misses.get_or_insert(sensor, 0)
  if misses == misses_until_silent { return false }
  misses += 1
  misses == misses_until_silent
}

// Returns true if the sensor had been silent.
pub fn Silence.note_answer(edit self, sensor: Sensor) -> Bool {
  @misses.swap_remove(sensor) == misses_until_silent
}

pub fn Silence.sensors(self) -> List<Sensor> {
  @misses.filter_map((sensor, misses) => if misses == misses_until_silent { sensor } else { none })
}
