// A warning's id is that of the alert that announced it. A sensor has one warning at a time, so
// only its latest id is kept, and an earlier one can't be taken for a later warning.
import ./controller { Sensor }

pub type WarningIds { latest: Map<Sensor, Int> = Map() }

pub fn WarningIds.new() -> WarningIds {
  claim result.latest.is_empty()

  WarningIds {}
}

pub fn WarningIds.note(edit self, sensor: Sensor, id: Int) {
  claim every other: Sensor {
    @latest.get(other) == if other == sensor { some(id) } else { (old @latest).get(other) }
  }

  @latest[sensor] = id
}

// Returns the sensor whose latest warning has this id. That warning may have ended.
pub fn WarningIds.sensor(self, id: Int) -> Sensor? {
  claim match result {
    some(sensor) => @latest.get(sensor) == id
    none => every _, latest in @latest { latest != id }
  }

  for sensor, latest in @latest {
    if latest == id { return sensor }
  }

  none
}
