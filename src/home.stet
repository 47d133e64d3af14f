// The devices and the settings that the command line gives.
import ./controller { Length, Policy }
import ./devices { Device }
import ./notifier { Notifier }
import ./phone { Phone }

pub data Floor { name: Text, device: Device }

pub data Home {
  meter: Device,
  valve: Device,
  floors: List<Floor>,
  poll: Length,
  policy: Policy,
  notifier: Notifier?,
  phone: Phone?,
}

// The sensors are asked in turn, evenly spread over each poll, as one hub may serve them all.
pub fn Home.turn(self) -> Duration { @poll / (@floors.size + 1) }

// A hub that's quicker than this can serve both a sensor and the valve in one turn.
pub fn Home.hub_limit(self) -> Duration { @turn() / 2 }
