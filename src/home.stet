// The devices and the settings that the command line gives.
import ./controller { Length, Policy }
import ./devices { Device }
import ./hub { Turns }
import ./notifier { Notifier }
import ./phone { Phone }

pub data Floor { name: Text, device: Device }

pub data Home {
  meter: Device,
  valve: Device,
  floors: List<Floor>,
  poll: Length,
  policy: Policy,
  notifier: Notifier?,
  phone: Phone?,
}

pub fn Home.turns(self) -> Turns { Turns { poll: @poll, floor_count: @floors.size } }
