// The task that makes one request to the valve.
import ./devices { Device }
import ./home { Home }
import ./hub
import ./inputs { post }
import ./output { say }
import ./wording

pub fn ask_valve(home: Home, sent_at: MonotonicTime) {
  // The controller hears of an acceptance just when there was one.
  claim before post(input) {
    input == :event(:valve_accepted(sent_at)) and Device.close returned _
  }

  claim Device.close called and (post called) == (Device.close returned _)

  hub.ask(:closing, home.turns().hub_limit(), () => home.valve.close()) catch fault {
    return say(wording.valve_failed(fault))
  }

  say(wording.valve_accepted)
  post(:event(:valve_accepted(sent_at)))
}
