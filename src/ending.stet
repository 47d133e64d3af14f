// How a stop leaves the house. The last line and the exit code both come from this one decision.
import ./controller { Controller }
import ./promises

pub table Ending | exit_code: u8 | last_line: Str {
  unconfirmed    | 3             | "Stopped. A shutoff is STILL UNCONFIRMED: water may be running. Close the main by hand."
  no_flow        | 0             | "Stopped. No shutoff is unconfirmed: the flow stopped, but the valve may still be open."
  water_off      | 0             | "Stopped. No shutoff is unconfirmed: the water is off."
  warning        | 0             | "Stopped. No shutoff is unconfirmed, but a WARNING was running, and the water was left on."
  quiet          | 0             | "Stopped. No shutoff is unconfirmed."
}

pub fn Ending.new(state: Controller) -> Ending {
  claim promises.stop_is_truthful(state, result.last_line, result.exit_code)

  match state.shutoff?.progress() {
    some(:unconfirmed) => :unconfirmed
    some(:no_flow) => :no_flow
    some(:water_off) => :water_off
    none if not state.warnings().is_empty() => :warning
    none => :quiet
  }
}
