// Lines that several files of stories expect. They're spelled out, so that a slip in the program's
// wording can't change both.

pub const no_flow =
  "NO FLOW: a fresh reading shows none, but the valve may still be open. Still asking it to close."

pub const water_off =
  "WATER OFF: a fresh reading shows no flow. Type `reset` before you open the valve."

pub const too_late = "Too late: the shutoff has begun. Once the water is off, you can type `reset`."
pub const no_such_warning = "There's no such warning to cancel."

pub const quiet_stop = "Stopped. No shutoff is unconfirmed."
pub const off_stop = "Stopped. No shutoff is unconfirmed: the water is off."

pub const unconfirmed_stop =
  "Stopped. A shutoff is STILL UNCONFIRMED: water may be running. Close the main by hand."

pub const no_flow_stop =
  "Stopped. No shutoff is unconfirmed: the flow stopped, but the valve may still be open."

pub const warning_stop =
  "Stopped. No shutoff is unconfirmed, but a WARNING was running, and the water was left on."
