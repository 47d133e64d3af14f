// How a story starts the real main against the fake house, on a simulated network and clock.
import server/scenarios { HostProcess, peer_address, start_command, write_file }
import /src/main
import ./owner { right_secret, says }

// These leave --poll, --retry and --timeout at their defaults.
pub const lifelike_times = "--max-flow 2m --warning 30s"

// With these, a story takes seconds, and can be timed to a tenth of one.
pub const short_times = "--poll 100ms --retry 1s --timeout 500ms"
pub const shortest_times = "{short_times} --warning 1s --max-flow 1s"
pub const flow_times = "{short_times} --warning 3s --max-flow 1s"
pub const recheck_times = "{short_times} --warning 1s --recheck 2s"
pub const reminder_times = "{short_times} --warning 2s --remind 3s"

pub fn notifying() -> Text { "--notify {peer_address("alerts")}" }

pub const listening = "--listen 127.0.0.1:8090 --secret-file secret"

// Starts the program, and plays the story from its first line. This changes nothing in the house.
pub fn with_guard(
  options: Str,
  floors: List<Text> = ["kitchen", "cellar"],
  on_hub: Bool = false,
  story: fn(HostProcess),
) {
  var devices = "--meter {address("meter", on_hub)} --valve {address("valve", on_hub)}"
  for floor in floors { devices.add(" --floor {floor} {address(floor, on_hub)}") }
  scenarios.run(main.main, autostart: false, () => {
    write_file("secret", "{right_secret}\n")
    guard = start_command("{devices} {options}")
    first_line = "Watching the meter and {floors.size.with_noun("floor sensor")}."
    expect says(guard, first_line, within: 250ms)
    story(guard)
  })
}

fn address(name: Str, on_hub: Bool) -> Text {
  if on_hub { "{peer_address("hub")}/{name}" } else { peer_address(name) }
}
