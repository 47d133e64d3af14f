// Tests of the command line. The stories that run the whole program are in stories/.
import system { FakeEnv }
import server/scenarios { Peers, peer_address, run_command, wait }
import ./stories/helpers/house { House, burst_pipe }
import ./stories/helpers/owner { says }
import ./stories/helpers/setup { lifelike_times, with_guard }

with scenarios
with Peers = House {}

test "--poll and --retry set how often the devices are asked" {
  with_guard("{lifelike_times} --poll 10s --retry 3s", guard => {
    Peers.valve_is_jammed = true
    burst_pipe("cellar")
    expect says(guard, "SHUTTING OFF", within: 41s)
    wait(1s)
    readings = Peers.meter_requests
    wait(31s)
    expect Peers.meter_requests == readings + 3 and Peers.close_requests == 11
  })
}

test "the defaults are the ones that the owner is told of" {
  with Env = FakeEnv { arguments: ["--meter", "http://m", "--valve", "http://v"] } {
    home = read_home()
    expect home.policy
      == Policy { max_flow: 30m, trickle: 0.0, warning: 1m, recheck: 15m, retry: 5s, remind: 2m }
    expect home.poll == 2s
  }
}

test "a wrong command line is refused" {
  scenarios.run(main, autostart: false, () => {
    (arguments, message) = each(
      ("--meter http://m", "--valve"),
      ("--meter m --valve http://v", "--meter needs an address"),
      ("--meter http://m --valve http://v --floor a b", "--floor needs an address"),
      ("--meter http://m --valve http://v --notify n", "--notify needs an address"),
      ("--meter http://m --valve http://v --warning 0s", "has to be longer than 0s"),
      ("--meter http://m --valve http://v --floor a http://a --floor a http://b", "the same name"),
    )
    run = run_command(arguments)
    expect run.exit_code == 2 and run.stderr.contains(message)
  })
}

test "a --trickle that's no number of 0 or more gives a reason, before any watching" {
  scenarios.run(main, autostart: false, () => {
    rate = each("-1", "-0.001", "lots", "NaN", "inf", "1e999", "0,3")
    run = run_command(
      "--meter {peer_address("meter")} --valve {peer_address("valve")} --trickle {rate}"
    )
    expect run.exit_code == 2 and run.stdout == "" and run.stderr.contains("--trickle")
    expect Peers.meter_requests == 0 and Peers.close_requests == 0
  })
}
