// These tests run the real main against fake servers, on a simulated network, disk and clock.
import server/scenarios {
  Behavior, CommandResult, Peers, peer_address, run_command, set_peer, set_peer_behavior,
}
import ./fake_servers { Servers }

with scenarios
with Peers = Servers {}

fn with_servers(story: fn()) {
  variables: [Str] = ["PLEDGES_URL={peer_address("pledges")}", "PLEDGES_TOKEN=pledges-token"]
  scenarios.run(main, autostart: false, settings: variables, story)
}

fn expect_failure(run: CommandResult, exit_code: Int, message: Str) {
  expect run.exit_code == exit_code and run.stdout == "" and run.stderr.contains(message)
}

test "it packs the pledges on every page" {
  with_servers(() => {
    expect run_command("") == CommandResult { stdout: "5 pledges in 5 parcels\n" }
  })
}

test "a missing setting is named" {
  scenarios.run(main, autostart: false, () => expect_failure(run_command(""), 2, "PLEDGES_URL"))
}

test "there's no report if the pledge server fails" {
  with_servers(() => {
    set_peer("pledges", each(:down, :stall, :status(500), :status(401)))
    expect_failure(run_command(""), 3, "can't get the pledges")
  })
}

test "pages that never end are refused" {
  with_servers(() => {
    set_peer_behavior("pledges", Behavior { path: "/extras", body: `{"items":[],"next":"&=0"}` })
    expect_failure(run_command(""), 3, "go around in a circle")
  })
}

test "a number that's out of range is refused where it comes in" {
  with_servers(() => {
    body = `{"items":[{"id":"1","pledge":"ann","sku":"dice","quantity":-1}]}`
    set_peer_behavior("pledges", Behavior { path: "/extras", body })
    expect_failure(run_command(""), 3, "items[0].quantity")
  })
}

test "a pledge that's listed twice is refused" {
  with_servers(() => {
    Peers.pledges.push(Peers.pledges[0])
    expect_failure(run_command(""), 3, "lists the pledge ann twice")
  })
}
