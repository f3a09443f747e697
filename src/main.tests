// These tests run the real main against fake servers, on a simulated network, disk and clock.
import tasks
import server/scenarios {
  Behavior, CommandResult, Peers, peer_address, read_file, run_command, set_peer, set_peer_behavior,
  wait, write_file,
}
import ./fake_servers { Servers }

with scenarios
with Peers = Servers {}

fn with_servers(story: fn()) {
  variables: [Str] = [
    "PLEDGES_URL={peer_address("pledges")}",
    "PLEDGES_TOKEN=pledges-token",
    "CARRIER_URL={peer_address("carrier")}",
    "CARRIER_TOKEN=carrier-token",
  ]
  scenarios.run(main, autostart: false, settings: variables, story)
}

fn expect_failure(run: CommandResult, exit_code: Int, message: Str) {
  expect run.exit_code == exit_code and run.stdout == "" and run.stderr.contains(message)
}

fn asked() -> List<Text> { Peers.questions.map(each => "{each.country} {each.grams}") }

const every_question: List<Text> = ["DE 4400", "FR 4400", "US 4301", "DE 350", "FR 4301"]

// ## The pledge server

test "it asks about the pledges on every page" {
  with_servers(() => {
    expect run_command("") == CommandResult { stdout: "5 pledges, 5 quotes\n" }
    expect asked() == every_question
  })
}

test "a missing setting is named" {
  scenarios.run(main, autostart: false, () => expect_failure(run_command(""), 2, "PLEDGES_URL"))
}

test "there's no report if the pledge server fails" {
  with_servers(() => {
    set_peer("pledges", each(:down, :stall, :status(500), :status(401)))
    expect_failure(run_command(""), 3, "can't get the pledges")
  })
}

test "pages that never end are refused" {
  with_servers(() => {
    set_peer_behavior("pledges", Behavior { path: "/extras", body: `{"items":[],"next":"&=0"}` })
    expect_failure(run_command(""), 3, "go around in a circle")
  })
}

test "a number that's out of range is refused where it comes in" {
  with_servers(() => {
    body = `{"items":[{"id":"1","pledge":"ann","sku":"dice","quantity":-1}]}`
    set_peer_behavior("pledges", Behavior { path: "/extras", body })
    expect_failure(run_command(""), 3, "items[0].quantity")
  })
}

test "a pledge that's listed twice is refused" {
  with_servers(() => {
    Peers.pledges.push(Peers.pledges[0])
    expect_failure(run_command(""), 3, "lists the pledge ann twice")
  })
}

// ## The carrier

test "the next day's run goes on where this one stopped, and nothing is asked twice" {
  with_servers(() => {
    for _ in 0..2 { expect run_command("--daily-limit 3").exit_code == 0 }
    expect asked() == every_question[..3]

    wait(24h)
    for _ in 0..2 { expect run_command("--daily-limit 3").exit_code == 0 }
    expect asked() == every_question
  })
}

test "it stops asking when the carrier says that's enough" {
  with_servers(() => {
    Peers.daily_quota = 2
    expect run_command("").exit_code == 0
    expect asked() == every_question[..3]
  })
}

test "a country that always fails doesn't hold up the others" {
  with_servers(() => {
    Peers.broken_country = "FR"
    run = run_command("")
    expect run.exit_code == 3 and run.stderr.contains("for FR, it responded with 500")
    expect asked() == ["DE 4400", "FR 4400", "FR 4400", "FR 4400", "US 4301", "DE 350"]
  })
}

test "a carrier that gives no usable quote gets ten questions at most" {
  with_servers(() => {
    for country in ["CA", "JP", "NZ"] {
      Peers.pledges.push(orders.Pledge { id: country, reward: "Base", country, shipping_paid: 0 })
    }

    body = each("<html>", `{"edition":"spring"}`, `{"edition":"spring","price":-1}`)
    set_peer_behavior("carrier", Behavior { path: "/quotes", body })
    run = run_command("")
    expect run.exit_code == 3 and run.stderr.contains("can't be read") and asked().size == 10
  })
}

test "a refused token isn't tried again" {
  with_servers(() => {
    set_peer_behavior("carrier", Behavior { path: "/quotes", response: :status(401) })
    since = scenarios.checkpoint()
    expect run_command("").stderr.contains("refused CARRIER_TOKEN")
    expect since.outgoing_calls("POST /quotes").size == 1
  })
}

test "nothing is asked if the currencies differ" {
  with_servers(() => {
    Peers.terms.currency = "EUR"
    expect_failure(run_command(""), 2, "quotes in EUR, but shipping was collected in USD")
    expect asked().is_empty()
  })
}

test "quotes that never match the announced edition give no report" {
  with_servers(() => {
    set_peer_behavior("carrier", Behavior { path: "/quotes", body: `{"edition":"x","price":1}` })
    expect_failure(run_command(""), 3, "another edition")
    expect asked().size == 3
  })
}

// ## The saved quotes

test "a damaged file is left as it is" {
  with_servers(() => {
    write_file("shipping/quotes.json", "[")
    expect_failure(run_command(""), 4, "is damaged")
    expect read_file("shipping/quotes.json") == "[" and asked().is_empty()
  })
}

test "another carrier needs another folder" {
  with_servers(() => {
    expect run_command("").exit_code == 0
    Peers.terms.carrier = "Slow Post"
    expect_failure(run_command(""), 2, "choose another --dir")
    expect run_command("--dir slow").exit_code == 0 and asked() == every_question + every_question
  })
}

test "two runs at once share the day's limit" {
  with_servers(() => {
    runs = simulate(only: [], () => tasks.map_index(2, _ => run_command("--daily-limit 3")))
    expect runs.all(run => run.exit_code == 0 or run.stderr.contains("another run is using"))
    expect asked() == every_question[..3]
  })
}

test "whatever fails, the carrier gets no more questions than the day's limit" {
  with_servers(() => {
    _ = simulate(() => run_command("--daily-limit 3"))
    expect run_command("--daily-limit 3").exit_code == 0
    wait(1m)  // A question that was sent may still arrive.
    expect asked().size <= 3
  })
}
