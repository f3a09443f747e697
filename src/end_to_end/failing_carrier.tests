// Questions that fail for a whole country, or for the whole carrier.
import tasks
import server/scenarios { Behavior, Peers, run_command, set_peer_behavior, wait }
import ./harness {
  FewQuestions, add_backer, asked, every_question, is_failing, twelve_countries, with_servers,
}
import /src/fake_servers { Fault, Servers }

with scenarios
with Peers = Servers {}

test "a country that always fails doesn't hold up the others" {
  with_servers(() => {
    Peers.faults.push(Fault { status: 500, country: "FR" })
    run = run_command("")
    expect run.exit_code == 3 and run.stderr.contains("for FR, it responded with 500")
    expect asked() == ["DE 4400", "FR 4400", "FR 4400", "FR 4301", "US 4301", "DE 350"]
  })
}

test "a country that was given up on stays so after another's refusal" {
  with_servers(() => {
    Peers.faults.push(Fault { status: 500, country: "FR" })
    Peers.heaviest_taken["US"] = 0
    expect run_command("").exit_code == 3
    expect asked() == ["DE 4400", "FR 4400", "FR 4400", "FR 4301", "US 4301", "DE 350"]
  })
}

// Runs it once a day, with more backers in some countries whose questions all fail. Returns whether
// the five other parcels ever have exact prices.
fn prices_the_others(failing: [Str], backers_each: Int, days: Int) -> Bool {
  for country in failing {
    Peers.faults.push(Fault { status: 500, country })
    for n in 0..backers_each { add_backer("{country}{n}", "Base", country, paid: 0) }
  }

  for _ in 0..days {
    if run_command("").stdout.contains("exact price: 5 of ") { return true }
    wait(24h)
  }

  false
}

test "four countries that always fail don't hold up the others for more than a week" {
  with_servers(() => {
    expect prices_the_others(["UK", "EU", "XX", "ZZ"], backers_each: 1, days: 7)
  })
}

type FewCountries = Int where 0 <= it <= 12

type FewBackers = Int where 1 <= it <= 3

test "however many countries fail, and however busy they are, the others get their prices" (
  broken: FewCountries,
  backers_each: FewBackers,
) {
  with_servers(() => {
    expect prices_the_others(twelve_countries.words().list()[..broken], backers_each, days: 60)
  })
}

test "no edge is looked for while a country that failed has no price" {
  with_servers(() => {
    Peers.faults.push(Fault { status: 500, country: "US" })
    expect run_command("--find-edges").exit_code == 3
    expect asked().all(question => every_question.has(question))
  })
}

test "a country that fails while edges are looked for is given up on" {
  with_servers(() => {
    expect run_command("").exit_code == 0
    for country in ["DE", "FR"] { Peers.faults.push(Fault { status: 500, country }) }
    run = run_command("--find-edges")
    expect run.exit_code == 3 and run.stdout.contains("exact price: 5 of 5.")
    expect asked().size == every_question.size + 6
  })
}

test "a failure is still reported if the day's questions run out after it" {
  with_servers(() => {
    Peers.faults.push(Fault { status: 500, country: "FR" })
    run = run_command("--daily-limit {each(2, 4, 5)}")
    expect run.exit_code == 3 and run.stderr.contains("for FR, it responded with 500")
  })
}

test "however the asking ends, the run exits with 3 just when the carrier failed" (
  is_broken: [Bool; 3],
  limit: FewQuestions,
  quota: FewQuestions,
) {
  with_servers(() => {
    for at, country in ["DE", "FR", "US"] {
      if is_broken[at] { Peers.faults.push(Fault { status: 500, country }) }
    }

    Peers.daily_quota = quota
    run = run_command("--daily-limit {limit}")
    has_failed =
      Peers.questions.first_items(quota).any(each => is_failing(each.country, each.grams))
    expect run.exit_code == if has_failed { 3 } else { 0 }
    expect run.stderr.contains("it responded with 500") == has_failed
  })
}

test "a failure that the next try makes good isn't reported" {
  with_servers(() => {
    Peers.faults.push(Fault { status: 500, country: "DE" })
    runs = tasks.map_index(2, task => {
      if task == 0 { return some(run_command("--daily-limit 3")) }
      _ = tasks.sleep(1s)
      Peers.faults.clear()
      none
    })

    expect runs[0]?.exit_code == 0 and asked() == ["DE 4400", "DE 4400", "FR 4400"]
  })
}

test "a carrier that gives no usable quote gets ten questions at most" {
  with_servers(() => {
    for country in ["CA", "JP", "NZ"] { add_backer(country, "Base", country, paid: 0) }

    body = each("<html>", `{"edition":"spring"}`, `{"edition":"spring","price":-1}`)
    set_peer_behavior("carrier", Behavior { path: "/quotes", body })
    run = run_command("")
    expect run.exit_code == 3 and run.stderr.contains("can't be read") and asked().size == 10
  })
}

test "a token that the carrier refuses isn't tried again" {
  with_servers(() => {
    set_peer_behavior("carrier", Behavior { path: "/quotes", response: :status(401) })
    since = scenarios.checkpoint()
    expect run_command("").stderr.contains("refused CARRIER_TOKEN")
    expect since.outgoing_calls("POST /quotes").size == 1
  })
}
