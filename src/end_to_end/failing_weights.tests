// Questions that fail at some weights and not at others.
import server/scenarios { CommandResult, Peers, run_command }
import ./harness {
  FewQuestions, add_backer, add_three_backers, asked, is_failing, parcels_of, row, sheet, takes,
  twelve_countries, with_demo, with_servers,
}
import /src/fake_servers { Fault, Servers }
import /src/packing { Item, Quantity }
import /src/rates { Terms }

with scenarios
with Peers = Servers {}

// Each bead weighs 250 g, and their box 50 g.
fn with_beads(story: fn()) {
  with_servers(() => {
    Peers.catalog.items = [Item { sku: "bead", grams: 250, sides_mm: [1, 1, 1] }]
    Peers.catalog.rewards = Peers.catalog.rewards.filter(reward => reward.items.is_empty())
    Peers.catalog.boxes[0].max_grams = 30_000
    Peers.pledges.clear()
    Peers.extras.clear()
    story()
  })
}

type Beads = Int where 1 <= it <= 12

fn weight_of(beads: Int) -> Int { 50 + 250 * beads }

fn add_beads(country: Str, counts: [Quantity]) {
  for beads in counts {
    add_backer("{country} {beads}", "PDF", country, extras: [("bead", beads)])
  }
}

type FailingWeights = no_weight | at(Beads) | from(Beads)

fn fail_weights(country: Str, failing: FailingWeights) {
  grams = match failing {
    :no_weight => return
    :at(beads) => (weight_of(beads), weight_of(beads))
    :from(beads) => (weight_of(beads), 30_000)
  }

  Peers.faults.push(Fault { status: 400, country, grams })
}

fn expect_only_failures_wait(run: CommandResult) {
  // A failure names no edition, so the run only learns of a new one from an answer.
  last_answer = Peers.questions.find_last_where(each => not is_failing(each.country, each.grams))
  is_told = last_answer is some(at) and at + 1 >= Peers.next_terms_at
  edition: Str = if is_told { Peers.terms.edition } else { "spring" }

  var waiting = Set<Text>()
  for pledge in copy Peers.pledges {
    country = pledge.country else ""
    beads = Peers.extras.filter(extra => extra.pledge == pledge.id).sum(extra => extra.quantity)
    grams = weight_of(beads)
    price = fake_servers.real_price(edition, country, grams)
    match parcels_of(pledge.id) {
      [] => expect not takes(country, grams)
      [parcel] if parcel == "small {grams} {grams} {price}" => {}
      else => {
        expect is_failing(country, grams)
        waiting.add(country)
      }
    }
  }

  expect (run.exit_code == 3) == not waiting.is_empty()
  expect waiting.all(country => run.stderr.contains("for {country}, it responded with 400"))
  expect asked().all(question => asked().count(other => other == question) <= 3)
  for country, theirs in Peers.questions.group_by(each => each.country) {
    expect theirs.size <= 3 or theirs.any(each => not is_failing(country, each.grams))
  }
}

test "a weight that always fails leaves its country's other parcels priced" {
  with_demo(() => {
    Peers.faults.push(Fault { status: 400, country: "US", grams: (11_550, 11_550) })
    add_three_backers("US")
    run = run_command("")
    expect run.exit_code == 3 and run.stderr.contains("for US, it responded with 400")
    expect parcels_of("US Base game") == ["single 2430 2430 11.50"]
    expect parcels_of("US All in") == ["double 5960 5960 16.00"]
    expect parcels_of("US Retailer") == ["case 11550 11550 16.00 or more", "single 2430 2430 11.50"]
    expect row(run, "waiting").starts_with("waiting 1 2 ") and sheet("left-out.csv").size == 1
  })
}

type Destination { has_parcel: [Bool; 12], failing: FailingWeights, most_taken: Beads? }

// DE and FR share a zone.
test "whichever weights fail, every other parcel is priced, and no question is sent four times" (
  destinations: [Destination; 3],
  asked_earlier: FewQuestions,
  has_new_edition: Bool,
) {
  set_time_limit(120s)
  countries = ["DE", "FR", "US"]
  with_beads(() => {
    for at, to in destinations {
      if to.most_taken is some(beads) { Peers.heaviest_taken[countries[at]] = weight_of(beads) }
      for beads in 1..=12 {
        if to.has_parcel[beads - 1] {
          add_backer("{countries[at]} {beads}", "PDF", countries[at], extras: [("bead", beads)])
        }
      }
    }

    _ = run_command("--daily-limit {asked_earlier}")
    Peers.questions.clear()
    for at, to in destinations { fail_weights(countries[at], to.failing) }
    if has_new_edition and asked_earlier == 0 {
      Peers.next_terms = Terms { ..Peers.terms, edition: "fall" }
    }

    expect_only_failures_wait(run_command(""))
  })
}

test "weights that fail for every country aren't taken for an outage" {
  with_beads(() => {
    failing: FailingWeights = each(:at(1), :at(8), :at(12), :from(2), :from(8))
    for country in twelve_countries.words() {
      add_beads(country, [1, 4, 8, 12])
      fail_weights(country, failing)
    }

    expect_only_failures_wait(run_command(""))
  })
}

test "a carrier that goes down after it has answered still gets ten more questions at most" {
  with_beads(() => {
    for country in twelve_countries.words() { add_beads(country, [1, 4, 8, 12]) }
    Peers.faults.push(Fault { status: 503, numbers: (13, 300) })
    expect run_command("").exit_code == 3 and asked().size == 22
  })
}

test "where the failures begin is found by halving" {
  with_beads(() => {
    add_beads("US", List.filled_by(64, at => Quantity(at + 1)))
    fail_weights("US", :from(each(2, 12)))
    expect_only_failures_wait(run_command(""))

    // Two for the heaviest, six to halve 64 weights, and three to give up.
    expect Peers.questions.count(each => is_failing("US", each.grams)) <= 11
  })
}

test "a question that fails twice is tried again once the others are done" {
  with_demo(() => {
    add_three_backers("US")
    Peers.faults.push(Fault { status: 503, numbers: (1, 2) })
    expect run_command("").exit_code == 0
    expect asked() == ["US 11550", "US 11550", "US 2430", "US 5960", "US 11550"]
  })
}

test "a new edition gives no more tries to a failing weight or country, but prices the rest again" {
  with_beads(() => {
    add_beads("US", [1, 8, 9, 10])
    add_beads("JP", [1, 2, 3])
    add_beads("DE", [1, 2])
    fail_weights("US", :from(8))
    fail_weights("JP", :from(1))
    Peers.next_terms = Terms { ..Peers.terms, edition: "fall" }
    Peers.next_terms_at = each(1..=12)
    expect_only_failures_wait(run_command(""))
  })
}

test "an edition that begins after the last answer isn't noticed until the next run" {
  with_beads(() => {
    add_beads("US", [3, 8])
    fail_weights("US", :at(3))
    Peers.next_terms = Terms { ..Peers.terms, edition: "fall" }
    expect_only_failures_wait(run_command(""))
    expect run_command("").stdout.starts_with("Swift Post, edition fall:")
  })
}
