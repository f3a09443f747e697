// Parcels that the carrier refuses to take to a country.
import server/scenarios { Behavior, Peers, run_command, set_peer_behavior }
import ./harness {
  FewQuestions, add_backer, add_three_backers, asked, billable_grams, parcels_of, refusal, sheet,
  takes, with_demo, with_servers,
}
import /src/demo
import /src/fake_servers { Servers }
import /src/orders { Pledge }
import /src/packing { Quantity }
import /src/units { Name }

with scenarios
with Peers = Servers {}

test "a refusal of a heavy parcel leaves its country's lighter ones priced" {
  with_demo(() => {
    Peers.heaviest_taken["US"] = 10_000
    add_three_backers("US")
    first = run_command("")
    expect first.exit_code == 1
    expect parcels_of("US Base game") == ["single 2430 2430 11.50"]
    expect parcels_of("US All in") == ["double 5960 5960 16.00"]
    expect parcels_of("US Retailer").is_empty()
    expect sheet("left-out.csv")[1..] == ["US Retailer,10.00,{refusal(11_550)}"]

    questions = asked()
    expect run_command("") == first and asked() == questions
  })
}

test "a zone's price is no upper bound for a parcel that its country might refuse" {
  with_demo(() => {
    Peers.heaviest_taken["DE"] = 3000
    for country in ["GB", "DE"] { add_three_backers(country) }
    for limit in 0..=8 {
      _ = run_command("--daily-limit {limit}")
      expect parcels_of("DE All in").all(parcel => parcel.ends_with(" or more"))
    }

    expect parcels_of("GB Base game") == ["single 2430 2430 19.75"]
    expect parcels_of("GB All in") == ["double 5960 5960 28.50"]
    expect parcels_of("GB Retailer") == ["case 11550 11550 35.50", "single 2430 2430 19.75"]
    expect parcels_of("DE Base game") == ["single 2430 2430 19.75"]
    expect sheet("left-out.csv")[1..]
      == ["DE All in,10.00,{refusal(5960)}", "DE Retailer,10.00,{refusal(5960)}"]
  })
}

test "a country that takes nothing costs two questions" {
  with_demo(() => {
    Peers.heaviest_taken["UK"] = 0
    add_three_backers("UK")
    expect run_command(each("", "--find-edges")).exit_code == 1 and sheet("left-out.csv").size == 4
    expect asked() == ["UK 11550", "UK 2430"]
  })
}

type FewKilos = Int where 0 <= it <= 12

// Checks the report on a pledge, whose parcels have these weights, against what the carrier has
// said.
fn expect_heeded(pledge: Pledge, weights: [Int]) {
  country = pledge.country else ""
  tried = Peers.questions.filter(each => each.country == country).map(each => each.grams)
  lightest_refused = tried.filter(grams => not takes(country, grams)).min()
  if lightest_refused is some(refused) and weights.any(grams => grams >= refused) {
    expect sheet("left-out.csv").has("{pledge.id},11.00,{refusal(refused)}")
    expect parcels_of(pledge.id).is_empty()
    return
  }

  expect parcels_of(pledge.id).map(parcel => billable_grams(parcel)) == weights
  for parcel in parcels_of(pledge.id) {
    is_safe = tried.any(grams => takes(country, grams) and grams >= billable_grams(parcel))
    expect parcel.ends_with(" or more") == not is_safe
  }
}

test "whatever each country's limit, just the pledges with a parcel over it are left out" (
  kilos_taken: [FewKilos; 2],
  backers: [(Bool, u8, u8); 6],
  limit: FewQuestions,
) {
  with_demo(() => {
    for at, country in ["DE", "GB"] { Peers.heaviest_taken[country] = 1000 * kilos_taken[at] }
    for at, (is_german, games, coins) in backers {
      extras: List<(Name, Quantity)> = [("game", games % 8), ("coins", 1 + coins % 4)]
      add_backer("{at}", "Print and play", if is_german { "DE" } else { "GB" }, extras: extras)
    }

    expect run_command("--daily-limit 0").exit_code == 0
    weights = Peers.pledges.map(pledge => parcels_of(pledge.id).map(each => billable_grams(each)))

    // Part of the way through, a refusal reaches just as far as its weight.
    _ = run_command("--daily-limit {limit}")
    for at in 0..backers.size { expect_heeded(Peers.pledges[at], weights[at]) }

    _ = run_command("")
    for at, pledge in copy Peers.pledges {
      expect_heeded(pledge, weights[at])
      country = pledge.country else ""
      is_taken = weights[at].all(grams => takes(country, grams))
      expect parcels_of(pledge.id).map(parcel => "{parcel.cut_last(' ').1 else ""}")
        == if is_taken { weights[at].map(grams => "{demo.price(country, grams)}") } else { [] }
    }
  })
}

test "a heavier parcel that comes later is asked about, though its zone's price is known" {
  with_demo(() => {
    is_taken = each(true, false)
    if not is_taken { Peers.heaviest_taken["DE"] = 3000 }
    for reward in ["Base game", "All in"] { add_backer("GB {reward}", reward, "GB") }
    add_backer("DE Base game", "Base game", "DE")
    expect run_command("").exit_code == 0
    earlier = asked()

    add_backer("late", "All in", "DE")
    expect run_command("--daily-limit 0").exit_code == 0
    expect parcels_of("late") == ["double 5960 5960 28.50 or more"]

    expect run_command("").exit_code == if is_taken { 0 } else { 1 }
    expect asked() == earlier + ["DE 5960"]
    expect parcels_of("late") == if is_taken { ["double 5960 5960 28.50"] } else { [] }
  })
}

test "a 422 for any reason but `not_served` leaves no pledge out" {
  with_servers(() => {
    body = `{"edition":"spring","reason":"try_later"}`
    set_peer_behavior("carrier", Behavior { path: "/quotes", response: :status(422), body })
    expect run_command("").exit_code == 3
    expect sheet("left-out.csv") == ["pledge,collected,reason"]
  })
}
