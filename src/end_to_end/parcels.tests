// How orders are packed, within the boxes' limits and the carrier's.
import server/scenarios { Peers, run_command }
import ./harness { add_backer, billable_grams, parcels_of, sheet, with_demo }
import /src/fake_servers { Servers }
import /src/packing { Quantity }
import /src/rates { Terms }
import /src/units { Name }

with scenarios
with Peers = Servers {}

test "a game and an expansion don't go into a box that's too shallow for both" {
  with_demo(() => {
    add_backer("ann", "Base game", extras: [("expansion", 1)])
    expect run_command("").exit_code == 0 and parcels_of("ann") == ["double 3380 5252 16.00"]
  })
}

test "small things go side by side in a box" {
  with_demo(() => {
    add_backer("ann", "Base game", extras: [("dice", 1), ("sleeves", 6)])
    add_backer("bob", "All in")
    add_backer("cy", "Print and play", extras: [("sleeves", 30)])
    expect run_command("").exit_code == 0
    expect parcels_of("ann") == ["single 2783 2783 12.40"]
    expect parcels_of("bob") == ["double 5960 5960 16.00"]
    expect parcels_of("cy") == ["mailer 1500 1500 9.70"]
  })
}

test "an order is packed again for an edition with a lower weight limit" {
  with_demo(() => {
    add_backer("ann", "Retailer")
    expect run_command("").exit_code == 0
    expect parcels_of("ann") == ["case 11550 11550 19.60", "single 2430 2430 11.50"]

    Peers.terms = Terms { ..Peers.terms, edition: "fall", max_billable_grams: 6900 }
    expect run_command("").exit_code == 0
    expect parcels_of("ann") == ["double 6900 6900 16.90", "double 6900 6900 16.90"]
  })
}

test "an order is packed again if a lower weight limit comes in the middle of a run" {
  with_demo(() => {
    add_backer("ann", "Retailer")
    add_backer("bob", "Retailer", "DE")
    Peers.next_terms = Terms { ..Peers.terms, edition: "fall", max_billable_grams: 6900 }
    expect run_command("").exit_code == 0
    expect parcels_of("ann") == ["double 6900 6900 16.90", "double 6900 6900 16.90"]
  })
}

test "the carrier's limit only leaves a pledge out for an item that can't go alone" {
  with_demo(() => {
    Peers.terms.max_billable_grams = 5000
    add_backer("ann", "Base game", extras: [("expansion", 1)])
    add_backer("bob", "Base game", extras: [("miniatures", 1)])
    expect run_command("").exit_code == 1
    expect parcels_of("ann") == ["single 2430 2430 11.50", "mailer 840 851 8.80"]
    expect sheet("left-out.csv")[1..] == [
      "bob,10.50,the item miniatures is over the carrier's limit of 5000 g in any box that holds it",
    ]
  })
}

type DemoLimit = Int where 800 <= it <= 12_000

test "whatever the carrier's limit, an order is sent within it, unless one of its items can't be" (
  limit: DemoLimit,
  quantities: [u8; 4],
) {
  // The least that each can be billed at, in a box by itself.
  goods: [(Name, Int)] = [("game", 2430), ("miniatures", 5252), ("artbook", 970), ("coins", 851)]
  extras: List<(Name, Quantity)> = List.filled_by(4, at => (goods[at].0, quantities[at] % 8))
  can_be_sent = List.filled_by(4, at => extras[at].1 == 0 or goods[at].1 <= limit).all(each => each)
  with_demo(() => {
    Peers.terms.max_billable_grams = limit
    add_backer("ann", "Print and play", extras: extras)
    expect run_command("").exit_code == if can_be_sent { 0 } else { 1 }
    expect parcels_of("ann").all(parcel => billable_grams(parcel) <= limit)
  })
}
