// What filler does to the parcels, their prices and the top-ups.
import tasks
import server/scenarios { Peers, run_command }
import ./harness {
  add_backer, add_top_up, asked, nothing_done, parcels_of, refusal, row, sheet, top_ups_of,
  with_demo, with_servers, would, writes_of,
}
import /src/fake_servers { Servers }
import /src/rates { Terms }

with scenarios
with Peers = Servers {}

test "one more gram of filler can take a parcel into the next band" {
  with_demo(() => {
    add_backer("A", "Base game", paid: 11.50)
    expect row(run_command("--filler 70"), "even") == "even 1 1 11.50 11.50 0.00"
    expect parcels_of("A") == ["single 2500 2500 11.50"]
    expect row(run_command("--filler 71"), "forgiven") == "forgiven 1 1 11.50 12.40 0.90"
    expect parcels_of("A") == ["single 2501 2501 12.40"]

    without = run_command("--filler 0")
    expect parcels_of("A") == ["single 2430 2430 11.50"] and not without.stdout.contains("filler")
    expect run_command("") == without
  })
}

test "the summary gives the filler just after the count of exact prices" {
  with_servers(() => {
    expect run_command("--filler 100 --daily-limit 0").stdout.lines()[1..4] == [
      "Parcels with an exact price: 0 of 5.",
      "Each parcel includes 100 g of filler.",
      "Today's questions are used up. Run again tomorrow to go on.",
    ]
  })
}

test "filler goes once into each parcel, which is still billed by its bulk if that's more" {
  with_demo(() => {
    add_backer("ann", "Deluxe")
    add_backer("bob", "Print and play", extras: [("dice", 1)])
    add_backer("cy", "Print and play", extras: [("expansion", 1)])
    add_backer("di", "Print and play")
    add_backer("ed", "Retailer")
    run = run_command("--filler 100")
    expect run.exit_code == 0 and parcels_of("ann") == ["double 3910 5252 16.00"]
    expect parcels_of("bob") == ["mailer 225 851 8.80"]
    expect parcels_of("cy") == ["mailer 940 940 8.80"]
    expect parcels_of("di").is_empty()
    expect sheet("balances.csv")[4]
      == "di,Print and play,US,10.00,0.00,0.00,overpaid,0.00,0.00,spring"
    expect parcels_of("ed") == ["case 11650 11650 19.60", "single 2530 2530 12.40"]
    expect row(run, "Retailer") == "Retailer 1 2 10.00 32.00 22.00"
  })
}

test "an order keeps its boxes until the filler would take one over its own limit" {
  with_demo(() => {
    add_backer("ann", "Retailer")
    add_backer("bob", "Print and play", extras: [("sleeves", 21)])
    expect run_command("--filler 432").exit_code == 0
    expect parcels_of("bob") == ["mailer 1500 1500 9.70"]
    expect run_command("--filler 450").exit_code == 0
    expect parcels_of("ann") == ["case 12000 12000 19.60", "single 2880 2880 12.40"]
    expect parcels_of("bob") == ["single 1738 2117 11.50"]
    expect run_command("--filler 451").exit_code == 0
    expect parcels_of("ann") == ["case 9851 9851 18.70", "double 5201 5252 16.00"]
  })
}

test "an order is packed differently if the filler would take it over the carrier's limit" {
  with_demo(() => {
    Peers.terms.max_billable_grams = 7000
    add_backer("ann", "Retailer")
    expect run_command("--filler 100").exit_code == 0
    expect parcels_of("ann") == List.filled(2, "double 7000 7000 16.90")
    expect run_command("--filler 101").exit_code == 0
    expect parcels_of("ann") == List.filled(3, "double 4851 5252 16.00")
  })
}

test "a pledge that only the filler keeps from being sent is left out, and its reason says so" {
  with_demo(() => {
    add_backer("ann", "Base game")
    add_backer("bob", "Print and play", extras: [("miniatures", 1)])
    expect run_command("--filler 10000").exit_code == 1
    expect sheet("left-out.csv")[1..] == [
      "ann,10.00,the item game fits in no box with 10000 g of filler",
      "bob,10.50,the item miniatures fits in no box with 10000 g of filler",
    ]

    Peers.terms = Terms { ..Peers.terms, edition: "fall", max_billable_grams: 2500 }
    expect run_command("--filler 71").exit_code == 1
    expect sheet("left-out.csv")[1..] == [
      "ann,10.00,the item game is over the carrier's limit of 2500 g in any box that holds it with 71 g of filler",
      "bob,10.50,the item miniatures is over the carrier's limit of 2500 g in any box that holds it",
    ]
  })
}

test "the questions go by the weights with filler, and saved quotes stay good when it changes" {
  with_demo(() => {
    add_backer("A", "Base game", paid: 8.00)
    expect run_command("").exit_code == 0 and asked() == ["US 2430"]
    expect row(run_command("--filler 100 --daily-limit 0"), "waiting")
      == "waiting 1 1 8.00 at least 11.50 at least 3.50"

    expect run_command("--filler 100").exit_code == 0
    expect asked() == ["US 2430", "US 2530"] and parcels_of("A") == ["single 2530 2530 12.40"]
    expect run_command("").exit_code == 0
    expect asked().size == 2 and parcels_of("A") == ["single 2430 2430 11.50"]
  })
}

test "a refusal of a parcel with filler doesn't cover the lighter one without" {
  with_demo(() => {
    Peers.heaviest_taken["US"] = 2500
    add_backer("A", "Base game", paid: 8.00)
    expect run_command("--filler 100").exit_code == 1
    expect sheet("left-out.csv")[1..] == ["A,8.00,{refusal(2530)}"]
    expect run_command("").exit_code == 0 and parcels_of("A") == ["single 2430 2430 11.50"]
  })
}

test "a top-up is replaced when the filler changes its cost, and left alone while that's the same" {
  with_demo(() => {
    add_backer("A", "Base game", paid: 8.00)
    Peers.costs["A"] = 12.40
    expect run_command("--collect").exit_code == 0 and top_ups_of("A") == ["3.50 open"]
    expect writes_of("--collect --filler 100", 0, "Opened 1 top-up for 4.40, and cancelled 1.")
      == ["cancel A 3.50", "open A 4.40"]
    expect writes_of("--collect --filler 100", 0, nothing_done).is_empty()
    expect writes_of("", 0, would("1 top-up for 3.50", 1)).is_empty()
  })
}

test "two runs at once with different fillers don't both ask a backer" {
  with_demo(() => {
    add_backer("A", "Base game", paid: 8.00)
    add_top_up("A", 1.00, :open)
    Peers.costs["A"] = 12.40
    runs = simulate(only: [], () => {
      tasks.map([0, 100], grams => run_command("--collect --filler {grams} --dir folder{grams}"))
    })

    expect runs.all(run => run.exit_code == 0)
    open = top_ups_of("A").filter(each => each.ends_with("open"))
    expect open == ["3.50 open"] or open == ["4.40 open"]
  })
}
