// Reading the pledge server's lists, and refusing what's wrong with them.
import server/scenarios { Behavior, Peers, read_file, run_command, set_peer, set_peer_behavior }
import ./harness {
  add_backer, add_top_up, answer_top_ups_with, asked, every_question, expect_failure, last_line,
  reports, row, sheet, with_demo, with_servers,
}
import /src/fake_servers { OddPage, Servers }
import /src/units { Money }

with scenarios
with Peers = Servers {}

// ## Pledges and extras

test "the pledges on every page are asked about" {
  with_servers(() => {
    expect run_command("").exit_code == 0
    expect asked() == every_question
  })
}

test "there's no report if the pledge server fails" {
  with_servers(() => {
    set_peer("pledges", each(:down, :stall, :status(500), :status(401)))
    expect_failure(run_command(""), 3, "can't get the pledges")
  })
}

test "pages that never end are refused" {
  with_servers(() => {
    set_peer_behavior("pledges", Behavior { path: "/extras", body: `{"items":[],"next":"&=0"}` })
    expect_failure(run_command(""), 3, "go around in a circle")
  })
}

test "a page with no `next` isn't taken for the last" {
  (list, body) = each(
    (
      "pledges",
      `{"items":[{"id":"ann","reward":"Base","country":"DE","shipping_paid":1}],"next_cursor":"1"}`,
    ),
    ("extras", `{"items":[]}`),
    ("top-ups", `{"items":[]}`),
  )
  with_servers(() => {
    expect run_command("--daily-limit 1").exit_code == 0
    earlier = reports()

    set_peer_behavior("pledges", Behavior { path: "/{list}", body })
    expect_failure(run_command(""), 3, "a page of {list} has no `next`")
    expect asked() == every_question[..1] and reports() == earlier
  })
}

type FewRecords = Int where 0 <= it <= 9

test "whichever page has no `next`, a report has every payment or there's no report" (
  backers: FewRecords,
  is_of_extras: Bool,
  number: u8,
  spelling: u8,
) {
  with_demo(() => {
    for n in 0..backers { add_backer("{n}", "Base game", extras: [("dice", 1)]) }
    list = if is_of_extras { "extras" } else { "pledges" }
    field = ["next", "next_cursor", "Next", "nextPage"][spelling % 4]
    Peers.odd_page = OddPage { list, number: number % max(1, backers.ceil_div(3)), field }
    run = run_command("")
    if field == "next" {
      expect run.exit_code == 0
      expect row(run, "Total")
        .starts_with("Total {backers} {backers} {Money.units(1050 * backers)} ")
    } else {
      expect_failure(run, 3, "a page of {list} has no `next`")
      expect asked().is_empty() and read_file("shipping/parcels.csv") is none
    }
  })
}

test "a number that's out of range is refused where it comes in" {
  with_servers(() => {
    body = `{"items":[{"id":"1","pledge":"ann","sku":"dice","quantity":-1}]}`
    set_peer_behavior("pledges", Behavior { path: "/extras", body })
    expect_failure(run_command(""), 3, "items[0].quantity")
  })
}

test "an extra with no `shipping_paid` paid nothing" {
  with_servers(() => {
    body = `{"items":[{"id":"1","pledge":"ed","sku":"dice","quantity":3}],"next":null}`
    set_peer_behavior("pledges", Behavior { path: "/extras", body })
    expect row(run_command(""), "PDF") == "PDF 2 1 0.00 6.00 6.00"
  })
}

test "an extra whose `shipping_paid` is null stops the run" {
  with_demo(() => {
    add_backer("P0", "Base game", paid: 8.00)
    extra = `{"id":"1","pledge":"P0","sku":"dice","quantity":1,"shipping_paid":null}`
    body = "\{\"items\":[{extra}],\"next\":null\}"
    set_peer_behavior("pledges", Behavior { path: "/extras", body })
    expect_failure(run_command(""), 3, "shipping_paid")
    expect asked().is_empty()
  })
}

test "a pledge that's listed twice is refused" {
  with_servers(() => {
    add_backer("ann", "Base", "DE")
    expect_failure(run_command(""), 3, "lists the pledge ann twice")
  })
}

// ## Top-ups

test "a paid top-up is collected or listed as left out, and any other collects nothing" {
  with_servers(() => {
    add_backer("flo", "Gold", "DE", paid: 7.00)
    for pledge in ["bob", "flo", "gus"] {
      add_top_up(pledge, 1.25, :paid)
      add_top_up(pledge, 20.00, :open)
      add_top_up(pledge, 40.00, :cancelled)
      add_top_up(pledge, 2.00, :paid)
    }

    run = run_command("")
    expect run.exit_code == 1 and row(run, "Total") == "Total 5 5 75.25 77.00 1.75"
    expect sheet("shortfall.csv")[1] == "Retail,FR,1,2,23.25,28.00,28.00,4.75,4.75,spring"
    expect sheet("left-out.csv")[1..] == [
      "flo,10.25,the reward Gold isn't in the catalog",
      "gus,1.25,there's no such pledge, but the top-up t9 was paid for it",
      "gus,2.00,there's no such pledge, but the top-up t12 was paid for it",
    ]
  })
}

test "a server that doesn't offer top-ups has none" {
  with_servers(() => {
    answer_top_ups_with(404)
    run = run_command("")
    expect run.exit_code == 0 and row(run, "Total") == "Total 5 5 72.00 77.00 5.00"
    expect last_line(run) == "The pledge server offers no top-ups, so --collect would send nothing."
  })
}

test "a failure to list the top-ups, other than a 404, leaves no report" {
  with_servers(() => {
    answer_top_ups_with(each(400, 403, 410, 500))
    expect_failure(run_command(""), 3, "can't get the pledges")
  })
}

test "there's no report if a later page of top-ups is missing, or has no `next`" {
  with_servers(() => {
    for _ in 0..4 { add_top_up("bob", 1.00, :paid) }
    field: Text? = each(none, "next_cursor")
    Peers.odd_page = OddPage { list: "top-ups", number: 1, field }
    expect_failure(run_command(""), 3, if field is none { "404" } else { "top-ups has no `next`" })
  })
}

test "top-ups are checked like the other lists" {
  (items, message) = each(
    (`{"id":"t","pledge":"ann","amount":-1,"status":"paid"}`, "items[0].amount"),
    (`{"id":"t","pledge":"ann","amount":1.005,"status":"paid"}`, "items[0].amount"),
    (`{"id":"t","pledge":"ann","amount":1,"status":"refunded"}`, "items[0].status"),
    (
      `{"id":"t","pledge":"ann","amount":1,"status":"paid"},{"id":"t","pledge":"bob","amount":1,"status":"open"}`,
      "lists the top-up t twice",
    ),
  )
  with_servers(() => {
    body = "\{\"items\":[{items}],\"next\":null\}"
    set_peer_behavior("pledges", Behavior { path: "/top-ups", body })
    expect_failure(run_command(""), 3, message)
  })
}
