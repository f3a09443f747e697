// The top-ups that --collect opens and cancels when nothing fails.
import server/scenarios { Peers, run_command }
import ./harness {
  add_backer, add_extra, add_top_up, answer_top_ups_with, asked, collect_and_add_expansions,
  last_line, nothing_done, refusal, row, sheet, top_ups_of, with_demo, with_servers,
  with_six_backers, would, writes_of,
}
import /src/fake_servers { Servers }
import /src/units { Amount, Name }

with scenarios
with Peers = Servers {}

test "each pledge that owes gets a top-up, and a run from another folder changes nothing" {
  with_six_backers(() => {
    expect writes_of("--collect --dir first", 0, "Opened 3 top-ups for 15.60, and cancelled 0.")
      == ["open A 3.50", "open B 1.00", "open F 11.10"]
    expect writes_of("--collect", 0, nothing_done).is_empty()
    expect sheet("balances.csv")[1..].map(line => line.split(',').list()[7..9].join(" "))
      == ["3.50 3.50", "1.00 1.00", "0.00 0.00", "0.00 0.00", "0.00 0.00", "11.10 11.10"]
    expect row(run_command(""), "Total") == "Total 6 7 72.51 88.60 16.09"
  })
}

test "a paid top-up is followed by another, and an open one is replaced" {
  with_six_backers(() => {
    collect_and_add_expansions()
    expect writes_of("--collect", 0, "Opened 2 top-ups for 9.50, and cancelled 1.")
      == ["open A 4.50", "cancel B 1.00", "open B 5.00"]
    expect sheet("balances.csv")[1] == "A,Base game,US,11.50,16.00,16.00,owes,4.50,0.00,spring"
    expect top_ups_of("A") == ["3.50 paid", "4.50 open"]
    expect top_ups_of("B") == ["1.00 cancelled", "5.00 open"] and top_ups_of("F") == ["11.10 open"]
  })
}

test "a backer whose top-up was cancelled by hand is asked again, under the next id" {
  with_demo(() => {
    add_backer("P0", "Base game", paid: 8.00)
    expect run_command("--collect").exit_code == 0
    Peers.top_ups[0].status = :cancelled
    expect writes_of("--collect", 0, "Opened 1 top-up for 3.50, and cancelled 0.")
      == ["open P0 3.50"]
    expect Peers.top_ups.map(each => "{each.id} {each.amount} {each.status}")
      == ["shipping-P0-1 3.50 cancelled", "shipping-P0-2 3.50 open"]
  })
}

test "a waiting pledge keeps a top-up that it could owe" {
  with_demo(() => {
    add_backer("ann", "Base game", paid: 8.00)
    add_backer("bob", "All in", paid: 8.00)
    add_top_up("ann", 2.00, :open)
    expect writes_of("--collect --daily-limit 1", 0, "Opened 1 top-up for 8.00, and cancelled 0.")
      == ["open bob 8.00"]
    expect sheet("balances.csv")[1] == "ann,Base game,US,8.00,0.00,16.00,waiting,0.00,2.00,spring"
  })
}

test "a waiting pledge's top-up is cancelled if it asks for more than the pledge could owe" {
  with_demo(() => {
    add_backer("P0", "Deluxe", paid: 8.00)
    add_backer("P1", "Base game", paid: 8.00)
    expect writes_of("--collect", 0, "Opened 2 top-ups for 11.50, and cancelled 0.")
      == ["open P0 8.00", "open P1 3.50"]

    Peers.pledges[0].reward = "Base game"
    add_extra("P0", "dice")
    expect writes_of("--collect --daily-limit 0", 0, nothing_done).is_empty()
    expect sheet("balances.csv")[1] == "P0,Base game,US,8.00,11.50,16.00,waiting,0.00,8.00,spring"

    Peers.pledges[0].shipping_paid = 8.01
    expect writes_of("--daily-limit 0", 0, would("0 top-ups for 0.00", 1)).is_empty()
    expect writes_of("--collect --daily-limit 0", 0, "Opened 0 top-ups for 0.00, and cancelled 1.")
      == ["cancel P0 8.00"]
    expect writes_of("--collect --daily-limit 0", 0, nothing_done).is_empty()
    expect sheet("balances.csv")[1] == "P0,Base game,US,8.01,11.50,16.00,waiting,0.00,0.00,spring"
  })
}

test "what a waiting pledge could owe goes by all of its parcels, payments and open top-ups" {
  with_servers(() => {
    // Bob has paid 20.00, and his two parcels cost 20.00 to 28.00.
    last: Amount = each(3.00, 3.01)
    add_top_up("bob", 2.00, :paid)
    add_top_up("bob", 9.00, :cancelled)
    for amount in [3.00, last] { add_top_up("bob", amount, :open) }
    expect run_command("--collect --daily-limit 4").exit_code == 0
    expect Peers.writes.filter(write => write.contains("bob"))
      == if last == 3.00 { [] } else { ["cancel bob 3.00", "cancel bob 3.01"] }
  })
}

test "nobody is left paying for a parcel that can't go" {
  with_demo(() => {
    Peers.heaviest_taken["DE"] = 3000
    add_backer("ann", "Base game", "GB", paid: 19.75)
    add_backer("bob", "All in", "GB", paid: 28.50)
    add_backer("cy", "Base game", "DE", paid: 19.75)
    expect run_command("").exit_code == 0
    earlier = asked()

    add_backer("di", "All in", "DE", paid: 10.00)
    add_top_up("di", 4.00, :paid)
    add_top_up("di", 14.50, :open)
    expect writes_of("--collect --daily-limit 0", 0, nothing_done).is_empty()
    expect sheet("balances.csv")[4] == "di,All in,DE,14.00,28.50,,waiting,0.00,14.50,spring"

    expect writes_of("--collect", 1, "Opened 0 top-ups for 0.00, and cancelled 1.")
      == ["cancel di 14.50"]
    expect asked() == earlier + ["DE 5960"]
    expect sheet("left-out.csv")[1..] == ["di,14.00,{refusal(5960)}"]
  })
}

test "collecting takes the pledges in the server's order, and then those that don't exist" {
  with_demo(() => {
    add_backer("ann", "Gold", paid: 0)
    add_backer("bob", "Base game", paid: 8.00)
    for pledge in ["nobody", "bob", "ann"] { add_top_up(pledge, 1.00, :open) }
    add_top_up("bob", 2.00, :open)
    expect writes_of("--collect", 1, "Opened 1 top-up for 3.50, and cancelled 4.") == [
      "cancel ann 1.00", "cancel bob 1.00", "cancel bob 2.00", "open bob 3.50",
      "cancel nobody 1.00",
    ]
  })
}

test "with no top-ups on offer, --collect saves the report, sends nothing and exits with 3" {
  with_six_backers(() => {
    answer_top_ups_with(404)
    since = scenarios.checkpoint()
    run = run_command("--collect --minimum {each(1, 100)}")
    expect run.exit_code == 3 and run.stderr.contains("offers no top-ups")
    expect last_line(run) == nothing_done and sheet("balances.csv").size == 7
    expect since.outgoing_calls("POST /top-ups").is_empty()
  })
}

test "a top-up can be opened and cancelled whatever its pledge is called" {
  with_demo(() => {
    pledge: Name = each("a b", "a/b", "a/../b", "..", "%2e%2e", "é?#&", "\"\n")
    add_backer(pledge, "Base game", paid: 8.00)
    expect run_command("--collect").exit_code == 0
    expect run_command("--collect --minimum 5").exit_code == 0
    expect top_ups_of(pledge) == ["3.50 cancelled"]
  })
}

test "a top-up id that someone else has used is passed over" {
  with_six_backers(() => {
    add_top_up("D", 1.00, :cancelled, id: "shipping-A-1")
    expect run_command("--collect").exit_code == 0 and top_ups_of("A") == ["3.50 open"]
  })
}
