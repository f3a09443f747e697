// Who owes what, and what a plain run says that --collect would do.
import server/scenarios { Peers, run_command }
import ./harness {
  add_backer, add_top_up, asked, last_line, row, sheet, with_servers, with_six_backers, would,
}
import /src/fake_servers { Servers }
import /src/top_ups { State }

with scenarios
with Peers = Servers {}

test "each pledge's own shortfall decides its status, and what's due from it" {
  with_six_backers(() => {
    run = run_command("")
    expect run.exit_code == 0 and row(run, "Total") == "Total 6 7 72.51 88.60 16.09"
    expect sheet("balances.csv") == [
      "pledge,reward,country,collected,cost_low,cost_high,status,due,open,edition",
      "A,Base game,US,8.00,11.50,11.50,owes,3.50,0.00,spring",
      "B,Base game,US,10.50,11.50,11.50,owes,1.00,0.00,spring",
      "C,Base game,US,10.51,11.50,11.50,forgiven,0.00,0.00,spring",
      "D,Base game,US,11.50,11.50,11.50,even,0.00,0.00,spring",
      "E,Base game,US,12.00,11.50,11.50,overpaid,0.00,0.00,spring",
      "F,Retailer,US,20.00,31.10,31.10,owes,11.10,0.00,spring",
    ]
    expect row(run, "owes") == "owes 3 4 38.50 54.10 15.60"
    expect row(run, "forgiven") == "forgiven 1 1 10.51 11.50 0.99"
  })
}

test "with a minimum of zero nobody is forgiven, and an even pledge stays so" {
  with_six_backers(() => {
    expect row(run_command("--minimum 0"), "owes") == "owes 4 5 49.01 65.60 16.59"
    expect sheet("balances.csv")[3..5] == [
      "C,Base game,US,10.51,11.50,11.50,owes,0.99,0.00,spring",
      "D,Base game,US,11.50,11.50,11.50,even,0.00,0.00,spring",
    ]
    expect row(run_command("--minimum 3.51"), "owes") == "owes 1 2 20.00 31.10 11.10"
  })
}

test "one range makes a pledge wait, even if it's sure to be short, and one left out has no row" {
  with_servers(() => {
    Peers.pledges[1].shipping_paid = 1.00
    add_backer("flo", "Gold", paid: 7.00)
    for status in [State.open, :paid, :cancelled, :open] { add_top_up("bob", 2.00, status) }
    expect row(run_command("--daily-limit 4"), "waiting")
      == "waiting 1 2 3.00 20.00 to 28.00 17.00 to 25.00"
    expect sheet("balances.csv")[1..] == [
      "ann,Base,DE,12.00,14.00,14.00,owes,2.00,0.00,spring",
      "bob,Retail,FR,3.00,20.00,28.00,waiting,0.00,4.00,spring",
      "cy,Base,US,35.00,29.00,29.00,overpaid,0.00,0.00,spring",
      "di,PDF,(none),0.00,0.00,0.00,even,0.00,0.00,spring",
      "ed,PDF,DE,5.00,6.00,6.00,owes,1.00,0.00,spring",
    ]
  })
}

test "a plain run says what it would open, and only reads from the pledge server" {
  with_six_backers(() => {
    since = scenarios.checkpoint()
    expect last_line(run_command("")) == would("3 top-ups for 15.60", 0)
    expect last_line(run_command("--minimum 0")) == would("4 top-ups for 16.59", 0)
    expect since.outgoing_calls("POST /").size == asked().size
  })
}

test "the forecast cancels the open top-ups that don't add up to what's due, and no others" {
  with_six_backers(() => {
    add_backer("G", "Gold", paid: 0)
    for pledge in ["A", "B", "C", "D", "E", "G", "nobody"] { add_top_up(pledge, 0.50, :open) }
    add_top_up("A", 3.00, :open)
    add_top_up("F", 11.10, :cancelled)
    add_top_up("G", 0, :open)
    expect last_line(run_command("")) == would("2 top-ups for 12.10", 7)
    expect last_line(run_command("--minimum 5")) == would("1 top-up for 11.10", 9)
  })
}
