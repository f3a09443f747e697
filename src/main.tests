// These tests run the real main against fake servers, on a simulated network, disk and clock.
import tasks
import server/scenarios {
  Behavior, CommandResult, Peers, read_file, run_command, set_peer, set_peer_behavior, wait,
  write_file,
}
import ./end_to_end/harness {
  add_backer, add_extra, add_top_up, answer_top_ups_with, asked, collect_and_add_expansions,
  expect_failure, last_line, nothing_done, refusal, reports, row, sheet, top_ups_of, with_demo,
  with_servers, with_six_backers, would, writes_of,
}
import ./demo
import ./fake_servers { Fault, Servers }
import ./top_ups { State }
import ./units { Amount, Money }

with scenarios
with Peers = Servers {}

// Only this file can name `main`, so every test of the whole command starts here.
pub fn with_settings(variables: [Str], story: fn()) {
  scenarios.run(main, autostart: false, settings: variables, story)
}

// ## The pledge server

test "a missing setting is named" {
  with_settings([], () => expect_failure(run_command(""), 2, "PLEDGES_URL"))
}

test "a daily limit that isn't a count, or a misspelled option, is named" {
  (command, option) = each(
    ("--daily-limit -1", "--daily-limit"),
    ("--daily-limit 1.5", "--daily-limit"),
    ("--colect", "--colect"),
  )
  with_settings([], () => expect_failure(run_command(command), 2, option))
}

// ## Balances

test "each pledge's own shortfall decides its status, and what's due from it" {
  with_six_backers(() => {
    run = run_command("")
    expect run.exit_code == 0 and row(run, "Total") == "Total 6 7 72.51 88.60 16.09"
    expect sheet("balances.csv") == [
      "pledge,reward,country,collected,cost_low,cost_high,status,due,open,edition",
      "A,Base game,US,8.00,11.50,11.50,owes,3.50,0.00,spring",
      "B,Base game,US,10.50,11.50,11.50,owes,1.00,0.00,spring",
      "C,Base game,US,10.51,11.50,11.50,forgiven,0.00,0.00,spring",
      "D,Base game,US,11.50,11.50,11.50,even,0.00,0.00,spring",
      "E,Base game,US,12.00,11.50,11.50,overpaid,0.00,0.00,spring",
      "F,Retailer,US,20.00,31.10,31.10,owes,11.10,0.00,spring",
    ]
    expect row(run, "owes") == "owes 3 4 38.50 54.10 15.60"
    expect row(run, "forgiven") == "forgiven 1 1 10.51 11.50 0.99"
  })
}

test "with a minimum of zero nobody is forgiven, and an even pledge stays so" {
  with_six_backers(() => {
    expect row(run_command("--minimum 0"), "owes") == "owes 4 5 49.01 65.60 16.59"
    expect sheet("balances.csv")[3..5] == [
      "C,Base game,US,10.51,11.50,11.50,owes,0.99,0.00,spring",
      "D,Base game,US,11.50,11.50,11.50,even,0.00,0.00,spring",
    ]
    expect row(run_command("--minimum 3.51"), "owes") == "owes 1 2 20.00 31.10 11.10"
  })
}

test "a minimum can't be negative, or have more than two decimals" {
  with_servers(() => {
    minimum = each("-1", "-0.01", "1.005", "1.000", "1e-3", "one")
    expect_failure(run_command("--minimum {minimum}"), 2, "--minimum")
  })
}

test "one range makes a pledge wait, even if it's sure to be short, and one left out has no row" {
  with_servers(() => {
    Peers.pledges[1].shipping_paid = 1.00
    add_backer("flo", "Gold", paid: 7.00)
    for status in [State.open, :paid, :cancelled, :open] { add_top_up("bob", 2.00, status) }
    expect row(run_command("--daily-limit 4"), "waiting")
      == "waiting 1 2 3.00 20.00 to 28.00 17.00 to 25.00"
    expect sheet("balances.csv")[1..] == [
      "ann,Base,DE,12.00,14.00,14.00,owes,2.00,0.00,spring",
      "bob,Retail,FR,3.00,20.00,28.00,waiting,0.00,4.00,spring",
      "cy,Base,US,35.00,29.00,29.00,overpaid,0.00,0.00,spring",
      "di,PDF,(none),0.00,0.00,0.00,even,0.00,0.00,spring",
      "ed,PDF,DE,5.00,6.00,6.00,owes,1.00,0.00,spring",
    ]
  })
}

// ## What --collect would do

test "a plain run says what it would open, and only reads from the pledge server" {
  with_six_backers(() => {
    since = scenarios.checkpoint()
    expect last_line(run_command("")) == would("3 top-ups for 15.60", 0)
    expect last_line(run_command("--minimum 0")) == would("4 top-ups for 16.59", 0)
    expect since.outgoing_calls("POST /").size == asked().size
  })
}

test "the forecast cancels the open top-ups that don't add up to what's due, and no others" {
  with_six_backers(() => {
    add_backer("G", "Gold", paid: 0)
    for pledge in ["A", "B", "C", "D", "E", "G", "nobody"] { add_top_up(pledge, 0.50, :open) }
    add_top_up("A", 3.00, :open)
    add_top_up("F", 11.10, :cancelled)
    add_top_up("G", 0, :open)
    expect last_line(run_command("")) == would("2 top-ups for 12.10", 7)
    expect last_line(run_command("--minimum 5")) == would("1 top-up for 11.10", 9)
  })
}

// ## Collecting

test "each pledge that owes gets a top-up, and a run from another folder changes nothing" {
  with_six_backers(() => {
    expect writes_of("--collect --dir first", 0, "Opened 3 top-ups for 15.60, and cancelled 0.")
      == ["open A 3.50", "open B 1.00", "open F 11.10"]
    expect writes_of("--collect", 0, nothing_done).is_empty()
    expect sheet("balances.csv")[1..].map(line => line.split(',').list()[7..9].join(" "))
      == ["3.50 3.50", "1.00 1.00", "0.00 0.00", "0.00 0.00", "0.00 0.00", "11.10 11.10"]
    expect row(run_command(""), "Total") == "Total 6 7 72.51 88.60 16.09"
  })
}

test "a paid top-up is followed by another, and an open one is replaced" {
  with_six_backers(() => {
    collect_and_add_expansions()
    expect writes_of("--collect", 0, "Opened 2 top-ups for 9.50, and cancelled 1.")
      == ["open A 4.50", "cancel B 1.00", "open B 5.00"]
    expect sheet("balances.csv")[1] == "A,Base game,US,11.50,16.00,16.00,owes,4.50,0.00,spring"
    expect top_ups_of("A") == ["3.50 paid", "4.50 open"]
    expect top_ups_of("B") == ["1.00 cancelled", "5.00 open"] and top_ups_of("F") == ["11.10 open"]
  })
}

test "a backer whose top-up was cancelled by hand is asked again, under the next id" {
  with_demo(() => {
    add_backer("P0", "Base game", paid: 8.00)
    expect run_command("--collect").exit_code == 0
    Peers.top_ups[0].status = :cancelled
    expect writes_of("--collect", 0, "Opened 1 top-up for 3.50, and cancelled 0.")
      == ["open P0 3.50"]
    expect Peers.top_ups.map(each => "{each.id} {each.amount} {each.status}")
      == ["shipping-P0-1 3.50 cancelled", "shipping-P0-2 3.50 open"]
  })
}

test "a waiting pledge keeps a top-up that it could owe" {
  with_demo(() => {
    add_backer("ann", "Base game", paid: 8.00)
    add_backer("bob", "All in", paid: 8.00)
    add_top_up("ann", 2.00, :open)
    expect writes_of("--collect --daily-limit 1", 0, "Opened 1 top-up for 8.00, and cancelled 0.")
      == ["open bob 8.00"]
    expect sheet("balances.csv")[1] == "ann,Base game,US,8.00,0.00,16.00,waiting,0.00,2.00,spring"
  })
}

test "a waiting pledge's top-up is cancelled if it asks for more than the pledge could owe" {
  with_demo(() => {
    add_backer("P0", "Deluxe", paid: 8.00)
    add_backer("P1", "Base game", paid: 8.00)
    expect writes_of("--collect", 0, "Opened 2 top-ups for 11.50, and cancelled 0.")
      == ["open P0 8.00", "open P1 3.50"]

    Peers.pledges[0].reward = "Base game"
    add_extra("P0", "dice")
    expect writes_of("--collect --daily-limit 0", 0, nothing_done).is_empty()
    expect sheet("balances.csv")[1] == "P0,Base game,US,8.00,11.50,16.00,waiting,0.00,8.00,spring"

    Peers.pledges[0].shipping_paid = 8.01
    expect writes_of("--daily-limit 0", 0, would("0 top-ups for 0.00", 1)).is_empty()
    expect writes_of("--collect --daily-limit 0", 0, "Opened 0 top-ups for 0.00, and cancelled 1.")
      == ["cancel P0 8.00"]
    expect writes_of("--collect --daily-limit 0", 0, nothing_done).is_empty()
    expect sheet("balances.csv")[1] == "P0,Base game,US,8.01,11.50,16.00,waiting,0.00,0.00,spring"
  })
}

test "what a waiting pledge could owe goes by all of its parcels, payments and open top-ups" {
  with_servers(() => {
    // Bob has paid 20.00, and his two parcels cost 20.00 to 28.00.
    last: Amount = each(3.00, 3.01)
    add_top_up("bob", 2.00, :paid)
    add_top_up("bob", 9.00, :cancelled)
    for amount in [3.00, last] { add_top_up("bob", amount, :open) }
    expect run_command("--collect --daily-limit 4").exit_code == 0
    expect Peers.writes.filter(write => write.contains("bob"))
      == if last == 3.00 { [] } else { ["cancel bob 3.00", "cancel bob 3.01"] }
  })
}

test "nobody is left paying for a parcel that can't go" {
  with_demo(() => {
    Peers.heaviest_taken["DE"] = 3000
    add_backer("ann", "Base game", "GB", paid: 19.75)
    add_backer("bob", "All in", "GB", paid: 28.50)
    add_backer("cy", "Base game", "DE", paid: 19.75)
    expect run_command("").exit_code == 0
    earlier = asked()

    add_backer("di", "All in", "DE", paid: 10.00)
    add_top_up("di", 4.00, :paid)
    add_top_up("di", 14.50, :open)
    expect writes_of("--collect --daily-limit 0", 0, nothing_done).is_empty()
    expect sheet("balances.csv")[4] == "di,All in,DE,14.00,28.50,,waiting,0.00,14.50,spring"

    expect writes_of("--collect", 1, "Opened 0 top-ups for 0.00, and cancelled 1.")
      == ["cancel di 14.50"]
    expect asked() == earlier + ["DE 5960"]
    expect sheet("left-out.csv")[1..] == ["di,14.00,{refusal(5960)}"]
  })
}

test "collecting takes the pledges in the server's order, and then those that don't exist" {
  with_demo(() => {
    add_backer("ann", "Gold", paid: 0)
    add_backer("bob", "Base game", paid: 8.00)
    for pledge in ["nobody", "bob", "ann"] { add_top_up(pledge, 1.00, :open) }
    add_top_up("bob", 2.00, :open)
    expect writes_of("--collect", 1, "Opened 1 top-up for 3.50, and cancelled 4.") == [
      "cancel ann 1.00", "cancel bob 1.00", "cancel bob 2.00", "open bob 3.50",
      "cancel nobody 1.00",
    ]
  })
}

test "with no top-ups on offer, --collect saves the report, sends nothing and exits with 3" {
  with_six_backers(() => {
    answer_top_ups_with(404)
    since = scenarios.checkpoint()
    run = run_command("--collect --minimum {each(1, 100)}")
    expect run.exit_code == 3 and run.stderr.contains("offers no top-ups")
    expect last_line(run) == nothing_done and sheet("balances.csv").size == 7
    expect since.outgoing_calls("POST /top-ups").is_empty()
  })
}

// ## When collecting fails

test "after a failure, collecting goes on to the next pledge, and names the first" {
  with_six_backers(() => {
    add_top_up("A", 1.00, :open)
    add_top_up("A", 2.00, :open)
    status = each(0, 202, 302, 400, 404, 429, 500, 503)
    for write in ["cancel A 1.00", "open B"] { Peers.write_failures[write] = status }
    run = run_command("--collect")
    expect run.exit_code == 3 and run.stderr.contains("can't collect from the pledge A: ")
    expect last_line(run) == "Opened 1 top-up for 11.10, and cancelled 0."
    expect Peers.writes == ["cancel A 1.00", "open B 1.00", "open F 11.10"]
  })
}

test "a refused token ends the collecting at once" {
  with_six_backers(() => {
    Peers.write_failures["open A"] = 500
    Peers.write_failures["open B"] = each(401, 403)
    run = run_command("--collect")
    expect run.exit_code == 3 and last_line(run) == nothing_done
    expect run.stderr.contains("pledge A: the server responded with 500; the refused token ended")
    expect Peers.writes == ["open A 3.50", "open B 1.00"]
  })
}

test "ten failures in a row end the collecting, even if each old top-up was cancelled" {
  with_demo(() => {
    for n in 0..12 {
      add_backer("P{n}", "Base game", paid: 8.00)
      add_top_up("P{n}", 1.00, :open)
      add_backer("even {n}", "Base game", paid: 11.50)
    }

    Peers.write_failures["open"] = 503
    run = run_command("--collect")
    expect run.exit_code == 3 and last_line(run) == "Opened 0 top-ups for 0.00, and cancelled 10."
    expect run.stderr.contains("pledge P0: the server responded with 503; ten failures in a row")
  })
}

test "a pledge that's finished, gets a 409 or is rejected starts the count to ten again" {
  with_demo(() => {
    for n in 0..22 {
      add_backer(if n == 9 { "good" } else { "P{n}" }, "Base game", paid: 8.00)
    }

    Peers.write_failures["open P"] = 503
    if each(false, true) { Peers.write_failures["open good"] = each(409, 422, 500) }
    expect run_command("--collect").exit_code == 3 and Peers.writes.size == 20
  })
}

fn add_forty_backers() {
  for n in 0..40 { add_backer("P{n}", "Base game", paid: 8.00) }
}

test "ten pledges that are always rejected don't stop later collecting" {
  with_demo(() => {
    add_forty_backers()
    status = each(422, 500)
    for n in 0..30 by 3 { Peers.write_failures["open P{n} "] = status }
    _ = writes_of("--collect", 3, "Opened 30 top-ups for 105.00, and cancelled 0.")

    Peers.pledges[39].shipping_paid = 11.50
    add_backer("P40", "Base game", paid: 8.00)
    run = run_command("--collect")
    expect last_line(run) == "Opened 1 top-up for 3.50, and cancelled 1."
    expect run.exit_code == 3 and run.stderr.contains("the pledge P0: ")
    expect top_ups_of("P39") == ["3.50 cancelled"] and top_ups_of("P40") == ["3.50 open"]
  })
}

test "a pledge server that's unavailable gets ten requests" {
  with_demo(() => {
    add_forty_backers()
    Peers.write_failures["open"] = each(0, 429, 502, 503, 504)
    expect writes_of("--collect", 3, nothing_done).size == 10
  })
}

type ErrorStatus = Int where 404 <= it <= 599

type Mishap = status(ErrorStatus) | unavailable(u8) | nothing

fn Mishap.http_status(self) -> Int? {
  match self {
    :status(any_error) => any_error
    :unavailable(pick) => [0, 429, 502, 503, 504][pick % 5]
    :nothing => none
  }
}

// Each group is of up to twelve pledges in a row, whose cancelling or opening goes the same way.
test "however pledges fail, only ten in a row that find the server unavailable stop the rest" (
  groups: [(Mishap, Bool, u8); 3],
) {
  with_demo(() => {
    var in_a_row = 0, has_ended = false, has_failed = false
    for (mishap, is_cancelling, size) in groups {
      for _ in 0..=size % 12 {
        pledge: Name = "P{Peers.pledges.size}"
        add_backer(pledge, "Base game", paid: 8.00)
        add_top_up(pledge, 1.00, :open)
        status = mishap.http_status()
        write = if is_cancelling { "cancel" } else { "open" }
        if status is some(code) { Peers.write_failures["{write} {pledge} "] = code }

        in_a_row = if status is some(0 | 429 | 502 | 503 | 504) { in_a_row + 1 } else { 0 }
        if in_a_row == 10 { has_ended = true }
        if mishap is not :nothing and status != 409 { has_failed = true }
      }
    }

    add_backer("last", "Base game", paid: 8.00)
    expect run_command("--collect").exit_code == if has_failed { 3 } else { 0 }
    expect top_ups_of("last") == if has_ended { [] } else { ["3.50 open"] }
  })
}

test "a carrier's failure doesn't hold up the exact pledges, or hide a failure to collect" {
  with_servers(() => {
    Peers.faults.push(Fault { status: 500, country: "FR" })
    Peers.write_failures["open ann"] = 500
    run = run_command("--collect")
    expect run.exit_code == 3 and Peers.writes == ["open ann 2.00", "open ed 1.00"]
    expect run.stderr.contains("for FR, it responded") and run.stderr.contains("the pledge ann")
  })
}

test "no top-up is changed unless the whole report was saved" {
  with_six_backers(() => {
    name = each("parcels", "shortfall", "balances", "bands", "left-out")
    write_file("shipping/{name}.csv/in the way", "")
    expect run_command("--collect").exit_code == 4 and Peers.writes.is_empty()
  })
}

test "a top-up can be opened and cancelled whatever its pledge is called" {
  with_demo(() => {
    pledge: Name = each("a b", "a/b", "a/../b", "..", "%2e%2e", "é?#&", "\"\n")
    add_backer(pledge, "Base game", paid: 8.00)
    expect run_command("--collect").exit_code == 0
    expect run_command("--collect --minimum 5").exit_code == 0
    expect top_ups_of(pledge) == ["3.50 cancelled"]
  })
}

test "another's top-up id is escaped, and one that can't go in a path fails its own pledge" {
  with_six_backers(() => {
    add_top_up("A", 2.00, :open, id: "..")
    add_top_up("B", 2.00, :open, id: "a/b ?#%")
    run = run_command("--collect")
    expect run.exit_code == 3 and run.stderr.contains("the pledge A")
    expect Peers.writes == ["cancel B 2.00", "open B 1.00", "open F 11.10"]
  })
}

test "a request that can't be made isn't taken for an unavailable server" {
  with_demo(() => {
    Peers.write_failures["open"] = 503
    add_forty_backers()
    add_top_up("P9", 2.00, :open, id: "..")
    expect writes_of("--collect", 3, nothing_done).size == 19
  })
}

test "a top-up id that someone else has used is passed over" {
  with_six_backers(() => {
    add_top_up("D", 1.00, :cancelled, id: "shipping-A-1")
    expect run_command("--collect").exit_code == 0 and top_ups_of("A") == ["3.50 open"]
  })
}

test "no top-up is opened that the next run couldn't read" {
  with_servers(() => {
    Peers.surcharge = 600_000_000
    run = run_command("--collect")
    expect run.exit_code == 3 and run.stderr.contains("the pledge bob: it owes over a billion")
    expect last_line(run).starts_with("Opened 3 top-ups") and run_command("").exit_code == 0
  })
}

// ## Nobody is asked twice
// The fake server checks each top-up that's opened against its pledge's cost.

test "a top-up that's paid after the list is read isn't replaced until the next run" {
  with_six_backers(() => {
    collect_and_add_expansions()
    Peers.pays_after_list = "B"
    expect writes_of("--collect", 0, "Opened 1 top-up for 4.50, and cancelled 0.")
      == ["open A 4.50", "cancel B 1.00"]
    expect writes_of("--collect", 0, "Opened 1 top-up for 4.00, and cancelled 0.")
      == ["open B 4.00"]
    expect sheet("balances.csv")[2] == "B,Base game,US,12.00,16.00,16.00,owes,4.00,0.00,spring"
  })
}

fn each_has_one_top_up() -> Bool {
  Peers.top_ups.map(each => "{each.pledge} {each.amount} {each.status}").sorted()
    == ["A 3.50 open", "B 1.00 open", "F 11.10 open"]
}

test "an unanswered request that's carried out during the next run isn't doubled" {
  with_six_backers(() => {
    Peers.holds_next_open = true
    expect run_command("--collect").exit_code == 3 and top_ups_of("A").is_empty()
    expect run_command("--collect --dir {each("shipping", "other")}").exit_code == 0
    expect each_has_one_top_up()
  })
}

test "an unanswered request isn't doubled if the amount changes, or another is opened by hand" {
  with_six_backers(() => {
    Peers.holds_next_open = true
    expect run_command("--collect").exit_code == 3
    add_extra("A", "expansion")
    Peers.costs["A"] = 16.00
    if each(false, true) { add_top_up("A", 2.00, :open) }
    for _ in 0..2 { expect run_command("--collect").exit_code == 0 }
    expect top_ups_of("A").filter(each => each.ends_with("open")) == ["8.00 open"]
  })
}

fn collect_from_two_folders() -> List<CommandResult> {
  tasks.map_index(2, folder => run_command("--collect --dir folder{folder}"))
}

test "two runs that both read the list before either sends anything open each top-up once" {
  with_six_backers(() => {
    set_peer_behavior("carrier", Behavior { path: "/rates", delay: 10s })
    expect collect_from_two_folders().all(run => run.exit_code == 0)
    expect Peers.writes.size == 6 and each_has_one_top_up()
  })
}

// Once the failures are over, the backers of `collect_and_add_expansions` are asked for the rest.
fn expect_recovery() {
  expect run_command("--collect").exit_code == 0
  wait(1m)  // A request that was sent may still arrive.
  expect writes_of("--collect", 0, nothing_done).is_empty()
  expect top_ups_of("A") == ["3.50 paid", "4.50 open"]
  expect top_ups_of("B") == ["1.00 cancelled", "5.00 open"] and top_ups_of("F") == ["11.10 open"]
}

test "whatever fails, each backer is asked once" {
  set_time_limit(120s)
  with_six_backers(() => {
    collect_and_add_expansions()
    _ = simulate(() => run_command("--collect"))
    expect_recovery()
  })
}

test "two runs at once ask each backer once, on a server that loses and delays requests" {
  set_time_limit(120s)
  with_six_backers(() => {
    collect_and_add_expansions()
    set_peer("pledges", :flaky(15))
    _ = simulate(only: [], () => collect_from_two_folders())

    set_peer("pledges", :ok)
    expect_recovery()
  })
}

type Cents = Int where 0 <= it <= 1500

type Event =
  | pays
  | pays_after_list
  | adds_game
  | is_asked_by_hand(Cents)
  | collects(minimum: Cents)
  | collects_without_answer

// What one to five games cost to send to the US.
const cost_of_games: List<Money> = [11.50, 16.00, 16.90, 18.70, 19.60]

test "whatever has happened, a backer ends up asked for just what's due, and then left alone" (
  paid: Cents,
  events: [Event; 6],
  minimum: Cents,
) {
  set_time_limit(120s)
  with_demo(() => {
    add_backer("A", "Base game", paid: Amount.units(paid))
    Peers.costs["A"] = cost_of_games[0]
    for event in events { happen(event) }

    // The first run can meet a late request or a payment, but the second has nothing in its way.
    command = "--collect --minimum {Money.units(minimum)}"
    for _ in 0..2 { expect run_command(command).exit_code == 0 }
    collected = Peers.total("A", [:paid])
    short = cost_of_games[Peers.extras.size] - collected
    due: Money = if short >= Money.units(minimum) { short } else { 0 }
    expect Peers.total("A", [:paid, :open]) == collected + due
    expect writes_of(command, 0, nothing_done).is_empty()
    expect sheet("balances.csv")[1].starts_with("A,Base game,US,{collected},")
  })
}

fn happen(event: Event) {
  match event {
    :pays => Peers.pay("A")
    :pays_after_list => Peers.pays_after_list = "A"
    :adds_game => if Peers.extras.size + 1 < cost_of_games.size {
      add_extra("A", "game")
      Peers.costs["A"] = cost_of_games[Peers.extras.size]
    }
    :is_asked_by_hand(cents) => {
      // Nothing can stop a request that's already on its way (NOTES.md), so any such one lands
      // first.
      expect run_command("").exit_code == 0
      add_top_up("A", Amount.units(cents), :open)
    }
    :collects(minimum) => {
      expect run_command("--collect --minimum {Money.units(minimum)}").exit_code == 0
    }
    :collects_without_answer => {
      Peers.holds_next_open = true
      run = run_command("--collect")
      expect run.exit_code == if Peers.holds_next_open { 0 } else { 3 }
      Peers.holds_next_open = false
    }
  }
}

// ## Filler

test "filler is a whole number of grams from 0 to 10,000" {
  with_servers(() => {
    grams = each("10001", "12.5", "-1", "100.0", "1e2", "1,000", "100g", "99999999999999999999", "")
    expect_failure(run_command("--filler {grams}"), 2, "--filler")
    expect asked().is_empty()
  })
}

test "after a --collect with filler, one that forgets it is refused until it's given again" {
  with_demo(() => {
    add_backer("A", "Base game", paid: 8.00)
    expect run_command("--collect --filler 100").exit_code == 0 and top_ups_of("A") == ["4.40 open"]
    for command in ["--collect", "--collect --start-over"] { expect_refused(command, 100) }
    expect run_command(each("", "--start-over", "--filler 0")).exit_code == 0
    expect_refused("--collect", 100)

    expect writes_of("--collect --filler 0", 0, "Opened 1 top-up for 3.50, and cancelled 1.")
      == ["cancel A 4.40", "open A 3.50"]
    expect writes_of("--collect", 0, nothing_done).is_empty()
  })
}

// It names the option and the last filler, calls no server and changes no file.
fn expect_refused(command: Str, filler: Int) {
  earlier = (read_file("shipping/quotes.json"), reports())
  since = scenarios.checkpoint()
  run = run_command(command)
  expect_failure(run, 2, "--filler {filler}")
  expect since.outgoing_calls("GET /").is_empty() and since.outgoing_calls("POST /").is_empty()
  expect (read_file("shipping/quotes.json"), reports()) == earlier
}

test "each folder has its own last --collect, even one that had nothing to send" {
  with_demo(() => {
    add_backer("A", "Base game", paid: 12.40)
    expect writes_of("--collect --filler 100", 0, nothing_done).is_empty()
    expect run_command("--collect --dir other").exit_code == 0
    expect_refused("--collect", 100)
  })
}

test "a --collect's filler is remembered even if it couldn't read the pledges" {
  with_demo(() => {
    add_backer("P0", "Base game", paid: 8.00)
    pledge = `{"id":"P0","reward":"Base game","country":"US","shipping_paid":-3}`
    body = "\{\"items\":[{pledge}],\"next\":null\}"
    set_peer_behavior("pledges", Behavior { path: "/pledges", body })
    expect_failure(run_command("--collect --filler 100"), 3, "shipping_paid")
    expect asked().is_empty() and Peers.writes.is_empty()

    set_peer_behavior("pledges", Behavior { path: "/pledges" })
    expect_failure(run_command("--collect"), 2, "--filler 100")
  })
}

test "a damaged last-collect.json isn't taken for none, and only stops a --collect with no --filler" {
  with_servers(() => {
    write_file("shipping/last-collect.json", each("", "\{\}", `{"filler":10`))
    expect_failure(run_command("--collect"), 4, "is damaged")
    for command in ["", "--collect --filler 0", "--collect"] {
      expect run_command(command).exit_code == 0
    }
  })
}

type Run {
  collects: Bool = true,
  filler: SomeFiller? = none,
  starts_over: Bool = false,
  writes_fail: Bool = false,
}

type SomeFiller = Int where 0 <= it <= 200

test "whatever runs there are, top-ups only go by the filler that --collect was last given" (
  first: SomeFiller,
  runs: [Run; 4],
) {
  with_demo(() => {
    add_backer("A", "Base game", paid: 8.00)
    expect run_command("--collect --filler {first}").exit_code == 0
    var given: Int = first

    // The last run shows what the others have left behind.
    for run in runs[..] + [Run {}] {
      var words = List<Text>()
      if run.collects { words.push("--collect") }
      if run.starts_over { words.push("--start-over") }
      if run.filler is some(grams) { words.push("--filler {grams}") }
      if run.collects and run.filler is none and given > 0 {
        expect_refused(words.join(" "), given)
        continue
      }

      if run.collects { given = run.filler else given }
      Peers.write_failures = if run.writes_fail { Map.of_pairs([("open", 500)]) } else { Map() }
      Peers.writes.clear()
      exit_code = run_command(words.join(" ")).exit_code
      opens = Peers.writes.filter(write => write.starts_with("open"))
      expect opens.all(write => write == "open A {demo.price("US", 2430 + given) - 8.00}")
      expect exit_code == if run.writes_fail and not opens.is_empty() { 3 } else { 0 }
    }
  })
}

test "whatever fails, a run that has changed a top-up has left its filler behind" {
  set_time_limit(120s)
  with_demo(() => {
    add_backer("A", "Base game", paid: 8.00)
    expect run_command("--collect").exit_code == 0
    Peers.writes.clear()
    _ = simulate(() => run_command("--collect --filler 100"))
    wait(1m)  // A request that was sent may still arrive.
    if not Peers.writes.is_empty() { expect_refused("--collect", 100) }
  })
}
