// Nobody is asked twice. The fake server checks each top-up that's opened against its pledge's
// cost.
import tasks
import server/scenarios {
  Behavior, CommandResult, Peers, run_command, set_peer, set_peer_behavior, wait,
}
import ./harness {
  add_backer, add_extra, add_top_up, collect_and_add_expansions, nothing_done, sheet, top_ups_of,
  with_demo, with_six_backers, writes_of,
}
import /src/fake_servers { Servers }
import /src/units { Amount, Money }

with scenarios
with Peers = Servers {}

test "a top-up that's paid after the list is read isn't replaced until the next run" {
  with_six_backers(() => {
    collect_and_add_expansions()
    Peers.pays_after_list = "B"
    expect writes_of("--collect", 0, "Opened 1 top-up for 4.50, and cancelled 0.")
      == ["open A 4.50", "cancel B 1.00"]
    expect writes_of("--collect", 0, "Opened 1 top-up for 4.00, and cancelled 0.")
      == ["open B 4.00"]
    expect sheet("balances.csv")[2] == "B,Base game,US,12.00,16.00,16.00,owes,4.00,0.00,spring"
  })
}

fn each_has_one_top_up() -> Bool {
  Peers.top_ups.map(each => "{each.pledge} {each.amount} {each.status}").sorted()
    == ["A 3.50 open", "B 1.00 open", "F 11.10 open"]
}

test "an unanswered request that's carried out during the next run isn't doubled" {
  with_six_backers(() => {
    Peers.holds_next_open = true
    expect run_command("--collect").exit_code == 3 and top_ups_of("A").is_empty()
    expect run_command("--collect --dir {each("shipping", "other")}").exit_code == 0
    expect each_has_one_top_up()
  })
}

test "an unanswered request isn't doubled if the amount changes, or another is opened by hand" {
  with_six_backers(() => {
    Peers.holds_next_open = true
    expect run_command("--collect").exit_code == 3
    add_extra("A", "expansion")
    Peers.costs["A"] = 16.00
    if each(false, true) { add_top_up("A", 2.00, :open) }
    for _ in 0..2 { expect run_command("--collect").exit_code == 0 }
    expect top_ups_of("A").filter(each => each.ends_with("open")) == ["8.00 open"]
  })
}

fn collect_from_two_folders() -> List<CommandResult> {
  tasks.map_index(2, folder => run_command("--collect --dir folder{folder}"))
}

test "two runs that both read the list before either sends anything open each top-up once" {
  with_six_backers(() => {
    set_peer_behavior("carrier", Behavior { path: "/rates", delay: 10s })
    expect collect_from_two_folders().all(run => run.exit_code == 0)
    expect Peers.writes.size == 6 and each_has_one_top_up()
  })
}

// Once the failures are over, the backers of `collect_and_add_expansions` are asked for the rest.
fn expect_recovery() {
  expect run_command("--collect").exit_code == 0
  wait(1m)  // A request that was sent may still arrive.
  expect writes_of("--collect", 0, nothing_done).is_empty()
  expect top_ups_of("A") == ["3.50 paid", "4.50 open"]
  expect top_ups_of("B") == ["1.00 cancelled", "5.00 open"] and top_ups_of("F") == ["11.10 open"]
}

test "whatever fails, each backer is asked once" {
  set_time_limit(120s)
  with_six_backers(() => {
    collect_and_add_expansions()
    _ = simulate(() => run_command("--collect"))
    expect_recovery()
  })
}

test "two runs at once ask each backer once, on a server that loses and delays requests" {
  set_time_limit(120s)
  with_six_backers(() => {
    collect_and_add_expansions()
    set_peer("pledges", :flaky(15))
    _ = simulate(only: [], () => collect_from_two_folders())

    set_peer("pledges", :ok)
    expect_recovery()
  })
}

type Cents = Int where 0 <= it <= 1500

type Event =
  | pays
  | pays_after_list
  | adds_game
  | is_asked_by_hand(Cents)
  | collects(minimum: Cents)
  | collects_without_answer

// What one to five games cost to send to the US.
const cost_of_games: List<Money> = [11.50, 16.00, 16.90, 18.70, 19.60]

fn happen(event: Event) {
  match event {
    :pays => Peers.pay("A")
    :pays_after_list => Peers.pays_after_list = "A"
    :adds_game => if Peers.extras.size + 1 < cost_of_games.size {
      add_extra("A", "game")
      Peers.costs["A"] = cost_of_games[Peers.extras.size]
    }
    :is_asked_by_hand(cents) => {
      // Nothing can stop a request that's already on its way (README.md), so any such one lands
      // first.
      expect run_command("").exit_code == 0
      add_top_up("A", Amount.units(cents), :open)
    }
    :collects(minimum) => {
      expect run_command("--collect --minimum {Money.units(minimum)}").exit_code == 0
    }
    :collects_without_answer => {
      Peers.holds_next_open = true
      run = run_command("--collect")
      expect run.exit_code == if Peers.holds_next_open { 0 } else { 3 }
      Peers.holds_next_open = false
    }
  }
}

test "whatever has happened, a backer ends up asked for just what's due, and then left alone" (
  paid: Cents,
  events: [Event; 6],
  minimum: Cents,
) {
  set_time_limit(120s)
  with_demo(() => {
    add_backer("A", "Base game", paid: Amount.units(paid))
    Peers.costs["A"] = cost_of_games[0]
    for event in events { happen(event) }

    // The first run can meet a late request or a payment, but the second has nothing in its way.
    command = "--collect --minimum {Money.units(minimum)}"
    for _ in 0..2 { expect run_command(command).exit_code == 0 }
    collected = Peers.total("A", [:paid])
    short = cost_of_games[Peers.extras.size] - collected
    due: Money = if short >= Money.units(minimum) { short } else { 0 }
    expect Peers.total("A", [:paid, :open]) == collected + due
    expect writes_of(command, 0, nothing_done).is_empty()
    expect sheet("balances.csv")[1].starts_with("A,Base game,US,{collected},")
  })
}
