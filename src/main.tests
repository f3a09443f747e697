// These tests run the real main against fake servers, on a simulated network, disk and clock.
import tasks
import server/scenarios {
  Behavior, CommandResult, Peers, read_file, run_command, set_peer, set_peer_behavior, wait,
  write_file,
}
import ./end_to_end/harness {
  add_backer, add_extra, add_top_up, asked, collect_and_add_expansions, expect_failure,
  nothing_done, reports, sheet, top_ups_of, with_demo, with_servers, with_six_backers, writes_of,
}
import ./demo
import ./fake_servers { Servers }
import ./units { Amount, Money }

with scenarios
with Peers = Servers {}

// Only this file can name `main`, so every test of the whole command starts here.
pub fn with_settings(variables: [Str], story: fn()) {
  scenarios.run(main, autostart: false, settings: variables, story)
}

// ## The pledge server

test "a missing setting is named" {
  with_settings([], () => expect_failure(run_command(""), 2, "PLEDGES_URL"))
}

test "a daily limit that isn't a count, or a misspelled option, is named" {
  (command, option) = each(
    ("--daily-limit -1", "--daily-limit"),
    ("--daily-limit 1.5", "--daily-limit"),
    ("--colect", "--colect"),
  )
  with_settings([], () => expect_failure(run_command(command), 2, option))
}

// ## Balances

test "a minimum can't be negative, or have more than two decimals" {
  with_servers(() => {
    minimum = each("-1", "-0.01", "1.005", "1.000", "1e-3", "one")
    expect_failure(run_command("--minimum {minimum}"), 2, "--minimum")
  })
}

// ## Nobody is asked twice
// The fake server checks each top-up that's opened against its pledge's cost.

test "a top-up that's paid after the list is read isn't replaced until the next run" {
  with_six_backers(() => {
    collect_and_add_expansions()
    Peers.pays_after_list = "B"
    expect writes_of("--collect", 0, "Opened 1 top-up for 4.50, and cancelled 0.")
      == ["open A 4.50", "cancel B 1.00"]
    expect writes_of("--collect", 0, "Opened 1 top-up for 4.00, and cancelled 0.")
      == ["open B 4.00"]
    expect sheet("balances.csv")[2] == "B,Base game,US,12.00,16.00,16.00,owes,4.00,0.00,spring"
  })
}

fn each_has_one_top_up() -> Bool {
  Peers.top_ups.map(each => "{each.pledge} {each.amount} {each.status}").sorted()
    == ["A 3.50 open", "B 1.00 open", "F 11.10 open"]
}

test "an unanswered request that's carried out during the next run isn't doubled" {
  with_six_backers(() => {
    Peers.holds_next_open = true
    expect run_command("--collect").exit_code == 3 and top_ups_of("A").is_empty()
    expect run_command("--collect --dir {each("shipping", "other")}").exit_code == 0
    expect each_has_one_top_up()
  })
}

test "an unanswered request isn't doubled if the amount changes, or another is opened by hand" {
  with_six_backers(() => {
    Peers.holds_next_open = true
    expect run_command("--collect").exit_code == 3
    add_extra("A", "expansion")
    Peers.costs["A"] = 16.00
    if each(false, true) { add_top_up("A", 2.00, :open) }
    for _ in 0..2 { expect run_command("--collect").exit_code == 0 }
    expect top_ups_of("A").filter(each => each.ends_with("open")) == ["8.00 open"]
  })
}

fn collect_from_two_folders() -> List<CommandResult> {
  tasks.map_index(2, folder => run_command("--collect --dir folder{folder}"))
}

test "two runs that both read the list before either sends anything open each top-up once" {
  with_six_backers(() => {
    set_peer_behavior("carrier", Behavior { path: "/rates", delay: 10s })
    expect collect_from_two_folders().all(run => run.exit_code == 0)
    expect Peers.writes.size == 6 and each_has_one_top_up()
  })
}

// Once the failures are over, the backers of `collect_and_add_expansions` are asked for the rest.
fn expect_recovery() {
  expect run_command("--collect").exit_code == 0
  wait(1m)  // A request that was sent may still arrive.
  expect writes_of("--collect", 0, nothing_done).is_empty()
  expect top_ups_of("A") == ["3.50 paid", "4.50 open"]
  expect top_ups_of("B") == ["1.00 cancelled", "5.00 open"] and top_ups_of("F") == ["11.10 open"]
}

test "whatever fails, each backer is asked once" {
  set_time_limit(120s)
  with_six_backers(() => {
    collect_and_add_expansions()
    _ = simulate(() => run_command("--collect"))
    expect_recovery()
  })
}

test "two runs at once ask each backer once, on a server that loses and delays requests" {
  set_time_limit(120s)
  with_six_backers(() => {
    collect_and_add_expansions()
    set_peer("pledges", :flaky(15))
    _ = simulate(only: [], () => collect_from_two_folders())

    set_peer("pledges", :ok)
    expect_recovery()
  })
}

type Cents = Int where 0 <= it <= 1500

type Event =
  | pays
  | pays_after_list
  | adds_game
  | is_asked_by_hand(Cents)
  | collects(minimum: Cents)
  | collects_without_answer

// What one to five games cost to send to the US.
const cost_of_games: List<Money> = [11.50, 16.00, 16.90, 18.70, 19.60]

test "whatever has happened, a backer ends up asked for just what's due, and then left alone" (
  paid: Cents,
  events: [Event; 6],
  minimum: Cents,
) {
  set_time_limit(120s)
  with_demo(() => {
    add_backer("A", "Base game", paid: Amount.units(paid))
    Peers.costs["A"] = cost_of_games[0]
    for event in events { happen(event) }

    // The first run can meet a late request or a payment, but the second has nothing in its way.
    command = "--collect --minimum {Money.units(minimum)}"
    for _ in 0..2 { expect run_command(command).exit_code == 0 }
    collected = Peers.total("A", [:paid])
    short = cost_of_games[Peers.extras.size] - collected
    due: Money = if short >= Money.units(minimum) { short } else { 0 }
    expect Peers.total("A", [:paid, :open]) == collected + due
    expect writes_of(command, 0, nothing_done).is_empty()
    expect sheet("balances.csv")[1].starts_with("A,Base game,US,{collected},")
  })
}

fn happen(event: Event) {
  match event {
    :pays => Peers.pay("A")
    :pays_after_list => Peers.pays_after_list = "A"
    :adds_game => if Peers.extras.size + 1 < cost_of_games.size {
      add_extra("A", "game")
      Peers.costs["A"] = cost_of_games[Peers.extras.size]
    }
    :is_asked_by_hand(cents) => {
      // Nothing can stop a request that's already on its way (NOTES.md), so any such one lands
      // first.
      expect run_command("").exit_code == 0
      add_top_up("A", Amount.units(cents), :open)
    }
    :collects(minimum) => {
      expect run_command("--collect --minimum {Money.units(minimum)}").exit_code == 0
    }
    :collects_without_answer => {
      Peers.holds_next_open = true
      run = run_command("--collect")
      expect run.exit_code == if Peers.holds_next_open { 0 } else { 3 }
      Peers.holds_next_open = false
    }
  }
}

// ## Filler

test "filler is a whole number of grams from 0 to 10,000" {
  with_servers(() => {
    grams = each("10001", "12.5", "-1", "100.0", "1e2", "1,000", "100g", "99999999999999999999", "")
    expect_failure(run_command("--filler {grams}"), 2, "--filler")
    expect asked().is_empty()
  })
}

test "after a --collect with filler, one that forgets it is refused until it's given again" {
  with_demo(() => {
    add_backer("A", "Base game", paid: 8.00)
    expect run_command("--collect --filler 100").exit_code == 0 and top_ups_of("A") == ["4.40 open"]
    for command in ["--collect", "--collect --start-over"] { expect_refused(command, 100) }
    expect run_command(each("", "--start-over", "--filler 0")).exit_code == 0
    expect_refused("--collect", 100)

    expect writes_of("--collect --filler 0", 0, "Opened 1 top-up for 3.50, and cancelled 1.")
      == ["cancel A 4.40", "open A 3.50"]
    expect writes_of("--collect", 0, nothing_done).is_empty()
  })
}

// It names the option and the last filler, calls no server and changes no file.
fn expect_refused(command: Str, filler: Int) {
  earlier = (read_file("shipping/quotes.json"), reports())
  since = scenarios.checkpoint()
  run = run_command(command)
  expect_failure(run, 2, "--filler {filler}")
  expect since.outgoing_calls("GET /").is_empty() and since.outgoing_calls("POST /").is_empty()
  expect (read_file("shipping/quotes.json"), reports()) == earlier
}

test "each folder has its own last --collect, even one that had nothing to send" {
  with_demo(() => {
    add_backer("A", "Base game", paid: 12.40)
    expect writes_of("--collect --filler 100", 0, nothing_done).is_empty()
    expect run_command("--collect --dir other").exit_code == 0
    expect_refused("--collect", 100)
  })
}

test "a --collect's filler is remembered even if it couldn't read the pledges" {
  with_demo(() => {
    add_backer("P0", "Base game", paid: 8.00)
    pledge = `{"id":"P0","reward":"Base game","country":"US","shipping_paid":-3}`
    body = "\{\"items\":[{pledge}],\"next\":null\}"
    set_peer_behavior("pledges", Behavior { path: "/pledges", body })
    expect_failure(run_command("--collect --filler 100"), 3, "shipping_paid")
    expect asked().is_empty() and Peers.writes.is_empty()

    set_peer_behavior("pledges", Behavior { path: "/pledges" })
    expect_failure(run_command("--collect"), 2, "--filler 100")
  })
}

test "a damaged last-collect.json isn't taken for none, and only stops a --collect with no --filler" {
  with_servers(() => {
    write_file("shipping/last-collect.json", each("", "\{\}", `{"filler":10`))
    expect_failure(run_command("--collect"), 4, "is damaged")
    for command in ["", "--collect --filler 0", "--collect"] {
      expect run_command(command).exit_code == 0
    }
  })
}

type Run {
  collects: Bool = true,
  filler: SomeFiller? = none,
  starts_over: Bool = false,
  writes_fail: Bool = false,
}

type SomeFiller = Int where 0 <= it <= 200

test "whatever runs there are, top-ups only go by the filler that --collect was last given" (
  first: SomeFiller,
  runs: [Run; 4],
) {
  with_demo(() => {
    add_backer("A", "Base game", paid: 8.00)
    expect run_command("--collect --filler {first}").exit_code == 0
    var given: Int = first

    // The last run shows what the others have left behind.
    for run in runs[..] + [Run {}] {
      var words = List<Text>()
      if run.collects { words.push("--collect") }
      if run.starts_over { words.push("--start-over") }
      if run.filler is some(grams) { words.push("--filler {grams}") }
      if run.collects and run.filler is none and given > 0 {
        expect_refused(words.join(" "), given)
        continue
      }

      if run.collects { given = run.filler else given }
      Peers.write_failures = if run.writes_fail { Map.of_pairs([("open", 500)]) } else { Map() }
      Peers.writes.clear()
      exit_code = run_command(words.join(" ")).exit_code
      opens = Peers.writes.filter(write => write.starts_with("open"))
      expect opens.all(write => write == "open A {demo.price("US", 2430 + given) - 8.00}")
      expect exit_code == if run.writes_fail and not opens.is_empty() { 3 } else { 0 }
    }
  })
}

test "whatever fails, a run that has changed a top-up has left its filler behind" {
  set_time_limit(120s)
  with_demo(() => {
    add_backer("A", "Base game", paid: 8.00)
    expect run_command("--collect").exit_code == 0
    Peers.writes.clear()
    _ = simulate(() => run_command("--collect --filler 100"))
    wait(1m)  // A request that was sent may still arrive.
    if not Peers.writes.is_empty() { expect_refused("--collect", 100) }
  })
}
