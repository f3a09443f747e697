// A --collect that forgets the filler that the folder's last one had.
import server/scenarios {
  Behavior, Peers, read_file, run_command, set_peer_behavior, wait, write_file,
}
import ./harness {
  add_backer, asked, expect_failure, nothing_done, reports, top_ups_of, with_demo, with_servers,
  writes_of,
}
import /src/demo
import /src/fake_servers { Servers }

with scenarios
with Peers = Servers {}

// It names the option and the last filler, calls no server and changes no file.
fn expect_refused(command: Str, filler: Int) {
  earlier = (read_file("shipping/quotes.json"), reports())
  since = scenarios.checkpoint()
  run = run_command(command)
  expect_failure(run, 2, "--filler {filler}")
  expect since.outgoing_calls("GET /").is_empty() and since.outgoing_calls("POST /").is_empty()
  expect (read_file("shipping/quotes.json"), reports()) == earlier
}

test "after a --collect with filler, one that forgets it is refused until it's given again" {
  with_demo(() => {
    add_backer("A", "Base game", paid: 8.00)
    expect run_command("--collect --filler 100").exit_code == 0 and top_ups_of("A") == ["4.40 open"]
    for command in ["--collect", "--collect --start-over"] { expect_refused(command, 100) }
    expect run_command(each("", "--start-over", "--filler 0")).exit_code == 0
    expect_refused("--collect", 100)

    expect writes_of("--collect --filler 0", 0, "Opened 1 top-up for 3.50, and cancelled 1.")
      == ["cancel A 4.40", "open A 3.50"]
    expect writes_of("--collect", 0, nothing_done).is_empty()
  })
}

test "each folder has its own last --collect, even one that had nothing to send" {
  with_demo(() => {
    add_backer("A", "Base game", paid: 12.40)
    expect writes_of("--collect --filler 100", 0, nothing_done).is_empty()
    expect run_command("--collect --dir other").exit_code == 0
    expect_refused("--collect", 100)
  })
}

test "a --collect's filler is remembered even if it couldn't read the pledges" {
  with_demo(() => {
    add_backer("P0", "Base game", paid: 8.00)
    pledge = `{"id":"P0","reward":"Base game","country":"US","shipping_paid":-3}`
    body = "\{\"items\":[{pledge}],\"next\":null\}"
    set_peer_behavior("pledges", Behavior { path: "/pledges", body })
    expect_failure(run_command("--collect --filler 100"), 3, "shipping_paid")
    expect asked().is_empty() and Peers.writes.is_empty()

    set_peer_behavior("pledges", Behavior { path: "/pledges" })
    expect_failure(run_command("--collect"), 2, "--filler 100")
  })
}

test "a damaged last-collect.json isn't taken for none, and only stops a --collect with no --filler" {
  with_servers(() => {
    write_file("shipping/last-collect.json", each("", "\{\}", `{"filler":10`))
    expect_failure(run_command("--collect"), 4, "is damaged")
    for command in ["", "--collect --filler 0", "--collect"] {
      expect run_command(command).exit_code == 0
    }
  })
}

type SomeFiller = Int where 0 <= it <= 200

type Run {
  collects: Bool = true,
  filler: SomeFiller? = none,
  starts_over: Bool = false,
  writes_fail: Bool = false,
}

test "whatever runs there are, top-ups only go by the filler that --collect was last given" (
  first: SomeFiller,
  runs: [Run; 4],
) {
  with_demo(() => {
    add_backer("A", "Base game", paid: 8.00)
    expect run_command("--collect --filler {first}").exit_code == 0
    var given: Int = first

    // The last run shows what the others have left behind.
    for run in runs[..] + [Run {}] {
      var words = List<Text>()
      if run.collects { words.push("--collect") }
      if run.starts_over { words.push("--start-over") }
      if run.filler is some(grams) { words.push("--filler {grams}") }
      if run.collects and run.filler is none and given > 0 {
        expect_refused(words.join(" "), given)
        continue
      }

      if run.collects { given = run.filler else given }
      Peers.write_failures = if run.writes_fail { Map.of_pairs([("open", 500)]) } else { Map() }
      Peers.writes.clear()
      exit_code = run_command(words.join(" ")).exit_code
      opens = Peers.writes.filter(write => write.starts_with("open"))
      expect opens.all(write => write == "open A {demo.price("US", 2430 + given) - 8.00}")
      expect exit_code == if run.writes_fail and not opens.is_empty() { 3 } else { 0 }
    }
  })
}

test "whatever fails, a run that has changed a top-up has left its filler behind" {
  set_time_limit(120s)
  with_demo(() => {
    add_backer("A", "Base game", paid: 8.00)
    expect run_command("--collect").exit_code == 0
    Peers.writes.clear()
    _ = simulate(() => run_command("--collect --filler 100"))
    wait(1m)  // A request that was sent may still arrive.
    if not Peers.writes.is_empty() { expect_refused("--collect", 100) }
  })
}
