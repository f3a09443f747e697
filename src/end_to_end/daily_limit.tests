// The day's limit on questions, across runs, midnights and crashes.
import tasks
import time
import server/scenarios { Behavior, Peers, run_command, set_peer_behavior, wait }
import ./harness {
  add_backer, asked, every_question, expect_failure, parcels_of, sheet, with_demo, with_servers,
}
import /src/fake_servers { Servers }

with scenarios
with Peers = Servers {}

test "the next day's run goes on where this one stopped, and nothing is asked twice" {
  with_servers(() => {
    for _ in 0..2 { expect run_command("--daily-limit 3").exit_code == 0 }
    expect asked() == every_question[..3]

    wait(24h)
    for _ in 0..2 { expect run_command("--daily-limit 3").exit_code == 0 }
    expect asked() == every_question
  })
}

test "the asking stops when the carrier's quota is used up" {
  with_servers(() => {
    Peers.daily_quota = 2
    expect run_command("").exit_code == 0
    expect asked() == every_question[..3]
  })
}

test "two runs at once share the day's limit" {
  with_servers(() => {
    runs = simulate(only: [], () => tasks.map_index(2, _ => run_command("--daily-limit 3")))
    expect runs.all(run => run.exit_code == 0 or run.stderr.contains("another run is using"))
    expect asked() == every_question[..3]
  })
}

test "a run keeps the folder to itself until it ends" {
  with_servers(() => {
    set_peer_behavior("carrier", Behavior { path: "/quotes", delay: 10s })
    head_start = each(5s, 45s)
    runs = tasks.map([0s, head_start], pause => {
      _ = tasks.sleep(pause)
      run_command("")
    })

    expect runs[0].exit_code == 0 and asked() == every_question
    expect_failure(runs[1], 4, "another run is using")
  })
}

fn wait_until_before_midnight(time_left: Duration) {
  midnight = time.parse("2027-03-02T00:00:00Z") else panic("that's a time")
  wait(midnight - time_left - Clock.now())
}

test "a run that goes past midnight UTC counts each question toward its own day" {
  with_servers(() => {
    set_peer_behavior("carrier", Behavior { path: "/quotes", delay: 10s })
    wait_until_before_midnight(75s)
    for _ in 0..2 { expect run_command("--daily-limit 2").exit_code == 0 }
    expect Peers.questions.map(each => "{each.day}")
      == ["2027-03-01", "2027-03-01", "2027-03-02", "2027-03-02"]
  })
}

// Starts one run before midnight, whose questions are delayed, and one after it. Returns the most
// questions that reached the carrier in one day.
fn busiest_day(time_left: Duration, delay: Duration) -> Int {
  wait_until_before_midnight(time_left)
  set_peer_behavior("carrier", Behavior { path: "/quotes", response: :late(delay) })
  _ = run_command("--daily-limit 2")

  wait(5m)
  set_peer_behavior("carrier", Behavior { path: "/quotes" })
  _ = run_command("--daily-limit 2")
  Peers.questions.group_by(each => each.day).values().map(day => day.size).max() else 0
}

test "a question that's slow to arrive doesn't put the next day over its limit" {
  with_servers(() => { expect busiest_day(time_left: 10s, delay: 20s) == 2 })
}

type UpToTimeout = Int where 0 <= it <= 30

test "no day is over its limit, whenever a run starts and however late its questions arrive" (
  seconds_left: u8,
  seconds_late: UpToTimeout,
) {
  with_servers(() => {
    expect busiest_day(Duration.from_seconds(seconds_left), Duration.from_seconds(seconds_late))
      == 2
  })
}

test "neither starting over nor a new edition gives the day more questions" {
  with_servers(() => {
    expect run_command("--daily-limit 3").exit_code == 0
    expect run_command("--daily-limit 3 --start-over").exit_code == 0
    Peers.terms.edition = "fall"
    expect run_command("--daily-limit 3").exit_code == 0 and asked().size == 3
  })
}

test "starting over forgets the quotes even if the day has no question left" {
  with_demo(() => {
    add_backer("P0", "Base game", paid: 8.00)
    expect run_command("--daily-limit 1").exit_code == 0
    expect parcels_of("P0") == ["single 2430 2430 11.50"]

    expect run_command("--daily-limit 1 --start-over").exit_code == 0 and asked() == ["US 2430"]
    expect sheet("balances.csv")[1] == "P0,Base game,US,8.00,0.00,,waiting,0.00,0.00,spring"
  })
}

test "whatever fails, the day's limit holds, and a later run gets the right total" {
  with_servers(() => {
    _ = simulate(() => run_command("--daily-limit 3"))
    expect run_command("--daily-limit 3").exit_code == 0
    wait(1m)  // A question that was sent may still arrive.
    expect asked().size <= 3

    wait(24h)
    expect run_command("").stdout.contains("Total         5        5      72.00  77.00       5.00")
  })
}
