// What --collect does when a request fails or can't be made.
import server/scenarios { Peers, run_command, write_file }
import ./harness {
  add_backer, add_top_up, last_line, nothing_done, top_ups_of, with_demo, with_servers,
  with_six_backers, writes_of,
}
import /src/fake_servers { Fault, Servers }
import /src/units { Name }

with scenarios
with Peers = Servers {}

fn add_forty_backers() {
  for n in 0..40 { add_backer("P{n}", "Base game", paid: 8.00) }
}

test "after a failure, collecting goes on to the next pledge, and names the first" {
  with_six_backers(() => {
    add_top_up("A", 1.00, :open)
    add_top_up("A", 2.00, :open)
    status = each(0, 202, 302, 400, 404, 429, 500, 503)
    for write in ["cancel A 1.00", "open B"] { Peers.write_failures[write] = status }
    run = run_command("--collect")
    expect run.exit_code == 3 and run.stderr.contains("can't collect from the pledge A: ")
    expect last_line(run) == "Opened 1 top-up for 11.10, and cancelled 0."
    expect Peers.writes == ["cancel A 1.00", "open B 1.00", "open F 11.10"]
  })
}

test "a refused token ends the collecting at once" {
  with_six_backers(() => {
    Peers.write_failures["open A"] = 500
    Peers.write_failures["open B"] = each(401, 403)
    run = run_command("--collect")
    expect run.exit_code == 3 and last_line(run) == nothing_done
    expect run.stderr.contains("pledge A: the server responded with 500; the refused token ended")
    expect Peers.writes == ["open A 3.50", "open B 1.00"]
  })
}

test "ten failures in a row end the collecting, even if each old top-up was cancelled" {
  with_demo(() => {
    for n in 0..12 {
      add_backer("P{n}", "Base game", paid: 8.00)
      add_top_up("P{n}", 1.00, :open)
      add_backer("even {n}", "Base game", paid: 11.50)
    }

    Peers.write_failures["open"] = 503
    run = run_command("--collect")
    expect run.exit_code == 3 and last_line(run) == "Opened 0 top-ups for 0.00, and cancelled 10."
    expect run.stderr.contains("pledge P0: the server responded with 503; ten failures in a row")
  })
}

test "a pledge that's finished, gets a 409 or is rejected starts the count to ten again" {
  with_demo(() => {
    for n in 0..22 {
      add_backer(if n == 9 { "good" } else { "P{n}" }, "Base game", paid: 8.00)
    }

    Peers.write_failures["open P"] = 503
    if each(false, true) { Peers.write_failures["open good"] = each(409, 422, 500) }
    expect run_command("--collect").exit_code == 3 and Peers.writes.size == 20
  })
}

test "ten pledges that are always rejected don't stop later collecting" {
  with_demo(() => {
    add_forty_backers()
    status = each(422, 500)
    for n in 0..30 by 3 { Peers.write_failures["open P{n} "] = status }
    _ = writes_of("--collect", 3, "Opened 30 top-ups for 105.00, and cancelled 0.")

    Peers.pledges[39].shipping_paid = 11.50
    add_backer("P40", "Base game", paid: 8.00)
    run = run_command("--collect")
    expect last_line(run) == "Opened 1 top-up for 3.50, and cancelled 1."
    expect run.exit_code == 3 and run.stderr.contains("the pledge P0: ")
    expect top_ups_of("P39") == ["3.50 cancelled"] and top_ups_of("P40") == ["3.50 open"]
  })
}

test "a pledge server that's unavailable gets ten requests" {
  with_demo(() => {
    add_forty_backers()
    Peers.write_failures["open"] = each(0, 429, 502, 503, 504)
    expect writes_of("--collect", 3, nothing_done).size == 10
  })
}

type ErrorStatus = Int where 404 <= it <= 599

type Mishap = status(ErrorStatus) | unavailable(u8) | nothing

fn Mishap.http_status(self) -> Int? {
  match self {
    :status(any_error) => any_error
    :unavailable(pick) => [0, 429, 502, 503, 504][pick % 5]
    :nothing => none
  }
}

// Each group is of up to twelve pledges in a row, whose cancelling or opening goes the same way.
test "however pledges fail, only ten in a row that find the server unavailable stop the rest" (
  groups: [(Mishap, Bool, u8); 3],
) {
  with_demo(() => {
    var in_a_row = 0, has_ended = false, has_failed = false
    for (mishap, is_cancelling, size) in groups {
      for _ in 0..=size % 12 {
        pledge: Name = "P{Peers.pledges.size}"
        add_backer(pledge, "Base game", paid: 8.00)
        add_top_up(pledge, 1.00, :open)
        status = mishap.http_status()
        write = if is_cancelling { "cancel" } else { "open" }
        if status is some(code) { Peers.write_failures["{write} {pledge} "] = code }

        in_a_row = if status is some(0 | 429 | 502 | 503 | 504) { in_a_row + 1 } else { 0 }
        if in_a_row == 10 { has_ended = true }
        if mishap is not :nothing and status != 409 { has_failed = true }
      }
    }

    add_backer("last", "Base game", paid: 8.00)
    expect run_command("--collect").exit_code == if has_failed { 3 } else { 0 }
    expect top_ups_of("last") == if has_ended { [] } else { ["3.50 open"] }
  })
}

test "a carrier's failure doesn't hold up the exact pledges, or hide a failure to collect" {
  with_servers(() => {
    Peers.faults.push(Fault { status: 500, country: "FR" })
    Peers.write_failures["open ann"] = 500
    run = run_command("--collect")
    expect run.exit_code == 3 and Peers.writes == ["open ann 2.00", "open ed 1.00"]
    expect run.stderr.contains("for FR, it responded") and run.stderr.contains("the pledge ann")
  })
}

test "no top-up is changed unless the whole report was saved" {
  with_six_backers(() => {
    name = each("parcels", "shortfall", "balances", "bands", "left-out")
    write_file("shipping/{name}.csv/in the way", "")
    expect run_command("--collect").exit_code == 4 and Peers.writes.is_empty()
  })
}

test "another's top-up id is escaped, and one that can't go in a path fails its own pledge" {
  with_six_backers(() => {
    add_top_up("A", 2.00, :open, id: "..")
    add_top_up("B", 2.00, :open, id: "a/b ?#%")
    run = run_command("--collect")
    expect run.exit_code == 3 and run.stderr.contains("the pledge A")
    expect Peers.writes == ["cancel B 2.00", "open B 1.00", "open F 11.10"]
  })
}

test "a request that can't be made isn't taken for an unavailable server" {
  with_demo(() => {
    Peers.write_failures["open"] = 503
    add_forty_backers()
    add_top_up("P9", 2.00, :open, id: "..")
    expect writes_of("--collect", 3, nothing_done).size == 19
  })
}

test "no top-up is opened that the next run couldn't read" {
  with_servers(() => {
    Peers.surcharge = 600_000_000
    run = run_command("--collect")
    expect run.exit_code == 3 and run.stderr.contains("the pledge bob: it owes over a billion")
    expect last_line(run).starts_with("Opened 3 top-ups") and run_command("").exit_code == 0
  })
}
