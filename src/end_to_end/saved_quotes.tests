// Which quotes a run may use, by carrier, currency and edition.
import server/scenarios {
  Behavior, Peers, read_file, run_command, set_peer, set_peer_behavior, write_file,
}
import ./harness {
  add_backer, asked, every_question, expect_failure, parcels_of, refusal, row, sheet, with_servers,
}
import /src/fake_servers { Servers }
import /src/rates { Terms }

with scenarios
with Peers = Servers {}

// ## The file

test "a damaged quotes.json stops the run, and is left as it is" {
  with_servers(() => {
    write_file("shipping/quotes.json", "[")
    expect_failure(run_command(""), 4, "is damaged")
    expect read_file("shipping/quotes.json") == "[" and asked().is_empty()
  })
}

test "a quotes.json that an earlier release saved is read" {
  saved = """
    \{"carrier":"Swift Post","currency":"USD","asked":\{"2027-02-28":1,"2027-03-01":3\},"quotes":[
    \{"edition":"winter","country":"DE","grams":350,"zone":"EU","price":5.50\},
    \{"edition":"spring","country":"DE","grams":4400,"zone":"EU","price":14.00\},
    \{"edition":"spring","country":"US","grams":4301,"price":29.00\},
    \{"edition":"spring","country":"FR","grams":4400\}]\}
    """
  with_servers(() => {
    write_file("shipping/quotes.json", saved)
    run = run_command("--daily-limit 3")
    expect asked().is_empty()
      and row(run, "Total") == "Total 4 3 52.00 43.00 to 57.00 -9.00 to 5.00"
    expect row(run, "bob") == "bob 20.00 {refusal(4400)}"
  })
}

test "a refusal that an earlier release saved only covers its weight and heavier" {
  saved = """
    \{"carrier":"Swift Post","currency":"USD","asked":\{\},"quotes":[
    \{"edition":"spring","country":"DE","grams":4400\}]\}
    """
  with_servers(() => {
    write_file("shipping/quotes.json", saved)
    expect run_command("").exit_code == 1 and parcels_of("ed") == ["small 350 350 6.00"]
    expect sheet("left-out.csv")[1..] == ["ann,12.00,{refusal(4400)}"]
  })
}

test "another carrier needs another folder" {
  with_servers(() => {
    expect run_command("").exit_code == 0
    Peers.terms.carrier = "Slow Post"
    expect_failure(run_command(""), 2, "choose another --dir")
    expect run_command("--dir slow").exit_code == 0 and asked() == every_question + every_question
  })
}

test "nothing is asked if the currencies differ" {
  with_servers(() => {
    Peers.terms.currency = "EUR"
    expect_failure(run_command(""), 2, "quotes in EUR, but shipping was collected in USD")
    expect asked().is_empty()
  })
}

// ## Editions

test "there's no report from the saved quotes if the carrier can't say that they're current" {
  with_servers(() => {
    expect run_command("").exit_code == 0
    set_peer("carrier", each(:down, :status(500)))
    expect_failure(run_command(""), 3, "can't get the carrier's rates")
  })
}

test "quotes that never match the announced edition give no report" {
  with_servers(() => {
    set_peer_behavior("carrier", Behavior { path: "/quotes", body: `{"edition":"x","price":1}` })
    expect_failure(run_command(""), 3, "another edition")
    expect asked().size == 3
  })
}

test "yesterday's edition isn't used today" {
  with_servers(() => {
    expect run_command("").exit_code == 0
    Peers.terms.edition = "fall"
    expect run_command("--daily-limit 0").stdout.contains("exact price: 0 of 5.")
  })
}

test "a new edition is priced from its own quotes, even if it comes in the middle of a run" {
  with_servers(() => {
    Peers.next_terms = Terms { ..Peers.terms, edition: "fall", cubic_mm_per_gram: 6000 }
    run = run_command("")
    expect run.stdout.starts_with("Swift Post, edition fall:")

    // Each parcel costs 1.50 more, and a game by itself is now billed a band lower.
    expect row(run, "Total") == "Total 5 5 72.00 77.50 5.50"
  })
}

test "an edition that comes back has its own quotes again" {
  with_servers(() => {
    first = run_command("")
    Peers.terms.edition = "fall"
    expect row(run_command(""), "Total") == "Total 5 5 72.00 84.50 12.50"

    Peers.terms.edition = "spring"
    expect run_command("") == first and asked() == every_question + every_question
  })
}

// ## Quotes that contradict each other

test "prices that change within an edition spoil their zone until the user starts over" {
  with_servers(() => {
    expect run_command("--daily-limit 3").exit_code == 0
    Peers.surcharge = 1.00
    for _ in 0..2 {
      run = run_command("")
      expect run.exit_code == 1 and row(run, "Total") == "Total 2 1 35.00 29.00 -6.00"
      expect row(run, "EU") == "EU ? DE FR (4400 g was quoted at 14.00, but 4301 g at 15.00)"
      expect sheet("bands.csv")[1..] == ["Americas,US,4301,4301,29.00,spring"]
      expect row(run, "bob") == "bob 20.00 the quotes for its zone contradict each other"
    }

    expect row(run_command("--start-over"), "Total") == "Total 5 5 72.00 82.00 10.00"
  })
}

test "a country with no zone is priced alone, and one that changes zone isn't priced" {
  with_servers(() => {
    add_backer("flo", "Base", "JP", paid: 0)
    expect row(run_command("--daily-limit 4"), "JP") == "JP alone 1 JP"

    body = `{"edition":"spring","zone":"Alps","price":6}`
    set_peer_behavior("carrier", Behavior { path: "/quotes", body })
    run = run_command("")
    expect run.exit_code == 1 and row(run, "EU") == "EU ? DE FR (DE was quoted in two zones)"
    expect row(run, "Total") == "Total 3 2 35.00 58.00 23.00"
  })
}
