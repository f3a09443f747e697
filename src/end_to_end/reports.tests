// What a run prints and saves.
import server/scenarios { CommandResult, Peers, run_command }
import ./harness {
  add_backer, add_extra, asked, every_question, refusal, row, sheet, with_servers, would,
}
import /src/fake_servers { Servers }

with scenarios
with Peers = Servers {}

// ## The summary

test "the summary has the shortfall by reward, by country and by status" {
  summary = """
    Swift Post, edition spring: 5 quotes. Amounts are in USD.
    Parcels with an exact price: 5 of 5.

    Zone      Bands  Countries
    Americas      1  US
    EU            2  DE FR

    Reward  Pledges  Parcels  Collected   Cost  Shortfall
    Retail        1        2      20.00  28.00       8.00
    PDF           2        1       5.00   6.00       1.00
    Base          2        2      47.00  43.00      -4.00
    Total         5        5      72.00  77.00       5.00

    Country  Pledges  Parcels  Collected   Cost  Shortfall
    FR             1        2      20.00  28.00       8.00
    DE             2        2      17.00  20.00       3.00
    (none)         1        0       0.00   0.00       0.00
    US             1        1      35.00  29.00      -6.00
    Total          5        5      72.00  77.00       5.00

    Status    Pledges  Parcels  Collected   Cost  Shortfall
    owes            3        4      37.00  48.00      11.00
    even            1        0       0.00   0.00       0.00
    overpaid        1        1      35.00  29.00      -6.00
    Total           5        5      72.00  77.00       5.00

    With --collect, it would open 3 top-ups for 11.00, and cancel 0.

    """
  with_servers(() => { expect run_command("") == CommandResult { stdout: summary } })
}

test "too few questions give ranges, which narrow as more are asked" {
  with_servers(() => {
    expect row(run_command("--daily-limit 0"), "Total")
      == "Total 5 5 72.00 at least 0.00 at least -72.00"
    expect row(run_command("--daily-limit 3"), "Total")
      == "Total 5 5 72.00 57.00 to 85.00 -15.00 to 13.00"

    run = run_command("--daily-limit 4")
    expect row(run, "Total") == "Total 5 5 72.00 69.00 to 77.00 -3.00 to 5.00"
    expect run.stdout.contains("exact price: 4 of 5.\nToday's questions are used up.")
  })
}

test "what can't be priced is listed, and kept out of the totals" {
  with_servers(() => {
    add_backer("flo", "Base", "AQ", paid: 9.00)
    add_extra("gus", "dice")
    run = run_command("")
    expect run.exit_code == 1 and row(run, "Total") == "Total 5 5 72.00 77.00 5.00"
    expect row(run, "flo") == "flo 9.00 {refusal(4301)}"
    expect row(run, "gus") == "gus 0.00 there's no such pledge, but the extra 3 is for it"
  })
}

test "a campaign with no pledges has no shortfall" {
  with_servers(() => {
    Peers.pledges.clear()
    Peers.extras.clear()
    expect row(run_command(""), "Total") == "Total 0 0 0.00 0.00 0.00"
  })
}

test "a server's control characters don't reach the terminal" {
  with_servers(() => {
    Peers.terms.carrier = "\u{1b}[2J"
    Peers.pledges[0].reward = "\u{1b}[2J"
    run = run_command("")
    expect run.exit_code == 1 and not run.stdout.contains("\u{1b}")
  })
}

// ## The spreadsheets

test "the spreadsheets have each parcel, each reward in each country, and each band" {
  with_servers(() => {
    expect run_command("--daily-limit 4").exit_code == 0
    expect sheet("parcels.csv") == [
      "pledge,reward,country,zone,box,contents,grams,billable_grams,price,cost_low,cost_high,edition",
      "ann,Base,DE,EU,large,2 x game,4400,4400,exact,14.00,14.00,spring",
      "bob,Retail,FR,EU,large,2 x game,4400,4400,exact,14.00,14.00,spring",
      "bob,Retail,FR,EU,large,1 x game,2400,4301,range,6.00,14.00,spring",
      "cy,Base,US,Americas,large,1 x game,2400,4301,exact,29.00,29.00,spring",
      "ed,PDF,DE,EU,small,3 x dice,350,350,exact,6.00,6.00,spring",
    ]
    expect sheet("shortfall.csv")[1..] == [
      "Base,DE,1,1,12.00,14.00,14.00,2.00,2.00,spring",
      "PDF,DE,1,1,5.00,6.00,6.00,1.00,1.00,spring",
      "PDF,(none),1,0,0.00,0.00,0.00,0.00,0.00,spring",
      "Retail,FR,1,2,20.00,20.00,28.00,0.00,8.00,spring",
      "Base,US,1,1,35.00,29.00,29.00,-6.00,-6.00,spring",
    ]
    expect sheet("bands.csv")[1..] == [
      "Americas,US,4301,4301,29.00,spring",
      "EU,DE FR,350,350,6.00,spring",
      "EU,DE FR,4400,4400,14.00,spring",
    ]
    expect sheet("left-out.csv") == ["pledge,collected,reason"]
  })
}

test "a cost with no upper bound has a blank `cost_high`" {
  with_servers(() => {
    expect run_command("--daily-limit 0").exit_code == 0
    expect sheet("parcels.csv")[1] == "ann,Base,DE,,large,2 x game,4400,4400,range,0.00,,spring"
  })
}

test "all that was left out is saved, and an id can't run as a formula" {
  with_servers(() => {
    for n in 0..12 { add_backer("=A{n}", "Base", none, paid: 1.00) }

    expect run_command("").stdout
      .ends_with("and 2 more in left-out.csv\n\n{would("3 top-ups for 11.00", 0)}\n")
    expect sheet("left-out.csv").size == 13
    expect sheet("left-out.csv")[12] == "'=A11,1.00,it has no two-letter country code"
  })
}

test "each reason for leaving a pledge out is worded, beside all that it paid" {
  with_servers(() => {
    Peers.terms.max_billable_grams = 4300
    add_backer("flo", "Gold", "DE", paid: 7.00)
    add_extra("cy", "mat", paid: 0.25)
    add_extra("di", "hat", paid: 0.50)
    add_extra("gus", "dice", paid: 3.00)

    expect row(run_command(""), "Total") == "Total 1 1 5.00 6.00 1.00"
    expect sheet("left-out.csv")[1..] == [
      "ann,12.00,the item game is over the carrier's limit of 4300 g in any box that holds it",
      "bob,20.00,the item game is over the carrier's limit of 4300 g in any box that holds it",
      "cy,35.25,the item mat fits in no box",
      "di,0.50,the item hat isn't in the catalog",
      "flo,7.00,the reward Gold isn't in the catalog",
      "gus,3.00,there's no such pledge, but the extra 5 is for it",
    ]
  })
}

test "spare questions can find where each band ends" {
  with_servers(() => {
    expect run_command("--find-edges").exit_code == 0
    expect asked()[..5] == every_question
    expect sheet("bands.csv")[2..] == [
      "EU,DE FR,350,1000,6.00,spring",
      "EU,DE FR,1001,2000,8.00,spring",
      "EU,DE FR,2001,3000,10.00,spring",
      "EU,DE FR,3001,4000,12.00,spring",
      "EU,DE FR,4001,4400,14.00,spring",
    ]
  })
}
