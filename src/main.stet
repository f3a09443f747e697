// shiptable [--dir DIR] [--daily-limit N] [--find-edges] [--start-over] [--minimum AMOUNT]
// [--filler GRAMS] [--collect]
//
// Fetches a campaign's pledges, packs them, asks the carrier about their prices and reports the
// shortfall. With --collect, it then asks each backer for what they still owe. PLEDGES_URL and
// CARRIER_URL say where the two servers are, and PLEDGES_TOKEN and CARRIER_TOKEN are their tokens.
import cli
import io
import ./attempts { Attempts }
import ./carrier { Carrier }
import ./changes
import ./collecting { Outcome }
import ./journal { Journal }
import ./last_collect
import ./orders { Orders, Roster }
import ./pledge_server { PledgeServer }
import ./rates { Terms }
import ./reporting { Report }
import ./summary
import ./survey { Survey }
import ./units { Filler, Money, Name }

// Prices every backer's parcels against the shipping that was collected.
data Options {
  dir: cli.File?,  // keep the quotes and reports here (default: shipping)
  daily_limit: Size = 300,  // ask the carrier at most N questions a day
  find_edges: Bool,  // once every parcel is priced, find where each band ends
  start_over: Bool,  // forget the saved quotes
  minimum: Minimum = Minimum { amount: 1.00 },  // forgive a shortfall that's under this
  filler: Filler?,  // add this much to each parcel's weight (default: 0)
  collect: Bool,  // ask each backer for what's due, by a top-up
}

Options is cli.Cli {
  dir as "--dir DIR", minimum as "--minimum AMOUNT", filler as "--filler GRAMS"
}

fn Options.filler_grams(self) -> Filler { @filler else 0 }

// Money by itself would read 1.000, which to many people is a thousand, as 1.00.
data Minimum { amount: Money }

Minimum is Shown {
  fn text(self) -> Text { @amount.text() }
}

Minimum is FromText {
  misfit = "must be zero or more, with at most two decimals"

  fn read(text: Str) -> Minimum? {
    amount = try Money.read(text)
    decimals = text.cut('.').1 else ""
    if amount < 0 or decimals.size > 2 { none } else { Minimum { amount } }
  }
}

// Wherever a question is sent from, it was counted against the user's own limit.
claim before Carrier.quote(_, _) {
  any cli.read<Options>(_, _, _, _, _) returned options {
    last Journal.reserve_question(_, _, limit) returned true and limit == options.daily_limit
  }
}

claim never uses Carrier.quote except [survey.ask]

// Nothing is changed on the pledge server without --collect, or before the report.
claim before PledgeServer.post(_, _, _, _) {
  (any cli.read<Options>(_, _, _, _, _) returned options { options.collect })
    and summary.text returned _
}

// Nor is it before the user's --filler, or the lack of one, has been set against the
// last --collect.
claim before PledgeServer.post(_, _, _, _) {
  any cli.read<Options>(_, _, _, _, _) returned options {
    any last_collect.begin(_, given) returned _ { given == options.filler }
  }
}

// There's no other way to a summary, or to the collecting, than those that the claims below cover.
claim never uses summary.text except [Report.publish]
claim never uses collecting.run except [collect]

// The ways that a run can fail. Each one holds the message for the user.
type Failure = bad_setting(LogLine) | server(LogLine) | files(LogLine)

// How many times one run follows the carrier to a new edition.
const max_edition_changes = 2

fn configured_servers() -> (PledgeServer, Carrier) {
  (pledge_server.configured(), carrier.configured()) catch e { fail Failure.bad_setting("{e}") }
}

// Makes the folder if it's new, and keeps other runs out of it until the result is dropped.
fn lock_folder(dir: Path) -> io.Lock {
  io.make_folders(dir)
  io.lock("{dir}/", wait: 0s) catch io.Error { reason: :busy, .. } {
    fail Failure.files("another run is using {dir}")
  }
}

fn fetch_roster(server: PledgeServer) -> Roster {
  campaign = server.campaign() catch e { fail Failure.server("can't get the pledges: {e}") }
  Roster(campaign) catch e {
    fail Failure.server("the pledge server lists the {e.kind} {e.id} twice")
  }
}

fn current_terms(server: Carrier, currency: Name) -> Terms {
  terms = server.terms() catch e { fail Failure.server("can't get the carrier's rates: {e}") }
  if terms.currency != currency {
    fail Failure.bad_setting(
      "the carrier quotes in {terms.currency}, but shipping was collected in {currency}"
    )
  }

  terms
}

fn open_journal(file: Path, terms: Terms) -> Journal {
  journal.open(file, terms) catch journal.Unusable(why) {
    match why {
      :damaged(e) => fail Failure.files("{file} is damaged: {e}")
      :other_carrier(name, currency) => fail Failure.bad_setting(
        "{file} has quotes from {name} in {currency}, so choose another --dir"
      )
    }
  }
}

fn begin_collect(file: Path, filler: Filler?) {
  last_collect.begin(file, filler) catch last_collect.Refusal(why) {
    match why {
      :damaged(e) => fail Failure.files("{file} is damaged: {e}")
      :needs_filler(grams) => fail Failure.bad_setting(
        "the last --collect in this folder had --filler {grams}, so give --filler again, even if it's now 0"
      )
    }
  }
}

// A new edition may have new terms, so the orders are packed for each.
fn survey_current_edition(
  server: Carrier,
  file: Path,
  roster: Roster,
  options: Options,
) -> (Orders, Survey) {
  // The prices are from the edition that the carrier announced last, in the campaign's currency.
  claim if succeeds and result is (_, found) {
    found.known.edition == found.terms.edition
      and found.terms.currency == roster.campaign.catalog.currency
      and found.ending is not :new_edition
      and last Carrier.terms(_) returned announced
      and announced == found.terms
  }

  // The orders were packed for that edition, and the prices are just what their survey found.
  claim if succeeds and result is (gathered, found) {
    gathered == orders.gather(roster, found.terms, options.filler_grams())
      and last survey.run(_, _, _, surveyed, _, _) returned latest
      and surveyed == gathered.all
      and identical(latest, found)
  }

  // Their parcels have the user's filler, and are within the boxes' limits and that edition's.
  claim if succeeds and result is (gathered, found) {
    every order in gathered.all {
      order.contents.is_in_boxes_of(roster.campaign.catalog, options.filler_grams())
        and order.contents.is_within(found.terms)
    }
  }

  // Saved quotes are only forgotten at the user's word.
  claim if not options.start_over { Journal.forget_quotes never called }

  goal = survey.Goal { daily_limit: options.daily_limit, finds_edges: options.find_edges }
  var tried = Attempts()
  for editions_passed in 0..=max_edition_changes {
    terms = current_terms(server, roster.campaign.catalog.currency)
    var log = open_journal(file, terms)
    if options.start_over and editions_passed == 0 { log.forget_quotes() }
    gathered = orders.gather(roster, terms, options.filler_grams())
    found = survey.run(server, edit log, terms, gathered.all, goal, edit tried)
    if found.ending is not :new_edition { return (gathered, found) }
  }

  fail Failure.server("the carrier's quotes keep coming from another edition than it announces")
}

// Prints what it did, and returns what went wrong, if anything did.
fn collect(server: PledgeServer, report: Report) -> LogLine? {
  // The changes that it carries out are planned from the reported bills, the top-ups that were read
  // with them and the report's minimum.
  claim before collecting.run(_, planned) {
    report.campaign.offers_top_ups
      and planned == changes.plan(report.campaign, report.bills, report.minimum)
  }

  claim collecting.run.calls.size <= 1

  outcome = if report.campaign.offers_top_ups {
    collecting.run(server, changes.plan(report.campaign, report.bills, report.minimum))
  } else {
    Outcome { trouble: "the pledge server offers no top-ups" }
  }

  io.write_stdout(summary.receipt(outcome.done))
  outcome.trouble
}

// Prints what --collect would do.
fn forecast(report: Report) {
  planned = changes.plan(report.campaign, report.bills, report.minimum)
  io.write_stdout(summary.forecast(changes.totals(planned), report.campaign.offers_top_ups))
}

// Returns 1 if anything had to be left out of the report. A server's failure comes first.
fn exit_code(report: Report, collecting_trouble: LogLine?) -> u8 {
  claim if succeeds {
    result == if report.omissions.is_empty() { 0 } else { 1 }
  }

  if report.found.ending is :carrier_failed(reason) {
    also: LogLine = if collecting_trouble is some(message) { "; {message}" } else { "" }
    fail Failure.server("the carrier failed: {reason}{also}")
  }

  if collecting_trouble is some(message) { fail Failure.server(message) }
  if report.omissions.is_empty() { 0 } else { 1 }
}

// Whether that's all that it has printed.
spec fn has_printed_summary_and_last_line() -> Bool {
  any summary.text(_, _, _, _, _) returned text {
    (any summary.forecast(_, _) returned line { io.printed() == text.bytes + line.bytes })
      or (any summary.receipt(_) returned line { io.printed() == text.bytes + line.bytes })
  }
}

// Whether it's the report on the campaign that was fetched, at the prices that its survey found.
spec fn is_from_the_servers(report: Report) -> Bool {
  (any PledgeServer.campaign(_) returned fetched { fetched == report.campaign })
    and (any survey_current_edition(_, _, roster, _) returned (_, found) {
      roster.campaign == report.campaign and identical(found, report.found)
    })
    and any Report.new(_, _, _, _, _) returned made { identical(made, report) }
}

fn run(options: Options) -> u8 {
  claim before Report.publish(report, _) {
    is_from_the_servers(report)
      and report.minimum == options.minimum.amount
      and report.filler == options.filler_grams()
  }

  // It collects once at most, and by the report that it published.
  claim before collect(_, report) {
    any Report.publish(published, _) returned _ { identical(published, report) }
  }

  claim collect.calls.size <= 1

  // It only exits with 0 or 1 after a report, and with 0 just when that leaves nothing out.
  claim if succeeds {
    any Report.publish(report, _) returned _ {
      result == if report.omissions.is_empty() { 0 } else { 1 }
    }
  }

  claim if succeeds { has_printed_summary_and_last_line() }

  (pledges, server) = configured_servers()
  dir: Path = options.dir?.path() else "shipping"
  _lock = lock_folder(dir)
  if options.collect { begin_collect("{dir}/last-collect.json", options.filler) }

  roster = fetch_roster(pledges)
  (gathered, found) = survey_current_edition(server, "{dir}/quotes.json", roster, options)
  report = Report(roster, gathered, found, options.minimum.amount, options.filler_grams())
  report.publish(dir)

  if options.collect { return exit_code(report, collect(pledges, report)) }
  forecast(report)
  exit_code(report, none)
}

fn main() -> u8 {
  options = cli.read<Options>("shiptable") catch e { return cli.report(e) }
  run(options) catch failure {
    match failure {
      Failure(:bad_setting(message)) => io.report(2, "shiptable: {message}")
      Failure(:server(message)) => io.report(3, "shiptable: {message}")
      Failure(:files(message)) => io.report(4, "shiptable: {message}")
      io.Error(e) => io.report(4, "shiptable: {e}")
    }
  }
}
