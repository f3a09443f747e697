// shiptable [--dir DIR] [--daily-limit N] [--find-edges] [--start-over] [--minimum AMOUNT]
// [--filler GRAMS] [--collect]
//
// Fetches a campaign's pledges, packs them, asks the carrier about their prices and reports the
// shortfall. With --collect, it then asks each backer for what they still owe. PLEDGES_URL and
// CARRIER_URL say where the two servers are, and PLEDGES_TOKEN and CARRIER_TOKEN are their tokens.
import cli
import io
import ./attempts { Attempts }
import ./billing
import ./carrier { Carrier }
import ./changes { Change }
import ./collecting { Outcome }
import ./journal { Journal }
import ./last_collect
import ./orders { Orders, Roster }
import ./pledge_server { PledgeServer }
import ./rates { Terms }
import ./sheets
import ./summary
import ./survey { Survey }
import ./units { Filler, Money, Name }
import ./wording

// Prices every backer's parcels against the shipping that was collected.
data Options {
  dir: cli.File?,  // keep the quotes and reports here (default: shipping)
  daily_limit: Size = 300,  // ask the carrier at most N questions a day
  find_edges: Bool,  // once every parcel is priced, find where each band ends
  start_over: Bool,  // forget the saved quotes
  minimum: Minimum = Minimum { amount: 1.00 },  // forgive a shortfall that's under this
  filler: Filler?,  // add this much to each parcel's weight (default: 0)
  collect: Bool,  // ask each backer for what's due, by a top-up
}

Options is cli.Cli {
  dir as "--dir DIR", minimum as "--minimum AMOUNT", filler as "--filler GRAMS"
}

fn Options.filler_grams(self) -> Filler { @filler else 0 }

// Money by itself would read 1.000, which to many people is a thousand, as 1.00.
data Minimum { amount: Money }

Minimum is Shown {
  fn text(self) -> Text { @amount.text() }
}

Minimum is FromText {
  misfit = "must be zero or more, with at most two decimals"

  fn read(text: Str) -> Minimum? {
    amount = try Money.read(text)
    decimals = text.cut('.').1 else ""
    if amount < 0 or decimals.size > 2 { none } else { Minimum { amount } }
  }
}

// Wherever a question is sent from, it was counted against the user's own limit.
claim before Carrier.quote(_, _) {
  any cli.read<Options>(_, _, _, _, _) returned options {
    last Journal.reserve_question(_, _, limit) returned true and limit == options.daily_limit
  }
}

claim never uses Carrier.quote except [survey.ask]

// Nothing is changed on the pledge server without --collect, or before the report.
claim before PledgeServer.post(_, _, _, _) {
  (any cli.read<Options>(_, _, _, _, _) returned options { options.collect })
    and summary.text returned _
}

// Nor is it before the user's --filler, or the lack of one, has been set against the
// last --collect.
claim before PledgeServer.post(_, _, _, _) {
  any cli.read<Options>(_, _, _, _, _) returned options {
    any last_collect.begin(_, given) returned _ { given == options.filler }
  }
}

// The ways that a run can fail. Each one holds the message for the user.
type Failure = bad_setting(LogLine) | server(LogLine) | files(LogLine)

// How many times one run follows the carrier to a new edition.
const max_edition_changes = 2

fn current_terms(server: Carrier, currency: Name) -> Terms {
  terms = server.terms() catch e { fail Failure.server("can't get the carrier's rates: {e}") }
  if terms.currency != currency {
    fail Failure.bad_setting(
      "the carrier quotes in {terms.currency}, but shipping was collected in {currency}"
    )
  }

  terms
}

fn open_journal(file: Path, terms: Terms) -> Journal {
  journal.open(file, terms) catch journal.Unusable(why) {
    match why {
      :damaged(e) => fail Failure.files("{file} is damaged: {e}")
      :other_carrier(name, currency) => fail Failure.bad_setting(
        "{file} has quotes from {name} in {currency}, so choose another --dir"
      )
    }
  }
}

fn begin_collect(file: Path, filler: Filler?) {
  last_collect.begin(file, filler) catch last_collect.Refusal(why) {
    match why {
      :damaged(e) => fail Failure.files("{file} is damaged: {e}")
      :needs_filler(grams) => fail Failure.bad_setting(
        "the last --collect in this folder had --filler {grams}, so give --filler again, even if it's now 0"
      )
    }
  }
}

// A new edition may have new terms, so the orders are packed for each.
fn survey_current_edition(
  server: Carrier,
  file: Path,
  roster: Roster,
  options: Options,
) -> (Orders, Survey) {
  // The prices are from the edition that the carrier announced last, in the campaign's currency.
  claim if succeeds and result is (_, found) {
    found.known.edition == found.terms.edition
      and found.terms.currency == roster.campaign.catalog.currency
      and found.ending is not :new_edition
      and last Carrier.terms(_) returned announced
      and announced == found.terms
  }

  // The orders were packed for that edition, and the prices are just what their survey found.
  claim if succeeds and result is (gathered, found) {
    gathered == orders.gather(roster, found.terms, options.filler_grams())
      and last survey.run(_, _, _, surveyed, _, _) returned latest
      and surveyed == gathered.all
      and identical(latest, found)
  }

  // Their parcels have the user's filler, and are within the boxes' limits and that edition's.
  claim if succeeds and result is (gathered, found) {
    every order in gathered.all {
      order.contents.is_in_boxes_of(roster.campaign.catalog, options.filler_grams())
        and order.contents.is_within(found.terms)
    }
  }

  // Saved quotes are only forgotten at the user's word.
  claim if not options.start_over { Journal.forget_quotes never called }

  goal = survey.Goal { daily_limit: options.daily_limit, finds_edges: options.find_edges }
  var tried = Attempts()
  for editions_passed in 0..=max_edition_changes {
    terms = current_terms(server, roster.campaign.catalog.currency)
    var log = open_journal(file, terms)
    if options.start_over and editions_passed == 0 { log.forget_quotes() }
    gathered = orders.gather(roster, terms, options.filler_grams())
    found = survey.run(server, edit log, terms, gathered.all, goal, edit tried)
    if found.ending is not :new_edition { return (gathered, found) }
  }

  fail Failure.server("the carrier's quotes keep coming from another edition than it announces")
}

fn collect(server: PledgeServer, planned: [Change], is_offered: Bool) -> Outcome {
  if not is_offered {
    return Outcome { trouble: "the pledge server offers no top-ups" }
  }

  collecting.run(server, planned)
}

spec fn is_saved(text: Str) -> Bool {
  any io.save(_, contents, _) returned _ { contents == text.bytes }
}

// Returns 1 if anything had to be left out of the report.
fn run(options: Options) -> u8 {
  // The report and the list of what's left out together hold every payment once.
  claim before summary.text(_, bills, omissions, _, _) {
    any PledgeServer.campaign(_) returned campaign {
      bills.sum(bill => bill.order.collected) + omissions.sum(each => each.collected)
        == campaign.paid()
    }
  }

  // They're the bills for all of the campaign's orders, at the prices that the survey found.
  claim before summary.text(found, bills, omissions, _, _) {
    any survey_current_edition(_, _, roster, _) returned (gathered, surveyed) {
      any billing.bill(all, terms, known) returned billed {
        (any PledgeServer.campaign(_) returned fetched { fetched == roster.campaign })
          and gathered == orders.gather(roster, found.terms, options.filler_grams())
          and identical(surveyed, found)
          and all == gathered.all
          and terms == found.terms
          and identical(known, found.known)
          and bills == billed.bills
          and omissions == wording.omissions(billed.unpriced, gathered.strays)
      }
    }
  }

  // No parcel that's reported is over the carrier's limit.
  claim before summary.text(found, bills, _, _, _) {
    every bill in bills {
      every charge in bill.charges { charge.question.grams <= found.terms.max_billable_grams }
    }
  }

  // Each weighs its box, its items and one lot of the user's filler, which is the one that's
  // printed.
  claim before summary.text(_, bills, _, _, filler) {
    filler == options.filler_grams()
      and any PledgeServer.campaign(_) returned campaign {
        every bill in bills {
          every charge in bill.charges {
            charge.parcel.is_in_one_of(campaign.catalog.boxes, filler)
          }
        }
      }
  }

  // The spreadsheets were made from the same bills and the same list, and saved.
  claim before summary.text(_, bills, omissions, _, _) {
    (any sheets.parcels_csv(listed, _) returned text { listed == bills and is_saved(text) })
      and (any sheets.shortfall_csv(listed, _) returned text { listed == bills and is_saved(text) })
      and (any sheets.balances_csv(listed, _, _, _) returned text {
        listed == bills and is_saved(text)
      })
      and (any sheets.left_out_csv(listed) returned text { listed == omissions and is_saved(text) })
  }

  // The changes that it carries out are planned from the reported bills, the top-ups that were read
  // with them and the user's minimum.
  claim before collecting.run(_, planned) {
    any summary.text(_, bills, _, minimum, _) returned _ {
      minimum == options.minimum.amount
        and any PledgeServer.campaign(_) returned campaign {
          campaign.offers_top_ups and planned == changes.plan(campaign, bills, minimum)
        }
    }
  }

  claim collecting.run.calls.size <= 1

  // It only exits with 0 or 1 after a report, and with 0 just when that leaves nothing out.
  claim if succeeds {
    any summary.text(_, _, omissions, _, _) returned text {
      ((any summary.forecast(_, _) returned line { io.printed() == text.bytes + line.bytes })
          or (any summary.receipt(_) returned line { io.printed() == text.bytes + line.bytes }))
        and result == if omissions.is_empty() { 0 } else { 1 }
    }
  }

  (pledges, server) = (pledge_server.configured(), carrier.configured()) catch e {
    fail Failure.bad_setting("{e}")
  }

  dir: Path = options.dir?.path() else "shipping"
  io.make_folders(dir)
  _lock = io.lock("{dir}/", wait: 0s) catch io.Error { reason: :busy, .. } {
    fail Failure.files("another run is using {dir}")
  }

  if options.collect { begin_collect("{dir}/last-collect.json", options.filler) }
  campaign = pledges.campaign() catch e { fail Failure.server("can't get the pledges: {e}") }
  roster = Roster(campaign) catch e {
    fail Failure.server("the pledge server lists the {e.kind} {e.id} twice")
  }

  (gathered, found) = survey_current_edition(server, "{dir}/quotes.json", roster, options)
  billed = billing.bill(gathered.all, found.terms, found.known)
  omissions = wording.omissions(billed.unpriced, gathered.strays)
  minimum = options.minimum.amount
  io.save("{dir}/parcels.csv", sheets.parcels_csv(billed.bills, found.known))
  io.save("{dir}/shortfall.csv", sheets.shortfall_csv(billed.bills, found.known.edition))
  io.save(
    "{dir}/balances.csv",
    sheets.balances_csv(billed.bills, roster.campaign.top_ups, minimum, found.known.edition),
  )
  io.save("{dir}/bands.csv", sheets.bands_csv(found.known))
  io.save("{dir}/left-out.csv", sheets.left_out_csv(omissions))
  io.write_stdout(summary.text(found, billed.bills, omissions, minimum, options.filler_grams()))

  planned = changes.plan(roster.campaign, billed.bills, minimum)
  is_offered = roster.campaign.offers_top_ups
  var trouble: LogLine? = none
  if options.collect {
    outcome = collect(pledges, planned, is_offered)
    io.write_stdout(summary.receipt(outcome.done))
    trouble = outcome.trouble
  } else {
    io.write_stdout(summary.forecast(changes.totals(planned), is_offered))
  }

  if found.ending is :carrier_failed(reason) {
    also: LogLine = if trouble is some(message) { "; {message}" } else { "" }
    fail Failure.server("the carrier failed: {reason}{also}")
  }

  if trouble is some(message) { fail Failure.server(message) }
  if omissions.is_empty() { 0 } else { 1 }
}

fn main() -> u8 {
  options = cli.read<Options>("shiptable") catch e { return cli.report(e) }
  run(options) catch failure {
    match failure {
      Failure(:bad_setting(message)) => io.report(2, "shiptable: {message}")
      Failure(:server(message)) => io.report(3, "shiptable: {message}")
      Failure(:files(message)) => io.report(4, "shiptable: {message}")
      io.Error(e) => io.report(4, "shiptable: {e}")
    }
  }
}
