// The report that a run prints.
import unicode
import ./billing { Bill }
import ./changes { Totals }
import ./rates { RateTable }
import ./shortfall { Grouping, Span, Tally }
import ./survey { Ending, Survey }
import ./units { Filler, Money }
import ./wording { Omission }

const max_omissions_shown = 10

pub fn text(
  found: Survey,
  bills: [Bill],
  omissions: [Omission],
  minimum: Money,
  filler: Filler,
) -> Text {
  sections = [
    heading(found, bills, filler),
    zone_table(found.known),
    shortfall_table("Reward", :reward, bills),
    shortfall_table("Country", :country, bills),
    shortfall_table("Status", :status(minimum), bills),
    omission_table(omissions),
  ]
  sections.filter(section => not section.is_empty()).join("\n")
}

fn heading(found: Survey, bills: [Bill], filler: Filler) -> Text {
  terms = found.terms
  quotes = found.known.quotes.size.with_noun("quote", "quotes")
  parcels = bills.sum(bill => bill.charges.size)
  exact = bills.sum(bill => bill.charges.count(charge => charge.cost is :exact(_)))
  var lines: List<Text> = [
    "{terms.carrier}, edition {terms.edition}: {quotes}. Amounts are in {terms.currency}.",
    "Parcels with an exact price: {exact.with_commas()} of {parcels.with_commas()}.",
  ]
  if filler > 0 { lines.push("Each parcel includes {filler} g of filler.") }
  if advice(found.ending) is some(line) { lines.push(line) }

  // As a table, so that a server's words can't send control characters to the terminal.
  unicode.format_table(lines.map(line => [line]), [])
}

table advice(ending: Ending) -> Str? {
  :settled                           => none
  :reached_daily_limit               => "Today's questions are used up. Run again tomorrow to go on."
  :over_quota                        => "The carrier won't answer any more for now. Run again later."
  :carrier_failed(_) or :new_edition => "Some questions went unanswered. Run again to go on."
}

fn zone_table(known: RateTable) -> Text {
  if known.ladders.is_empty() { return "" }
  var rows: List<List<Text>> = [["Zone", "Bands", "Countries"]]
  for zone, steps in wording.ladders_by_name(known) {
    countries = wording.countries_in(known, zone)
    rows.push(match known.disputes.get(zone) {
      some(why) => [wording.zone_name(zone), "?", "{countries} ({wording.dispute(why)})"]
      none => [wording.zone_name(zone), "{steps.bands().size}", countries]
    })
  }

  unicode.format_table(rows, [:left, :right, :left])
}

fn shortfall_table(title: Str, grouping: Grouping, bills: [Bill]) -> Text {
  var rows: List<List<Text>> = [[title, "Pledges", "Parcels", "Collected", "Cost", "Shortfall"]]
  for group in shortfall.groups(bills, grouping) {
    rows.push(tally_row(group.labels.join(" "), group.tally))
  }

  rows.push(tally_row("Total", shortfall.tally(bills)))
  unicode.format_table(rows, [:left, :right, :right, :right, :right, :right])
}

fn tally_row(label: Str, tally: Tally) -> List<Text> {
  [
    label,
    tally.pledges.with_commas(),
    tally.parcels.with_commas(),
    money(tally.collected),
    span(tally.cost),
    span(tally.shortfall()),
  ]
}

fn money(amount: Money) -> Text { amount.text().with_commas() }

fn span(amounts: Span) -> Text {
  high = amounts.high else return "at least {money(amounts.low)}"
  if high == amounts.low { money(high) } else { "{money(amounts.low)} to {money(high)}" }
}

fn omission_table(omissions: [Omission]) -> Text {
  if omissions.is_empty() { return "" }
  var rows: List<List<Text>> = [["Left out", "Collected", "Because"]]
  for each in omissions.first_items(max_omissions_shown) {
    rows.push([each.pledge, money(each.collected), each.reason])
  }

  more = omissions.size - max_omissions_shown
  unicode.format_table(rows, [:left, :right, :left])
    + if more > 0 { "and {more} more in left-out.csv\n" } else { "" }
}

// The last line of a run without --collect.
pub fn forecast(planned: Totals, offers_top_ups: Bool) -> Text {
  if not offers_top_ups {
    return "\nThe pledge server offers no top-ups, so --collect would send nothing.\n"
  }

  "\nWith --collect, it would open {openings(planned)}, and cancel {planned.cancelled.with_commas()}.\n"
}

// The last line of a run with --collect.
pub fn receipt(done: Totals) -> Text {
  "\nOpened {openings(done)}, and cancelled {done.cancelled.with_commas()}.\n"
}

fn openings(totals: Totals) -> Text {
  noun = if totals.opened == 1 { "top-up" } else { "top-ups" }
  "{totals.opened.with_commas()} {noun} for {money(totals.amount)}"
}
