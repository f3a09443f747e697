// The spreadsheets that a run saves. They're saved one at a time, so each row that has a price
// names its edition. Each has a header, and then a row for each thing that it lists.
import csv
import ./balances
import ./billing { Bill }
import ./packing { Parcel }
import ./rates { RateTable }
import ./shortfall
import ./top_ups { TopUp }
import ./units { Money }
import ./wording { Omission }

fn sheet(header: [Text]) -> csv.Writer {
  var writer = csv.Writer.for_people(',')
  writer.write_row(header)
  writer
}

fn blank_if_none(amount: Money?) -> Text { amount.map(known => known.text()) else "" }

fn contents(parcel: Parcel) -> Text {
  parcel.items.group_by(item => item.sku).map((sku, items) => "{items.size} x {sku}").join("; ")
}

pub fn parcels_csv(bills: [Bill], known: RateTable) -> Text {
  claim if succeeds {
    csv.Writer.write_row.calls.size == 1 + bills.sum(bill => bill.charges.size)
  }

  var writer = sheet([
    "pledge", "reward", "country", "zone", "box", "contents", "grams", "billable_grams", "price",
    "cost_low", "cost_high", "edition",
  ])
  for done, bill in bills {
    invariant csv.Writer.write_row.calls.size == 1 + bills[..done].sum(each => each.charges.size)

    for charge in bill.charges {
      writer.write_row([
        bill.order.pledge.id,
        bill.order.pledge.reward,
        charge.question.country,
        known.zones.get(charge.question.country).map(zone => wording.zone_name(zone)) else "",
        charge.parcel.carton.name,
        contents(charge.parcel),
        "{charge.parcel.grams()}",
        "{charge.question.grams}",
        if charge.cost is :exact(_) { "exact" } else { "range" },
        charge.cost.low().text(),
        blank_if_none(charge.cost.high()),
        known.edition,
      ])
    }
  }

  writer.take_text()
}

pub fn shortfall_csv(bills: [Bill], edition: Str) -> Text {
  claim csv.Writer.write_row.calls.size == 1 + shortfall.groups(bills, :reward_and_country).size

  var writer = sheet([
    "reward", "country", "pledges", "parcels", "collected", "cost_low", "cost_high",
    "shortfall_low", "shortfall_high", "edition",
  ])
  for group in shortfall.groups(bills, :reward_and_country) {
    tally = group.tally
    writer.write_row(
      group.labels + [
        "{tally.pledges}",
        "{tally.parcels}",
        tally.collected.text(),
        tally.cost.low.text(),
        blank_if_none(tally.cost.high),
        tally.shortfall().low.text(),
        blank_if_none(tally.shortfall().high),
        edition,
      ]
    )
  }

  writer.take_text()
}

pub fn balances_csv(bills: [Bill], all_top_ups: [TopUp], minimum: Money, edition: Str) -> Text {
  claim csv.Writer.write_row.calls.size == 1 + bills.size

  var writer = sheet([
    "pledge", "reward", "country", "collected", "cost_low", "cost_high", "status", "due", "open",
    "edition",
  ])
  open = top_ups.open_by_pledge(all_top_ups)
  for bill in bills {
    order = bill.order
    cost = shortfall.total(bill.charges.map(charge => charge.cost))
    writer.write_row([
      order.pledge.id,
      order.pledge.reward,
      order.country else shortfall.no_country,
      order.collected.text(),
      cost.low.text(),
      blank_if_none(cost.high),
      balances.status(bill, minimum).name,
      balances.due(bill, minimum).text(),
      (open.get(order.pledge.id) else []).sum(top_up => top_up.amount).text(),
      edition,
    ])
  }

  writer.take_text()
}

pub fn bands_csv(known: RateTable) -> Text {
  var writer = sheet(["zone", "countries", "from_grams", "to_grams", "price", "edition"])
  for zone, steps in wording.ladders_by_name(known) {
    if known.disputes.has(zone) { continue }
    countries = wording.countries_in(known, zone)
    for band in steps.bands() {
      writer.write_row([
        wording.zone_name(zone),
        countries,
        "{band.from}",
        "{band.to}",
        band.price.text(),
        known.edition,
      ])
    }
  }

  writer.take_text()
}

pub fn left_out_csv(omissions: [Omission]) -> Text {
  claim csv.Writer.write_row.calls.size == 1 + omissions.size

  var writer = sheet(["pledge", "collected", "reason"])
  for each in omissions {
    writer.write_row([each.pledge, each.collected.text(), each.reason])
  }

  writer.take_text()
}
