// What a run has found out. The summary and the spreadsheets are all made from one Report.
import io
import ./billing { Bill }
import ./orders { Campaign, Orders, Roster }
import ./sheets
import ./summary
import ./survey { Survey }
import ./units { Filler, Money }
import ./wording { Omission }

pub type Report {
  pub readonly campaign: read Campaign,
  pub readonly found: Survey,
  pub readonly bills: List<Bill>,
  pub readonly omissions: List<Omission>,
  pub readonly minimum: Money,
  pub readonly filler: Filler,
}
  // The bills and the list of what's left out together hold every payment once.
  claim @bills.sum(bill => bill.order.collected) + @omissions.sum(each => each.collected)
    == @campaign.paid()

  // No parcel is over the carrier's limit.
  claim every bill in @bills {
    every charge in bill.charges { charge.question.grams <= @found.terms.max_billable_grams }
  }

  // Each weighs its box, its items and one lot of the filler that's printed.
  claim every bill in @bills {
    every charge in bill.charges { charge.parcel.is_in_one_of(@campaign.catalog.boxes, @filler) }
  }

pub fn Report.new(
  roster: Roster,
  take gathered: Orders,
  take found: Survey,
  minimum: Money,
  filler: Filler,
) -> Report {
  // The orders are all of the campaign's, packed for the edition that prices them.
  proved require gathered == orders.gather(roster, found.terms, filler)
  proved require found.known.edition == found.terms.edition

  // These follow from `gather`'s claims, but only where it's known to have returned.
  proved require roster.campaign.paid()
    == gathered.all.sum(order => order.collected) + gathered.strays.sum(stray => stray.amount)
  proved require every order in gathered.all {
    order.contents.is_in_boxes_of(roster.campaign.catalog, filler)
      and order.contents.is_within(found.terms)
  }

  claim result.campaign == roster.campaign
    and identical(result.found, old found)
    and result.minimum == minimum
    and result.filler == filler

  // They're billed at the prices that the survey found.
  claim any billing.bill(all, terms, known) returned billed {
    all == gathered.all
      and terms == result.found.terms
      and identical(known, result.found.known)
      and result.bills == billed.bills
      and result.omissions == wording.omissions(billed.unpriced, gathered.strays)
  }

  billed = billing.bill(gathered.all, found.terms, found.known)
  omissions = wording.omissions(billed.unpriced, gathered.strays)
  Report { campaign: roster.campaign, found, bills: take billed.bills, omissions, minimum, filler }
}

spec fn is_saved(text: Str) -> Bool {
  any io.save(_, contents, _) returned _ { contents == text.bytes }
}

// Saves the spreadsheets, and then prints the summary.
pub fn Report.publish(self, dir: Path) {
  claim before summary.text(found, bills, omissions, minimum, filler) {
    identical(found, @found)
      and bills == @bills
      and omissions == @omissions
      and minimum == @minimum
      and filler == @filler
  }

  // The spreadsheets were made from the same bills and the same list, and saved.
  claim before summary.text(_, _, _, _, _) {
    (any sheets.parcels_csv(bills, _) returned text { bills == @bills and is_saved(text) })
      and (any sheets.shortfall_csv(bills, _) returned text { bills == @bills and is_saved(text) })
      and (any sheets.balances_csv(bills, _, _, _) returned text {
        bills == @bills and is_saved(text)
      })
      and (any sheets.left_out_csv(listed) returned text {
        listed == @omissions and is_saved(text)
      })
  }

  claim if succeeds {
    any summary.text(_, _, _, _, _) returned text { io.printed() == text.bytes }
  }

  known = @found.known
  io.save("{dir}/parcels.csv", sheets.parcels_csv(@bills, known))
  io.save("{dir}/shortfall.csv", sheets.shortfall_csv(@bills, known.edition))
  io.save(
    "{dir}/balances.csv",
    sheets.balances_csv(@bills, @campaign.top_ups, @minimum, known.edition),
  )
  io.save("{dir}/bands.csv", sheets.bands_csv(known))
  io.save("{dir}/left-out.csv", sheets.left_out_csv(@omissions))
  io.write_stdout(summary.text(@found, @bills, @omissions, @minimum, @filler))
}
