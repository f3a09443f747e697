// Carries out the planned changes on the pledge server, a pledge at a time.
import ./changes { Change, Opening, Totals }
import ./pledge_server { NotDone, PledgeServer }
import ./top_ups { NewTopUp, TopUp }
import ./units { Amount }

// Only a server that's unavailable ends the collecting this way. Pledges that it rejects come up
// again in every run, so they would hold up the rest for good.
const max_unavailable_in_a_row = 10

// `done` counts what the server confirmed, and `trouble` names the first pledge that failed.
pub data Outcome { done: Totals = Totals {}, trouble: LogLine? = none }

spec fn is_cancelled(top_up: TopUp) -> Bool {
  any PledgeServer.cancel(_, id) returned answer { id == top_up.id and answer is :done }
}

// A conflict means that the list is out of date, so the rest has to wait for the next run's.
fn carry_out(server: PledgeServer, change: Change, edit done: Totals) fails NotDone {
  claim PledgeServer.open.calls.size <= 1

  for at, top_up in change.cancels {
    invariant every earlier in change.cancels[..at] { is_cancelled(earlier) }

    if server.cancel(top_up.id) is :conflict { return }
    done.cancelled += 1
  }

  opening = change.opens else return

  // It would stay in the list for ever, and no later run could read that.
  amount = Amount.of(opening.amount) else fail NotDone.failed("it owes over a billion")
  if server.open(NewTopUp { id: opening.id, pledge: change.pledge, amount }) is :conflict { return }
  done.opened += 1
  done.amount += amount
}

pub fn run(server: PledgeServer, planned: [Change]) -> Outcome {
  // It only sends what was planned.
  claim before PledgeServer.cancel(_, id) {
    any change in planned {
      any top_up in change.cancels { top_up.id == id }
    }
  }

  // A top-up is only opened once the server has said that each one that it replaces is cancelled.
  claim before PledgeServer.open(_, sent) {
    any change in planned {
      change.pledge == sent.pledge
        and change.opens == Opening { id: sent.id, amount: sent.amount }
        and every top_up in change.cancels { is_cancelled(top_up) }
    }
  }

  // No failure goes unreported.
  claim if result.trouble is none {
    PledgeServer.open never failed and PledgeServer.cancel never failed
  }

  var done = Totals {}, trouble: LogLine? = none, unavailable_in_a_row = 0
  for change in planned {
    carry_out(server, change, edit done) catch failure {
      reason: LogLine = match failure {
        :denied => "the server refused PLEDGES_TOKEN"
        :unavailable(why) | :failed(why) => why
      }

      first: LogLine = trouble else "can't collect from the pledge {change.pledge}: {reason}"
      unavailable_in_a_row = if failure is :unavailable(_) { unavailable_in_a_row + 1 } else { 0 }
      if failure is :denied or unavailable_in_a_row == max_unavailable_in_a_row {
        return Outcome { done, trouble: "{first}; {why_it_ended(failure)}" }
      }

      trouble = first
      continue
    }

    unavailable_in_a_row = 0
  }

  Outcome { done, trouble }
}

table why_it_ended(last: NotDone) -> LogLine {
  :denied => "the refused token ended the collecting"
  else    => "ten failures in a row ended the collecting"
}
