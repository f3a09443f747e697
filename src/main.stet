// shiptable
//
// Fetches a campaign's pledges and packs them. PLEDGES_URL and PLEDGES_TOKEN say where they are.
import cli
import io
import ./orders
import ./pledge_server

// Prices every backer's parcels against the shipping that was collected.
data Options is cli.Cli {}

// The ways that a run can fail. Each one holds the message for the user.
type Failure = bad_setting(LogLine) | server(LogLine)

fn run() -> u8 {
  pledges = pledge_server.configured() catch e { fail Failure.bad_setting("{e}") }
  campaign = pledges.campaign() catch e { fail Failure.server("can't get the pledges: {e}") }
  gathered = orders.gather(campaign) catch e {
    fail Failure.server("the pledge server lists the {e.kind} {e.id} twice")
  }

  parcels =
    gathered.all.sum(order => if order.contents is :packed(packed) { packed.size } else { 0 })
  Console.print("{gathered.all.size} pledges in {parcels} parcels")
  0
}

fn main() -> u8 {
  _ = cli.read<Options>("shiptable") catch e { return cli.report(e) }
  run() catch failure {
    match failure {
      :bad_setting(message) => io.report(2, "shiptable: {message}")
      :server(message) => io.report(3, "shiptable: {message}")
    }
  }
}
