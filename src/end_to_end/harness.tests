// What the tests in this folder share. They run the real main against fake servers, on a simulated
// network, disk and clock.
import csv
import server/scenarios {
  Behavior, CommandResult, Peers, peer_address, read_file, run_command, set_peer_behavior,
}
import /src/demo
import /src/fake_servers { Servers }
import /src/main { with_settings }
import /src/orders { Extra, Pledge }
import /src/packing { Quantity }
import /src/top_ups { State, TopUp }
import /src/units { Amount, Name }

with scenarios
with Peers = Servers {}

// ## Starting a test

// The campaign is the five backers that `Servers` begins with.
pub fn with_servers(story: fn()) {
  variables: [Str] = [
    "PLEDGES_URL={peer_address("pledges")}",
    "PLEDGES_TOKEN=pledges-token",
    "CARRIER_URL={peer_address("carrier")}",
    "CARRIER_TOKEN=carrier-token",
  ]
  with_settings(variables, story)
}

// The catalog and the prices are the demo's, and there are no backers yet.
pub fn with_demo(story: fn()) {
  with_servers(() => {
    Peers.catalog = demo.catalog()
    Peers.has_demo_prices = true
    Peers.pledges.clear()
    Peers.extras.clear()
    story()
  })
}

// With the demo's prices, a Base game costs 11.50 to send, and a Retailer 31.10.
pub fn with_six_backers(story: fn()) {
  with_demo(() => {
    paid: [(Name, Amount)] = [("A", 8.00), ("B", 10.50), ("C", 10.51), ("D", 11.50), ("E", 12.00)]
    for (id, amount) in paid { add_backer(id, "Base game", paid: amount) }
    add_backer("F", "Retailer", paid: 20.00)
    for pledge in copy Peers.pledges {
      Peers.costs[pledge.id] = if pledge.id == "F" { 31.10 } else { 11.50 }
    }

    story()
  })
}

// ## Setting up the servers

// Each of these extras pays 0.50.
pub fn add_backer(
  id: Name,
  reward: Name,
  country: Text? = "US",
  paid: Amount = 10.00,
  extras: [(Name, Quantity)] = [],
) {
  Peers.pledges.push(Pledge { id, reward, country, shipping_paid: paid })
  for (sku, quantity) in extras { add_extra(id, sku, quantity, paid: 0.50) }
}

// Its id is "1" if it's the first, and so on.
pub fn add_extra(pledge: Name, sku: Name, quantity: Quantity = 1, paid: Amount = 0) {
  id: Name = "{Peers.extras.size + 1}"
  Peers.extras.push(Extra { id, pledge, sku, quantity, shipping_paid: paid })
}

// Unless it's given an id, that's "t1" if it's the first, and so on.
pub fn add_top_up(pledge: Name, amount: Amount, status: State, id: Name? = none) {
  Peers.top_ups.push(TopUp { id: id else "t{Peers.top_ups.size + 1}", pledge, amount, status })
}

pub fn add_three_backers(country: Str) {
  for reward in ["Base game", "All in", "Retailer"] {
    add_backer("{country} {reward}", reward, country)
  }
}

pub fn answer_top_ups_with(status: Int) {
  set_peer_behavior("pledges", Behavior { path: "/top-ups", response: :status(status) })
}

pub const twelve_countries = "XA XB XC XD XE XF XG XH XI XJ XK XL"

pub type FewQuestions = Int where 0 <= it <= 12

// ## What the carrier was asked, and would say

pub fn asked() -> List<Text> { Peers.questions.map(each => "{each.country} {each.grams}") }

// What it takes to price the backers of `with_servers`.
pub const every_question: List<Text> = ["DE 4400", "FR 4400", "US 4301", "DE 350", "FR 4301"]

pub fn is_failing(country: Str, grams: Int) -> Bool {
  Peers.failure_for(country, grams) is not none
}

// Whether this weight is within the country's own limit.
pub fn takes(country: Str, grams: Int) -> Bool {
  if Peers.heaviest_taken.get(country) is some(most) { grams <= most } else { true }
}

// ## What a run printed and saved

pub fn expect_failure(run: CommandResult, exit_code: Int, message: Str) {
  expect run.exit_code == exit_code and run.stdout == "" and run.stderr.contains(message)
}

// Returns the words of the summary's row that begins with this label.
pub fn row(run: CommandResult, label: Str) -> Text {
  line = run.stdout.lines().first_where(line => line.starts_with("{label} ")) else return ""
  line.words().list().join(" ")
}

pub fn last_line(run: CommandResult) -> Text { run.stdout.lines().last() else "" }

pub fn would(opened: Str, cancelled: Int) -> Text {
  "With --collect, it would open {opened}, and cancel {cancelled}."
}

pub fn refusal(grams: Int) -> Text {
  "the carrier refuses parcels of {grams} g or more to its country"
}

pub fn sheet(name: Str) -> List<Text> {
  text = read_file("shipping/{name}") else panic("the run should have saved it")
  csv.rows(text, ',').map(cells => cells.join(","))
}

pub fn reports() -> List<List<Text>> {
  ["parcels.csv", "shortfall.csv", "balances.csv", "bands.csv", "left-out.csv"].map(
    name => sheet(name)
  )
}

// Returns each of the pledge's parcels as its box, real weight, billable weight and cost.
pub fn parcels_of(pledge: Str) -> List<Text> {
  sheet("parcels.csv").filter_map(line => {
    [id, _, _, _, box, _, grams, billable, _, low, high, _] = line.split(',').list() else {
      panic("a parcel has twelve cells")
    }

    if id != pledge { return none }
    cost = if high == low {
      "{low}"
    } else if high == "" {
      "{low} or more"
    } else {
      "{low} to {high}"
    }

    "{box} {grams} {billable} {cost}"
  })
}

pub fn billable_grams(parcel: Str) -> Int {
  parcel.words().get(2)?.to_int() else panic("that's not from parcels_of")
}

// ## What a run changed on the pledge server

pub fn top_ups_of(pledge: Str) -> List<Text> {
  Peers.top_ups.filter(each => each.pledge == pledge).map(each => "{each.amount} {each.status}")
}

// Returns the requests that this run sent to change something.
pub fn writes_of(command: Str, exit_code: Int, line: Str) -> List<Text> {
  Peers.writes.clear()
  run = run_command(command)
  expect run.exit_code == exit_code and last_line(run) == line
  Peers.writes
}

pub const nothing_done = "Opened 0 top-ups for 0.00, and cancelled 0."

// For `with_six_backers`. After a first --collect, A pays, and both A and B add an expansion, so
// that each costs 16.00.
pub fn collect_and_add_expansions() {
  expect run_command("--collect").exit_code == 0
  Peers.pay("A")
  for pledge in ["A", "B"] { Peers.costs[pledge] = 16.00 }
  add_extra("A", "expansion")
  add_extra("B", "expansion", paid: 0.50)
}
