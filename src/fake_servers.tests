// The other servers as they behave on a good day. The tests add the failures.
import json { Json }
import time
import server/scenarios { FakeResponse, PeerRequest, Peers }
import ./demo
import ./orders { Catalog, Extra, Pledge }
import ./rates { Terms }
import ./samples
import ./top_ups { NewTopUp, State, TopUp }
import ./units { Money }

pub shared type Servers {
  pub catalog: Catalog = samples.catalog(),
  pub pledges: List<Pledge> = [
    Pledge { id: "ann", reward: "Base", country: "DE", shipping_paid: 10.00 },
    Pledge { id: "bob", reward: "Retail", country: "FR", shipping_paid: 20.00 },
    Pledge { id: "cy", reward: "Base", country: "US", shipping_paid: 35.00 },
    Pledge { id: "di", reward: "PDF", country: none, shipping_paid: 0 },
    Pledge { id: "ed", reward: "PDF", country: "DE", shipping_paid: 0 },
  ],
  pub extras: List<Extra> = [
    Extra { id: "1", pledge: "ann", sku: "game", quantity: 1, shipping_paid: 2.00 },
    Extra { id: "2", pledge: "ed", sku: "dice", quantity: 3, shipping_paid: 5.00 },
  ],
  pub top_ups: List<TopUp> = [],
  pub writes: List<Text> = [],  // Each is like "open A 3.50" or "cancel A 3.50", however it ends.
  // The status for a write that begins with these words.
  pub write_failures: Map<Text, Int> = Map(),
  pub costs: Map<Text, Money> = Map(),  // No top-up may take one of these pledges above its cost.
  pub pays_after_list: Text? = none,    // This pledge's backer pays just after the list is read.
  pub holds_next_open: Bool = false,    // It gets no answer, and waits until the list is next read.
  pub held: List<NewTopUp> = [],
  pub odd_page: OddPage? = none,
  pub terms: Terms = samples.terms,
  pub next_terms: Terms? = none,
  pub next_terms_at: Int = 3,  // They take effect at this question.
  pub daily_quota: Int = 300,
  pub faults: List<Fault> = [],
  pub heaviest_taken: Map<Text, Int> = Map.of_pairs([("AQ", 0)]),  // It refuses anything heavier.
  pub surcharge: Money = 0,
  pub has_demo_prices: Bool = false,
  pub questions: List<Asked> = [],
}

// One page has another field in place of `next`, or with none it's a 404. The first is number 0.
pub data OddPage { list: Text, number: Int, field: Text? }

// The carrier responds with `status` to each question that matches all of the other fields. A pair
// is the least and the most, and the questions are numbered from 1.
pub data Fault {
  status: Int,
  country: Text? = none,
  grams: (Int, Int) = (1, Int.max_value()),
  numbers: (Int, Int) = (1, Int.max_value()),
}

pub data Asked { day: time.Date, country: Text, grams: Int }

pub fn zone_of(country: Str) -> Text? {
  match country {
    "DE" | "FR" | "GB" => "EU"
    "US" | "CA" => "Americas"
    else => none
  }
}

// Each band is a kilogram wide.
pub fn real_price(edition: Str, country: Str, grams: Int) -> Money {
  base = if edition == "spring" { 400 } else { 550 }
  per_band = if zone_of(country) == "EU" { 200 } else { 500 }
  Money.units(base + per_band * grams.ceil_div(1000))
}

// The status that this question fails with, if it does, at the point that the asking has reached.
pub fn Servers.failure_for(self, country: Str, grams: Int) -> Int? {
  @faults.first_where(fault => {
    (fault.country is none or fault.country == country)
      and fault.grams.0 <= grams <= fault.grams.1
      and fault.numbers.0 <= @questions.size <= fault.numbers.1
  })?.status
}

fn Servers.quote(edit self, asked: Asked) -> FakeResponse {
  @questions.push(asked)
  if @questions.count(each => each.day == asked.day) > @daily_quota {
    return FakeResponse { status: 429 }
  }

  if @questions.size == @next_terms_at and @next_terms is some(terms) { @terms = terms }
  if @failure_for(asked.country, asked.grams) is some(status) { return FakeResponse { status } }
  edition = "\"edition\":\"{@terms.edition}\""
  if @heaviest_taken.get(asked.country) is some(most) and asked.grams > most {
    return FakeResponse { status: 422, body: "\{{edition},\"reason\":\"not_served\"\}" }
  }

  price = if @has_demo_prices {
    demo.price(asked.country, asked.grams)
  } else {
    real_price(@terms.edition, asked.country, asked.grams) + @surcharge
  }

  zone = json.encode(zone_of(asked.country))
  FakeResponse { body: "\{{edition},\"zone\":{zone},\"price\":{price}\}" }
}

// Returns a response if this one is to fail.
fn Servers.note_write(edit self, write: Str) -> FakeResponse? {
  @writes.push(write)
  for start, status in @write_failures {
    if write.starts_with(start) { return FakeResponse { status } }
  }

  none
}

fn Servers.open(edit self, wanted: NewTopUp) -> FakeResponse {
  if @note_write("open {wanted.pledge} {wanted.amount}") is some(failure) { return failure }
  if @holds_next_open {
    @holds_next_open = false
    @held.push(wanted)
    return FakeResponse { status: 0 }
  }

  @add(wanted)
}

fn Servers.add(edit self, wanted: NewTopUp) -> FakeResponse {
  NewTopUp { id, pledge, amount } = wanted
  if @top_ups.any(top_up => top_up.id == id) { return FakeResponse { status: 409 } }
  @top_ups.push(TopUp { id, pledge, amount, status: :open })
  if @costs.get(pledge) is some(cost) { expect @total(pledge, [:paid, :open]) <= cost }
  FakeResponse { status: 201 }
}

// What the pledge and its extras paid, and its top-ups that are in these states.
pub fn Servers.total(self, pledge: Str, states: [State]) -> Money {
  @pledges.filter(each => each.id == pledge).sum(each => each.shipping_paid)
    + @extras.filter(each => each.pledge == pledge).sum(each => each.shipping_paid)
    + @top_ups
      .filter(each => each.pledge == pledge and states.has(each.status))
      .sum(each => each.amount)
}

pub fn Servers.pay(edit self, pledge: Str) {
  for edit top_up in @top_ups {
    if top_up.pledge == pledge and top_up.status is :open { top_up.status = :paid }
  }
}

fn Servers.list_top_ups(edit self, request: PeerRequest) -> FakeResponse {
  response = page(@top_ups, request, @odd_page)
  if response.body.ends_with("null\}") {
    if @pays_after_list.take() is some(pledge) { @pay(pledge) }
    while @held.pop() is some(late) { _ = @add(late) }
  }

  response
}

fn Servers.cancel(edit self, id: Str) -> FakeResponse {
  at = @top_ups.find_where(top_up => top_up.id == id) else panic("that top-up was never listed")
  write = "cancel {@top_ups[at].pledge} {@top_ups[at].amount}"
  if @note_write(write) is some(failure) { return failure }
  if @top_ups[at].status is :paid { return FakeResponse { status: 409 } }
  @top_ups[at].status = :cancelled
  FakeResponse {}
}

pub Servers is Peers {
  fn respond(edit self, request: PeerRequest) -> FakeResponse {
    // Each server only ever sees its own token.
    expect request.header("authorization") == "Bearer {request.peer}-token"

    match request.route {
      ["GET", "catalog"] => FakeResponse { body: json.encode(@catalog) }
      ["GET", "pledges"] => page(@pledges, request, @odd_page)
      ["GET", "extras"] => page(@extras, request, @odd_page)
      ["GET", "top-ups"] => @list_top_ups(request)
      ["POST", "top-ups"] => {
        @open(json.decode<NewTopUp>(request.body) catch _ { panic("that's not a top-up") })
      }
      ["POST", "top-ups", id, "cancel"] => @cancel(id)
      ["GET", "rates"] => FakeResponse { body: json.encode(@terms) }
      ["POST", "quotes"] => @quote(Asked {
        day: time.date(request.at),
        country: request.text_at("country"),
        grams: request.int_at("billable_grams"),
      })
      else => FakeResponse { status: 404 }
    }
  }
}

const page_size = 3

// The cursor has characters that have to be escaped in a URL.
fn page<T: Json>(records: [T], request: PeerRequest, odd_page: OddPage?) -> FakeResponse {
  cursor = request.query.get("cursor") else "&=0"
  start = cursor.trim_prefix("&=").to_int() else panic("that's not a cursor of this server's")
  end = min(start + page_size, records.size)
  items = records[start..end].map(record => json.encode(record)).join(",")
  next = if end < records.size { "\"&={end}\"" } else { "null" }
  field: Str = match odd_page {
    some(odd) if odd.list == request.route[1] and odd.number == start / page_size => {
      odd.field else return FakeResponse { status: 404 }
    }
    else => "next"
  }

  FakeResponse { body: "\{\"items\":[{items}],\"{field}\":{next}\}" }
}
