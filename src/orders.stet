// Joins each pledge with its extras and its paid top-ups, and packs what they add up to.
import json { Json }
import ./packing { Carton, Item, Line, Parcel, Quantity, Rules }
import ./rates { Terms }
import ./top_ups { TopUp }
import ./units { Amount, Country, Filler, Grams, Money, Name }

pub data Portion is Json { sku: Name, quantity: Quantity }
pub data Reward is Json { name: Name, items: List<Portion> }

pub data Catalog is Json {
  currency: Name,
  items: List<Item>,
  rewards: List<Reward>,
  boxes: List<Carton>,
}

// The country is as the backer gave it, so that one bad address doesn't hold up everyone else.
pub data Pledge is Json { id: Name, reward: Name, country: Text?, shipping_paid: Amount }

pub data Extra is Json {
  id: Name,
  pledge: Name,
  sku: Name,
  quantity: Quantity,
  shipping_paid: Amount = 0,
}

pub data Campaign {
  catalog: Catalog,
  pledges: List<Pledge>,
  extras: List<Extra>,
  top_ups: List<TopUp> = [],
  offers_top_ups: Bool = true,
}

// Why a pledge can't be packed. The filler is only blamed if it could be packed without any.
pub type Snag =
  | unknown_reward
  | unknown_item(Name)
  | fits_no_box(sku: Name, blamed_filler: Grams?)
  | over_limit(sku: Name, max_billable_grams: Grams, blamed_filler: Grams?)

pub type Contents = packed(List<Parcel>) | unpacked(Snag)

pub data Order { pledge: Pledge, country: Country?, collected: Money, contents: Contents }

// Shipping that was paid for a pledge, apart from the pledge's own `shipping_paid`.
pub data Payment { pledge: Name, amount: Amount, source: Source }
pub type Source = extra(id: Name) | top_up(id: Name)

// A stray is a payment whose pledge isn't in the campaign.
pub data Orders { all: List<Order>, strays: List<Payment> }

// Two records have one id. Keeping both could ship something twice, and either might be the right
// one.
pub data Duplicate { kind: Text, id: Name }

fn index_by<T: Copy + Owned>(kind: Str, records: [T], id_of: fn(T) -> Name) -> Map<Name, T> {
  claim succeeds == records.all_distinct(id_of)
  claim if succeeds {
    every record in records { identical(result.get(id_of(record)), some(record)) }
  }

  claim if succeeds {
    every id, _ in result {
      any record in records { id_of(record) == id }
    }
  }

  var index = Map<Name, T>()
  for at, record in records {
    invariant every id, _ in index {
      any earlier in 0..at { id_of(records[earlier]) == id }
    }

    id = id_of(record)
    if index.has(id) { fail Duplicate { kind, id } }
    index[id] = record
  }

  index
}

// ## What each backer is owed, in terms of the servers' own records

spec fn Campaign.extras_for(self, pledge: Pledge) -> [Extra] {
  @extras.filter(extra => extra.pledge == pledge.id)
}

spec fn Campaign.paid_top_ups(self) -> [TopUp] { @top_ups.filter(top_up => top_up.status is :paid) }

spec fn Campaign.paid_top_ups_for(self, pledge: Pledge) -> [TopUp] {
  @paid_top_ups().filter(top_up => top_up.pledge == pledge.id)
}

// What was paid for this pledge's extras and top-ups.
spec fn Campaign.paid_later_for(self, pledge: Pledge) -> Money {
  @extras_for(pledge).sum(extra => extra.shipping_paid)
    + @paid_top_ups_for(pledge).sum(top_up => top_up.amount)
}

spec fn Campaign.later_payments(self) -> [Payment] {
  @extras.map(extra => Payment {
    pledge: extra.pledge,
    amount: extra.shipping_paid,
    source: :extra(extra.id),
  })
    + @paid_top_ups().map(top_up => Payment {
      pledge: top_up.pledge,
      amount: top_up.amount,
      source: :top_up(top_up.id),
    })
}

// All the shipping that backers paid.
pub spec fn Campaign.paid(self) -> Money {
  @pledges.sum(pledge => pledge.shipping_paid)
    + @extras.sum(extra => extra.shipping_paid)
    + @paid_top_ups().sum(top_up => top_up.amount)
}

spec fn Catalog.has_item(self, sku: Name) -> Bool {
  any item in @items { item.sku == sku }
}

spec fn quantity_of(sku: Name, portions: [Portion]) -> Int {
  portions.sum(portion => if portion.sku == sku { portion.quantity } else { 0 })
}

spec fn wanted(sku: Name, reward: Reward, extras: [Extra]) -> Int {
  quantity_of(sku, reward.items)
    + extras.sum(extra => if extra.sku == sku { extra.quantity } else { 0 })
}

spec fn Order.is_addressed_as_given(self) -> Bool {
  given = @pledge.country else return @country is none
  code = given.trim().upper_ascii()
  if @country is some(country) {
    country == code
  } else {
    not (code.size == 2 and every letter in code.bytes { letter is 'A'..='Z' })
  }
}

// The parcels hold all that was ordered and nothing else, or else the snag is a real one.
spec fn Contents.is_right_for(
  self,
  catalog: Catalog,
  terms: Terms,
  filler: Filler,
  reward_name: Name,
  extras: [Extra],
) -> Bool {
  opaque
  if self is :unpacked(:unknown_reward) {
    return every reward in catalog.rewards { reward.name != reward_name }
  }

  any reward in catalog.rewards {
    reward.name == reward_name and @fills(catalog, terms, filler, reward, extras)
  }
}

spec fn Contents.fills(
  self,
  catalog: Catalog,
  terms: Terms,
  filler: Filler,
  reward: Reward,
  extras: [Extra],
) -> Bool {
  rules = Rules { cartons: catalog.boxes, filler, terms }
  match self {
    :packed(parcels) => {
      (every item: Item {
        packing.packed(parcels, item)
          == if catalog.items.has(item) { wanted(item.sku, reward, extras) } else { 0 }
      })
        and (every sku: Name { catalog.has_item(sku) or wanted(sku, reward, extras) == 0 })
        and (every parcel in parcels { parcel.is_in_smallest(rules) })
        and packing.is_first_fit(parcels, rules)
    }
    :unpacked(:unknown_item(sku)) => wanted(sku, reward, extras) > 0 and not catalog.has_item(sku)
    :unpacked(snag) => any item in catalog.items {
      wanted(item.sku, reward, extras) > 0 and snag.is_true_of(item, catalog.boxes, terms, filler)
    }
  }
}

// Whether it names this item, which really can't be sent for that reason.
spec fn Snag.is_true_of(self, item: Item, cartons: [Carton], terms: Terms, filler: Filler) -> Bool {
  match self {
    :fits_no_box(sku, blamed) => sku == item.sku
      and (blamed is none or blamed == filler)
      and item.is_misfit(Rules { cartons, filler: if blamed is none { 0 } else { filler } })
    :over_limit(sku, limit, blamed) => sku == item.sku
      and (blamed is none or blamed == filler)
      and limit == terms.max_billable_grams
      and item.is_misfit(Rules { cartons, filler: if blamed is none { 0 } else { filler }, terms })
    :unknown_reward | :unknown_item(_) => false
  }
}

pub spec fn Contents.is_in_boxes_of(self, catalog: Catalog, filler: Filler) -> Bool {
  if self is :packed(parcels) {
    every parcel in parcels { parcel.is_in_one_of(catalog.boxes, filler) }
  }
}

pub spec fn Contents.is_within(self, terms: Terms) -> Bool {
  if self is :packed(parcels) {
    every parcel in parcels {
      parcel.carton.is_taken_with(parcel.items, parcel.filler, terms)
    }
  }
}

// ## Putting the orders together

// A catalog, with an index of its items and one of its rewards.
type Stock { catalog: Catalog, items: Map<Name, Item>, rewards: Map<Name, Reward> }
  claim every item in @catalog.items { @items.get(item.sku) == item }
  claim every sku, item in @items { item.sku == sku and @catalog.items.has(item) }
  claim every reward in @catalog.rewards { @rewards.get(reward.name) == reward }
  claim every name, reward in @rewards { reward.name == name and @catalog.rewards.has(reward) }

fn Stock.new(catalog: Catalog) -> Stock {
  claim succeeds
    == (catalog.items.all_distinct(item => item.sku)
      and catalog.rewards.all_distinct(reward => reward.name))
  claim if succeeds { result.catalog == catalog }

  Stock {
    catalog,
    items: index_by("item", catalog.items, item => item.sku),
    rewards: index_by("reward", catalog.rewards, reward => reward.name),
  }
}

data UnknownItem { sku: Name }

fn Stock.lines(self, portions: [Portion]) -> List<Line> fails UnknownItem {
  claim if succeeds {
    every item: Item {
      packing.ordered(result, item)
        == if @catalog.items.has(item) { quantity_of(item.sku, portions) } else { 0 }
    }
  }

  claim if succeeds {
    every sku: Name { @catalog.has_item(sku) or quantity_of(sku, portions) == 0 }
  }

  claim if succeeds {
    every line in result {
      @catalog.items.has(line.item) and quantity_of(line.item.sku, portions) > 0
    }
  }

  claim if fails UnknownItem { sku } {
    quantity_of(sku, portions) > 0 and not @catalog.has_item(sku)
  }

  var lines = List<Line>()
  for portion in portions {
    if portion.quantity == 0 { continue }
    item = @items.get(portion.sku) else fail UnknownItem { sku: portion.sku }
    lines.push(Line { item, quantity: portion.quantity })
  }

  lines
}

// Says why an order couldn't be packed, where `unsent` is the item that stopped it. The filler, or
// the carrier's limit, is only to blame if the order could be packed without it.
fn blame(unsent: Name, lines: [Line], cartons: [Carton], terms: Terms, filler: Filler) -> Snag {
  proved require any line in lines {
    line.item.sku == unsent and line.item.is_misfit(Rules { cartons, filler, terms })
  }

  claim any line in lines { result.is_true_of(line.item, cartons, terms, filler) }

  limit = terms.max_billable_grams
  if packing.first_misfit(lines, Rules { cartons }) is some(sku) { return :fits_no_box(sku, none) }
  if packing.first_misfit(lines, Rules { cartons, terms }) is some(sku) {
    return :over_limit(sku, limit, none)
  }

  if packing.first_misfit(lines, Rules { cartons, filler }) is some(sku) {
    return :fits_no_box(sku, Grams.of(filler))
  }

  :over_limit(unsent, limit, Grams.of(filler))
}

fn Stock.pack(self, reward_name: Name, extras: [Extra], terms: Terms, filler: Filler) -> Contents {
  claim result.is_right_for(@catalog, terms, filler, reward_name, extras)
  claim result.is_in_boxes_of(@catalog, filler) and result.is_within(terms)

  reward = @rewards.get(reward_name) else return :unpacked(:unknown_reward)
  added = extras.map(extra => Portion { sku: extra.sku, quantity: extra.quantity })
  lines = @lines(reward.items + added) catch e { return :unpacked(:unknown_item(e.sku)) }
  parcels = packing.pack(lines, Rules { cartons: @catalog.boxes, filler, terms }) catch unsent {
    return :unpacked(blame(unsent.sku, lines, @catalog.boxes, terms, filler))
  }

  :packed(parcels)
}

fn Stock.order(
  self,
  pledge: Pledge,
  extras: [Extra],
  payments: [Payment],
  terms: Terms,
  filler: Filler,
) -> Order {
  claim result.is_addressed_as_given()
  claim result.collected == pledge.shipping_paid + payments.sum(payment => payment.amount)

  Order {
    pledge,
    country: Country.of((pledge.country else "").trim().upper_ascii()),
    collected: pledge.shipping_paid + payments.sum(payment => payment.amount),
    contents: @pack(pledge.reward, extras, terms, filler),
  }
}

// From here on, it makes no difference whether money came with an extra or by a top-up.
fn payments_in(campaign: Campaign) -> List<Payment> {
  claim result == campaign.later_payments()
  claim every pledge: Pledge {
    result.filter(payment => payment.pledge == pledge.id).sum(payment => payment.amount)
      == campaign.paid_later_for(pledge)
  }

  claim campaign.pledges.sum(pledge => pledge.shipping_paid) + result.sum(payment => payment.amount)
    == campaign.paid()

  with_extras = campaign.extras.map(extra => {
    Payment { pledge: extra.pledge, amount: extra.shipping_paid, source: :extra(extra.id) }
  })

  by_top_ups = campaign.top_ups.filter(top_up => top_up.status is :paid).map(top_up => {
    Payment { pledge: top_up.pledge, amount: top_up.amount, source: :top_up(top_up.id) }
  })

  prove every pledge: Pledge {
    with_extras.filter(payment => payment.pledge == pledge.id).sum(payment => payment.amount)
      == campaign.extras_for(pledge).sum(extra => extra.shipping_paid)
  }

  prove every pledge: Pledge {
    by_top_ups.filter(payment => payment.pledge == pledge.id).sum(payment => payment.amount)
      == campaign.paid_top_ups_for(pledge).sum(top_up => top_up.amount)
  }

  with_extras + by_top_ups
}

// A campaign that repeats no id, ready to be packed for any edition.
pub type Roster { pub readonly campaign: Campaign, stock: Stock }
  claim @stock.catalog == @campaign.catalog
  claim @campaign.pledges.all_distinct(pledge => pledge.id)

pub fn Roster.new(take campaign: Campaign) -> Roster fails Duplicate {
  claim if succeeds { result.campaign == old campaign }

  // A campaign is only refused for a repeated id.
  claim succeeds
    == ((old campaign).catalog.items.all_distinct(item => item.sku)
      and (old campaign).catalog.rewards.all_distinct(reward => reward.name)
      and (old campaign).pledges.all_distinct(pledge => pledge.id)
      and (old campaign).extras.all_distinct(extra => extra.id)
      and (old campaign).top_ups.all_distinct(top_up => top_up.id))

  stock = Stock(campaign.catalog)
  _ = index_by("pledge", campaign.pledges, pledge => pledge.id)
  _ = index_by("extra", campaign.extras, extra => extra.id)
  _ = index_by("top-up", campaign.top_ups, top_up => top_up.id)
  Roster { campaign, stock }
}

pub fn gather(roster: Roster, terms: Terms, filler: Filler) -> Orders {
  spec given = roster.campaign

  // Each pledge becomes one order.
  claim result.all.size == given.pledges.size
    and every at, order in result.all { order.pledge == given.pledges[at] }

  // Every item that a backer ordered, in the reward or as an extra, goes into exactly one box.
  claim every order in result.all {
    order.contents.is_right_for(
      given.catalog,
      terms,
      filler,
      order.pledge.reward,
      given.extras_for(order.pledge),
    )
  }

  // Each parcel has one lot of filler, and isn't over its box's weight limit or the carrier's.
  claim every order in result.all {
    order.contents.is_in_boxes_of(given.catalog, filler) and order.contents.is_within(terms)
  }

  // It goes to the country that its backer gave, and only has none if that isn't a code.
  claim every order in result.all { order.is_addressed_as_given() }

  // It has collected what was paid for its pledge, its extras and its top-ups. The rest are strays.
  claim every order in result.all {
    order.collected == order.pledge.shipping_paid + given.paid_later_for(order.pledge)
  }

  claim result.strays == given.later_payments()
    .filter(payment => not given.pledges.any(pledge => pledge.id == payment.pledge))

  // So no payment is lost or counted twice.
  claim result.all.sum(order => order.collected) + result.strays.sum(payment => payment.amount)
    == given.paid()

  Roster { campaign, stock } = roster
  pledges = Set.of(campaign.pledges.map(pledge => pledge.id))
  extras = campaign.extras.group_by(extra => extra.pledge)
  payments = payments_in(campaign)
  paid = payments.group_by(payment => payment.pledge)
  prove every pledge in campaign.pledges {
    (paid.get(pledge.id) else []) == payments.filter(payment => payment.pledge == pledge.id)
  }

  prove every pledge in campaign.pledges {
    (extras.get(pledge.id) else []) == campaign.extras_for(pledge)
  }

  proof filter_same(
    payments,
    payment => not pledges.has(payment.pledge),
    payment => not campaign.pledges.any(pledge => pledge.id == payment.pledge),
  )
  all = campaign.pledges.map(pledge => {
    stock.order(pledge, extras.get(pledge.id) else [], paid.get(pledge.id) else [], terms, filler)
  })

  proof orders_add_up(campaign.pledges, payments, all)
  Orders { all, strays: payments.filter(payment => not pledges.has(payment.pledge)) }
}

proof fn orders_add_up(pledges: [Pledge], payments: [Payment], all: [Order]) {
  require pledges.all_distinct(pledge => pledge.id), all.size == pledges.size
  require every at, pledge in pledges {
    all[at].collected
      == pledge.shipping_paid
        + payments.filter(payment => payment.pledge == pledge.id).sum(payment => payment.amount)
  }

  claim all.sum(order => order.collected)
      + payments
        .filter(payment => not pledges.any(pledge => pledge.id == payment.pledge))
        .sum(payment => payment.amount)
    == pledges.sum(pledge => pledge.shipping_paid) + payments.sum(payment => payment.amount)

  payments_add_up(pledges, payments)
}

// Each payment belongs to one pledge or to none.
proof fn payments_add_up(pledges: [Pledge], payments: [Payment]) {
  require pledges.all_distinct(pledge => pledge.id)
  claim pledges.sum(
    pledge => payments.filter(payment => payment.pledge == pledge.id).sum(payment => payment.amount)
  )
      + payments
        .filter(payment => not pledges.any(pledge => pledge.id == payment.pledge))
        .sum(payment => payment.amount)
    == payments.sum(payment => payment.amount)

  if pledges.size > 0 { payments_add_up(pledges[..pledges.size - 1], payments) }
}
