// Joins each pledge with its extras, and packs what they add up to.
import json { Json }
import ./packing { Carton, Item, Line, Parcel, Quantity }
import ./units { Amount, Country, Money, Name }

pub data Portion is Json { sku: Name, quantity: Quantity }
pub data Reward is Json { name: Name, items: List<Portion> }

pub data Catalog is Json {
  currency: Name,
  items: List<Item>,
  rewards: List<Reward>,
  boxes: List<Carton>,
}

// The country is as the backer gave it, so that one bad address doesn't hold up everyone else.
pub data Pledge is Json { id: Name, reward: Name, country: Text?, shipping_paid: Amount }

pub data Extra is Json {
  id: Name,
  pledge: Name,
  sku: Name,
  quantity: Quantity,
  shipping_paid: Amount = 0,
}

pub data Campaign { catalog: Catalog, pledges: List<Pledge>, extras: List<Extra> }

// Why a pledge can't be packed.
pub type Snag = unknown_reward | unknown_item(Name) | fits_no_box(Name)

pub type Contents = packed(List<Parcel>) | unpacked(Snag)

pub data Order { pledge: Pledge, country: Country?, collected: Money, contents: Contents }

// A stray is an extra whose pledge isn't in the campaign.
pub data Orders { all: List<Order>, strays: List<Extra> }

// Two records have one id. Keeping both could ship something twice, and either might be the right
// one.
pub data Duplicate { kind: Text, id: Name }

fn index_by<T: Copy + Owned>(kind: Str, records: [T], id_of: fn(T) -> Name) -> Map<Name, T> {
  var index = Map<Name, T>()
  for record in records {
    id = id_of(record)
    if index.has(id) { fail Duplicate { kind, id } }
    index[id] = record
  }

  index
}

type Stock { items: Map<Name, Item>, rewards: Map<Name, Reward>, boxes: List<Carton> }

fn Stock.pack(self, reward_name: Name, extras: [Extra]) -> Contents {
  reward = @rewards.get(reward_name) else return :unpacked(:unknown_reward)
  added = extras.map(extra => Portion { sku: extra.sku, quantity: extra.quantity })
  var lines = List<Line>()
  for portion in reward.items + added {
    if portion.quantity == 0 { continue }
    item = @items.get(portion.sku) else return :unpacked(:unknown_item(portion.sku))
    lines.push(Line { item, quantity: portion.quantity })
  }

  parcels = packing.pack(lines, @boxes) catch e { return :unpacked(:fits_no_box(e.sku)) }
  :packed(parcels)
}

fn Stock.order(self, pledge: Pledge, extras: [Extra]) -> Order {
  Order {
    pledge,
    country: Country.of((pledge.country else "").trim().upper_ascii()),
    collected: pledge.shipping_paid + extras.sum(extra => extra.shipping_paid),
    contents: @pack(pledge.reward, extras),
  }
}

pub fn gather(campaign: Campaign) -> Orders fails Duplicate {
  // Each pledge becomes one order.
  claim if succeeds {
    result.all.size == campaign.pledges.size
      and every at, order in result.all { order.pledge == campaign.pledges[at] }
  }

  stock = Stock {
    items: index_by("item", campaign.catalog.items, item => item.sku),
    rewards: index_by("reward", campaign.catalog.rewards, reward => reward.name),
    boxes: campaign.catalog.boxes,
  }

  pledges = index_by("pledge", campaign.pledges, pledge => pledge.id)
  _ = index_by("extra", campaign.extras, extra => extra.id)

  extras = campaign.extras.group_by(extra => extra.pledge)
  Orders {
    all: campaign.pledges.map(pledge => stock.order(pledge, extras.get(pledge.id) else [])),
    strays: campaign.extras.filter(extra => not pledges.has(extra.pledge)),
  }
}
