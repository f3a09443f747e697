// The catalog and the prices that demo/demo.py serves, for the cases that the owner gave with them.
import ./arrangement { Sides }
import ./orders { Catalog, Portion, Reward }
import ./packing { Carton, Item }
import ./units { Grams, Money, Name }

pub fn catalog() -> Catalog {
  Catalog {
    currency: "USD",
    items: [
      Item { sku: "game", grams: 2150, sides_mm: [295, 295, 72] },
      Item { sku: "expansion", grams: 780, sides_mm: [295, 210, 45] },
      Item { sku: "miniatures", grams: 1240, sides_mm: [295, 295, 110] },
      Item { sku: "coins", grams: 430, sides_mm: [110, 80, 30] },
      Item { sku: "dice", grams: 65, sides_mm: [70, 50, 20] },
      Item { sku: "sleeves", grams: 48, sides_mm: [95, 70, 12] },
      Item { sku: "artbook", grams: 910, sides_mm: [280, 220, 18] },
    ],
    rewards: [
      reward("Print and play", []),
      reward("Base game", ["game"]),
      reward("Deluxe", ["game", "expansion", "coins"]),
      reward("All in", ["game", "expansion", "miniatures", "coins", "artbook"]),
      Reward { name: "Retailer", items: [Portion { sku: "game", quantity: 6 }] },
    ],
    boxes: [
      carton("mailer", 60, 1500, [300, 230, 50]),
      carton("single", 280, 5000, [305, 305, 100]),
      carton("double", 450, 9000, [305, 305, 260]),
      carton("case", 800, 12_000, [460, 310, 310]),
    ],
  }
}

fn reward(name: Name, skus: [Name]) -> Reward {
  Reward { name, items: skus.map(sku => Portion { sku, quantity: 1 }) }
}

fn carton(name: Name, empty_grams: Grams, max_grams: Grams, inside_mm: Sides) -> Carton {
  outside_mm: Sides = [inside_mm[0] + 8, inside_mm[1] + 8, inside_mm[2] + 8]
  Carton { name, empty_grams, max_grams, inside_mm, outside_mm }
}

// For the US, or else for Europe.
pub fn price(country: Str, grams: Int) -> Money {
  ends = [
    250, 500, 1000, 1500, 2000, 2500, 3000, 3500, 4000, 5000, 6000, 7000, 8000, 10_000, 12_000,
  ]
  band = ends.count(end => end < grams)
  Money.units(if country == "US" { 700 + 90 * band } else { 1100 + 175 * band })
}
