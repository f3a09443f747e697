// A small campaign's goods and boxes, which several modules' tests share.
import ./orders { Catalog, Portion, Reward }
import ./packing { Carton, Item }
import ./rates { Terms }

pub const game = Item { sku: "game", grams: 2000, sides_mm: [300, 300, 80] }
pub const dice = Item { sku: "dice", grams: 100, sides_mm: [50, 50, 20] }
pub const plush = Item { sku: "plush", grams: 200, sides_mm: [300, 300, 150] }
pub const mat = Item { sku: "mat", grams: 500, sides_mm: [900, 60, 60] }  // No box is this long.

pub const small = Carton {
  name: "small",
  empty_grams: 50,
  max_grams: 1000,
  inside_mm: [100, 100, 100],
  outside_mm: [100, 100, 100],
}

pub const large = Carton {
  name: "large",
  empty_grams: 400,
  max_grams: 4500,
  inside_mm: [200, 310, 310],
  outside_mm: [210, 320, 320],
}

pub fn catalog() -> Catalog {
  Catalog {
    currency: "USD",
    items: [game, dice, plush, mat],
    rewards: [
      Reward { name: "PDF", items: [] },
      Reward { name: "Base", items: [Portion { sku: "game", quantity: 1 }] },
      Reward { name: "Retail", items: [Portion { sku: "game", quantity: 3 }] },
    ],
    boxes: [small, large],
  }
}

pub const terms = Terms {
  carrier: "Swift Post",
  edition: "spring",
  currency: "USD",
  cubic_mm_per_gram: 5000,
  max_billable_grams: 30_000,
}
