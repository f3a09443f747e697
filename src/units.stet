// The quantities that come from outside. Their upper limits are far beyond any real parcel, and are
// only there so that sums and products can't overflow.

pub type Grams = Int where 1 <= it <= 1_000_000_000

// A total or a difference, which may be negative.
pub type Money = Decimal(2)

// One price or one payment.
pub type Amount = Money where 0 <= it <= 1_000_000_000
