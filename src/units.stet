// The quantities that come from outside. Their upper limits are far beyond any real parcel, and are
// only there so that sums and products can't overflow.

pub type Grams = Int where 1 <= it <= 1_000_000_000

// The grams of paper that go into each parcel. This limit is the owner's.
pub type Filler = Int where 0 <= it <= 10_000

// A total or a difference, which may be negative.
pub type Money = Decimal(2)

// One price or one payment.
pub type Amount = Money where 0 <= it <= 1_000_000_000

pub type Country = Text where is_country_code(it), "must be two capital letters"

pub fn is_country_code(text: Str) -> Bool {
  text.size == 2 and text.bytes.all(letter => letter is 'A'..='Z')
}

// An id or a name that a server chose.
pub type Name = Text where not it.is_empty(), "can't be empty"
