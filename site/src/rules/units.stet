// The kinds of value that an engineer types in. The upper limits are far beyond any real
// refrigerator, and are there so that no sum can overflow.

pub type Usd = Decimal(2)
pub type Hundredths = Decimal(2)

pub type Id = Int where 0 <= it <= 1_000_000_000_000
pub type Name = Text where not it.is_blank(), "Give it a name."

// Each figure's limit is the `where` of a type below, and is put into words twice:
// - A file that breaks the limit is refused with the message after the `where`.
// - A field shows the `refusal` of the Limit below the type. That's for any text that the field
//   doesn't take, so it gives the decimal places too.
// Change all three together.
pub data Limit { refusal: Text, has_decimals: Bool = false }

pub type Price = Usd where 0 <= it <= 1_000_000, "Enter an amount from 0 to 1,000,000."

pub const price_limit = Limit {
  refusal: "Enter an amount from 0 to 1,000,000, in dollars and cents.",
  has_decimals: true,
}

pub type Minutes = Int where 0 <= it <= 10_000, "Enter whole minutes, from 0 to 10,000."
pub const minutes_limit = Limit { refusal: "Enter whole minutes from 0 to 10,000." }

pub type Days = Hundredths where 0 <= it <= 1000, "Enter from 0 to 1,000 days."

pub const days_limit = Limit {
  refusal: "Enter from 0 to 1,000 days, with up to two decimal places.",
  has_decimals: true,
}

pub type Months = Int where 1 <= it <= 120, "Enter whole months, from 1 to 120."
pub const months_limit = Limit { refusal: "Enter whole months, from 1 to 120." }

pub type Count = Int where 1 <= it <= 1_000_000, "Enter a whole number from 1 to 1,000,000."
pub const count_limit = Limit { refusal: "Enter a whole number from 1 to 1,000,000." }

pub type Pack = Int where 0 <= it <= 1_000_000, "Enter a whole number from 0 to 1,000,000."
pub const pack_limit = Limit { refusal: "Enter a whole number from 0 to 1,000,000." }

// How often a fault happens in a year, among 100 refrigerators.
pub type Rate = Hundredths where 0 <= it <= 1000, "Enter a rate from 0 to 1,000."

pub const rate_limit = Limit {
  refusal: "Enter a rate from 0 to 1,000, with up to two decimal places.",
  has_decimals: true,
}

pub type Confidence = Int where 50 <= it <= 99, "Enter a whole percentage, from 50 to 99."
pub const confidence_limit = Limit { refusal: "Enter a whole percentage from 50 to 99." }

pub type HoldingRate = Int where 0 <= it <= 100, "Enter a whole percentage, from 0 to 100."
pub const holding_limit = Limit { refusal: "Enter a whole percentage from 0 to 100." }
