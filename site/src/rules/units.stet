// The kinds of value that an engineer types in. The upper limits are far beyond any real
// refrigerator, and are there so that no sum can overflow.

pub type Usd = Decimal(2)
pub type Hundredths = Decimal(2)

pub type Id = Int where 0 <= it <= 1_000_000_000_000
pub type Name = Text where not it.is_blank(), "Give it a name."
pub type Price = Usd where 0 <= it <= 1_000_000, "Enter an amount from 0 to 1,000,000."
pub type Minutes = Int where 0 <= it <= 10_000, "Enter whole minutes, from 0 to 10,000."
pub type Days = Hundredths where 0 <= it <= 1000, "Enter from 0 to 1,000 days."
pub type Months = Int where 1 <= it <= 120, "Enter whole months, from 1 to 120."
pub type Count = Int where 1 <= it <= 1_000_000, "Enter a whole number from 1 to 1,000,000."
pub type Pack = Int where 0 <= it <= 1_000_000, "Enter a whole number from 0 to 1,000,000."

// How often a fault happens in a year, among 100 refrigerators.
pub type Rate = Hundredths where 0 <= it <= 1000, "Enter a rate from 0 to 1,000."
