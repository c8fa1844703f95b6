// The quantities that the library works in. They're all exact decimals, so nothing is rounded
// except where a rule says so.

pub type Grams = Decimal(3)
pub type Weight = Grams where it > 0
pub type Stock = Grams where it >= 0

pub type Percent = Decimal(2)
pub type Portion = Percent where 0 <= it <= 100

pub type PerGram = Decimal(3)
pub type SeedsPerGram = PerGram where it > 0

pub type SeedCount = Int where it > 0

pub type Money = Decimal(2)
pub type Price = Money where it >= 0

pub type SquareMeters = Decimal(2)
pub type Area = SquareMeters where it > 0
