// The names and measures that the terms, the records and the quote share.

pub type Name = Text where not it.is_empty(), "can't be empty"

// Whole numbers of things, such as licenses, cores or days.
pub type Quantity = Int where it >= 1
pub type Count = Int where it >= 0

// A number of processor cores, to a thousandth. A license may convert to part of a core, and a
// virtual machine may run on one, but a subscription is always for whole cores.
pub type Cores = Decimal(3)
pub type SomeCores = Cores where it > 0, "must be more than 0"

// An amount in the currency of the terms.
pub type Money = Decimal(2)
pub type Price = Money where it >= 0, "can't be negative"
pub type Hundredths = Decimal(2)
pub type Percent = Hundredths where 0 <= it <= 100, "must be from 0 to 100"
