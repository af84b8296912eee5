// The names and measures that the terms, the records and the quote share.

pub type Name = Text where not it.is_empty(), "can't be empty"

// A number of licenses in a record.
pub type Quantity = Int where it >= 1

// A number of licenses, whole cores or days.
pub type Count = Int where it >= 0
