// A trillion units on every day of the calendar still add up to less than the largest Int.
pub const max_units = 1_000_000_000_000

pub type Units = Int where 0 <= it <= max_units
