// How short and how long a piece may be.

// Both are in items, and inclusive. The defaults allow every stretch that isn't empty.
pub data Limits { shortest: Int = 1, longest: Int = Int.max_value() }

pub fn Limits.are_valid(self) -> Bool { 1 <= @shortest <= @longest }
