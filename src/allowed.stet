// How short and how long a piece may be.

// Both are in items, and inclusive. The defaults allow every stretch that isn't empty.
pub data Limits { shortest: Int = 1, longest: Int = Int.max_value() }

pub fn Limits.are_valid(self) -> Bool { 1 <= @shortest <= @longest }

// Whether this many pieces within the limits can add up to the length.
pub fn Limits.fit(self, length: Int, pieces: Int) -> Bool {
  i128(pieces) * @shortest <= length <= i128(pieces) * @longest
}
