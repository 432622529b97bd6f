// Which total a call asks for.
//
// The checks and the methods only know about the least total. For the greatest, they're given the
// mirror image of each cost.

pub type Goal = least | greatest

// Returns -1 - cost, which turns the order of costs round. Plain negation would overflow at -2^63.
// The extra -1 is harmless, since partitions that are compared have as many pieces as each other,
// and the inequality has two costs on each side.
pub fn mirror(cost: Int) -> Int { -1 - cost }
