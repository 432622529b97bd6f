// Why no sum overflows an i128, whatever 64-bit costs the caller gives. All but `unreachable` are
// only for claims. Each `max_` is of a number's size, whichever sign it has.
//
// A prefix of n items has at most n pieces, and n is below 2^31. So its score is below
// 2^31 * max_piece_score, which is three quarters of 2^127.

pub const max_cost: i128 = 1 << 63

// Penalty search multiplies a cost by a difference between two numbers of pieces.
pub const max_weighted_cost: i128 = max_cost << 31

// A penalty is the difference between two partitions' totals.
pub const max_penalty: i128 = 2 * max_weighted_cost

// The most that one piece adds to a score, or takes from it.
pub const max_piece_score: i128 = max_weighted_cost + max_penalty

// The score of a prefix that can't be cut into allowed pieces. It's so far above any other that one
// more piece can't bridge the gap, and as far below 2^127.
pub const unreachable: i128 = 7 << 124

pub spec fn is_within(number: Int, most: Int) -> Bool { -most <= number <= most }

// Whether each prefix's score is one that its pieces could add up to.
pub spec fn are_in_range(scores: [i128]) -> Bool {
  every end, score in scores { is_within(score, end * max_piece_score) }
}
