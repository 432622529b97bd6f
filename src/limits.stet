// Why no sum overflows an i128, whatever 64-bit costs the caller gives. All but `unreachable` are
// only for claims.
//
// A prefix of n items has at most n pieces, and n is below 2^31. So its score is below
// 2^31 * piece_limit, which is three quarters of 2^127.

pub const cost_limit: i128 = 1 << 63

// Penalty search multiplies a cost by a difference between two numbers of pieces.
pub const weighted_limit: i128 = cost_limit << 31

// A penalty is the difference between two partitions' totals.
pub const penalty_limit: i128 = 2 * weighted_limit

// The most that one piece adds to a score, or takes from it.
pub const piece_limit: i128 = weighted_limit + penalty_limit

// The score of a prefix that can't be cut into allowed pieces. It's so far above any other that one
// more piece can't bridge the gap, and as far below 2^127.
pub const unreachable: i128 = 7 << 124

pub spec fn is_within(number: Int, limit: Int) -> Bool { -limit <= number <= limit }

// Whether each prefix's score is within the limit for its length.
pub spec fn are_within_limits(scores: [i128]) -> Bool {
  every end, score in scores { is_within(score, end * piece_limit) }
}
