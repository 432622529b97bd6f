// The calls that are refused, and what they're told.

import cuts { Refusal }

// hosts/cpp/tests.cpp expects the same messages of cuts.hpp.
test "each refusal has its message" {
  expect Refusal.all.map(refusal => "{refusal}") == [
    "the length has to be from 1 to 2147483647",
    "the number of pieces has to be from 1 to the length",
    "the shortest piece has to be from 1 to the longest",
    "that many pieces within the limits can't add up to the length",
  ]
}
