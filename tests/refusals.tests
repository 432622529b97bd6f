// The calls that are refused, and what they're told.

import cuts { Limits, Method, Options, Refusal, Solution }
import ./common { each_method }

test "an impossible request is refused without a call" {
  bad_length = each(Int.min_value(), -1, 0, cuts.max_length + 1)
  bad_pieces = each(Int.min_value(), -1, 0, 9)
  expect cuts.solve(
    bad_length,
    1,
    each_method(),
    (_, _) => panic("called"),
  ) fails :length_out_of_range
  expect cuts.solve(
    8,
    bad_pieces,
    each_method(),
    (_, _) => panic("called"),
  ) fails :pieces_out_of_range
}

fn refuse(method: Method, length: Int, pieces: Int, limits: Limits) -> Solution {
  cuts.solve(length, pieces, Options { method, limits }, (_, _) => panic("called"))
}

test "refusals come in order, and without a call" {
  method = each(Method.all)
  expect refuse(method, 0, 9, Limits { shortest: 0 }) fails :length_out_of_range
  expect refuse(method, 8, 9, Limits { shortest: 0 }) fails :pieces_out_of_range
  expect refuse(method, 8, 1, Limits { shortest: 0 }) fails :bad_limits
  expect refuse(method, 8, 1, Limits { shortest: 3, longest: 2 }) fails :bad_limits
  expect refuse(method, 8, 1, Limits { longest: Int.min_value() }) fails :bad_limits
  expect refuse(method, 8, 1, Limits { shortest: 9 }) fails :nothing_fits
  expect refuse(method, 8, 4, Limits { shortest: 1 << 62 }) fails :nothing_fits
  expect refuse(method, 8, 2, Limits { shortest: Int.max_value() }) fails :nothing_fits
}

test "the check alone refuses a bad length without a call" {
  length = each(Int.min_value(), 0, cuts.max_length + 1)
  expect cuts.check_inequality(
    length,
    Limits { shortest: 0 },
    :full,
    (_, _) => panic("called"),
  ) fails :length_out_of_range
}

test "the check alone refuses bad limits without a call" {
  (shortest, longest) = each((0, 8), (Int.min_value(), 8), (3, 2), (1, Int.min_value()))
  expect cuts.check_inequality(
    8,
    Limits { shortest, longest },
    :full,
    (_, _) => panic("called"),
  ) fails :bad_limits
}

// hosts/cpp/tests.cpp expects the same messages of cuts.hpp.
test "each refusal has its message" {
  expect Refusal.all.map(refusal => "{refusal}") == [
    "the length has to be from 1 to 2147483647",
    "the number of pieces has to be from 1 to the length",
    "the shortest piece has to be from 1 to the longest",
    "that many pieces within the limits can't add up to the length",
  ]
}
