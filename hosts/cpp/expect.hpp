// What the C++ tests share.
#pragma once

#include <cstdint>
#include <cstdio>
#include <cstdlib>
#include <vector>

#include "cuts.hpp"

#define EXPECT(...)                                                                \
  do {                                                                             \
    if (!(__VA_ARGS__)) {                                                          \
      std::fprintf(stderr, "%s:%d: failed: %s\n", __FILE__, __LINE__, #__VA_ARGS__); \
      std::exit(1);                                                                \
    }                                                                              \
  } while (0)

template <class Error, class Body>
bool throws(Body body) {
  try {
    body();
  } catch (const Error &) {
    return true;
  }
  return false;
}

// The same costs, for a caller that has none outside the limits.
template <class Cost>
auto only_within(cuts::Limits limits, const Cost &cost) {
  return [limits, &cost](std::int64_t begin, std::int64_t end) {
    if (end - begin < limits.shortest || end - begin > limits.longest) throw std::domain_error("not allowed");
    return cost(begin, end);
  };
}

// A stretch costs the square of its sum. That keeps the inequality if no item is negative.
class SquaredSum {
 public:
  explicit SquaredSum(const std::vector<std::int64_t> &items) {
    for (auto item : items) sums_.push_back(sums_.back() + item);
  }

  std::int64_t operator()(std::int64_t begin, std::int64_t end) const {
    auto sum = sums_.at(end) - sums_.at(begin);
    return sum * sum;
  }

 private:
  std::vector<std::int64_t> sums_{0};
};
