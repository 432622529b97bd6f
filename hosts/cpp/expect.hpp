// What the C++ tests share.
#pragma once

#include <cstdint>
#include <cstdio>
#include <cstdlib>
#include <vector>

#include "cuts.hpp"

#define EXPECT(...)                                                                \
  do {                                                                             \
    if (!(__VA_ARGS__)) {                                                          \
      std::fprintf(stderr, "%s:%d: failed: %s\n", __FILE__, __LINE__, #__VA_ARGS__); \
      std::exit(1);                                                                \
    }                                                                              \
  } while (0)

template <class Error, class Body>
bool throws(Body body) {
  try {
    body();
  } catch (const Error &) {
    return true;
  }
  return false;
}

inline constexpr cuts::Method all_methods[]{cuts::Method::plain, cuts::Method::divide_and_conquer,
                                            cuts::Method::penalty_search};

// Whether the bounds cut `length` items into exactly this many pieces, each of them within the limits.
inline bool is_partition(const std::vector<std::int64_t> &bounds, std::int64_t length, std::int64_t pieces,
                         cuts::Limits limits) {
  if (static_cast<std::int64_t>(bounds.size()) != pieces + 1) return false;
  for (std::int64_t i = 0; i < pieces; i++) {
    auto size = bounds[i + 1] - bounds[i];
    if (size < limits.shortest || size > limits.longest) return false;
  }
  return bounds.front() == 0 && bounds.back() == length;
}

// The same costs, for a caller that has none outside the limits.
template <class Cost>
auto only_within(cuts::Limits limits, const Cost &cost) {
  return [limits, &cost](std::int64_t begin, std::int64_t end) {
    if (end - begin < limits.shortest || end - begin > limits.longest) throw std::domain_error("not allowed");
    return cost(begin, end);
  };
}

// The first of these keeps the inequality, and the second breaks it in every quadrangle.
inline std::int64_t squared_length(std::int64_t begin, std::int64_t end) { return (end - begin) * (end - begin); }
inline std::int64_t minus_squared_length(std::int64_t begin, std::int64_t end) { return -squared_length(begin, end); }

// A stretch costs the square of its sum. That keeps the inequality if no item is negative.
class SquaredSum {
 public:
  explicit SquaredSum(const std::vector<std::int64_t> &items) {
    for (auto item : items) sums_.push_back(sums_.back() + item);
  }

  std::int64_t operator()(std::int64_t begin, std::int64_t end) const {
    auto sum = sums_.at(end) - sums_.at(begin);
    return sum * sum;
  }

 private:
  std::vector<std::int64_t> sums_{0};
};
