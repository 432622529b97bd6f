// Runs each method at the sizes that olympiad problems have, and prints its calls and time.
#include <chrono>
#include <cmath>
#include <random>

#include "cuts.hpp"
#include "expect.hpp"

using cuts::Check;
using cuts::Method;
using std::int64_t;

// Returns the total, once it has checked the pieces, and that the calls are within the method's bound.
template <class Cost>
static cuts::Wide run(const char *name, int64_t length, int64_t pieces, const Cost &cost, Method method,
                      Check check = Check::skip()) {
  auto start = std::chrono::steady_clock::now();
  auto solution = cuts::solve(length, pieces, cost, method, check);
  std::chrono::duration<double> time = std::chrono::steady_clock::now() - start;
  std::printf("%-16s method %d, n = %7ld, k = %6ld: %9ld + %9ld calls in %.2f s\n", name, static_cast<int>(method),
              length, pieces, solution.checking_calls, solution.solving_calls, time.count());

  const auto &bounds = solution.bounds;
  EXPECT(static_cast<int64_t>(bounds.size()) == pieces + 1 && bounds.front() == 0 && bounds.back() == length);
  cuts::Wide total = 0;
  for (int64_t i = 0; i < pieces; i++) {
    EXPECT(bounds[i] < bounds[i + 1]);
    total += cost(bounds[i], bounds[i + 1]);
  }
  EXPECT(solution.wide_total == total && !solution.violation);

  double n_log_n = length * std::log2(length);
  if (method == Method::divide_and_conquer) EXPECT(solution.solving_calls <= pieces * n_log_n);
  if (method == Method::penalty_search) EXPECT(solution.solving_calls <= 30 * n_log_n);
  return total;
}

int main() {
  constexpr int64_t million = 1'000'000;
  std::mt19937_64 random(1);
  std::vector<int64_t> items(million);
  for (auto &item : items) item = random() % 1000;
  SquaredSum squares(items);
  for (auto &item : items) item = random() % 1000 == 0;
  SquaredSum mostly_zeros(items);

  for (auto [name, cost] : {std::pair{"squared sums", &squares}, std::pair{"mostly zeros", &mostly_zeros}}) {
    auto plain = run(name, 3000, 40, *cost, Method::plain);
    EXPECT(run(name, 3000, 40, *cost, Method::divide_and_conquer) == plain);
    EXPECT(run(name, 3000, 40, *cost, Method::penalty_search) == plain);
    EXPECT(run(name, 100'000, 200, *cost, Method::divide_and_conquer) ==
           run(name, 100'000, 200, *cost, Method::penalty_search));
  }
  run("full check", 20'000, 100, squares, Method::penalty_search, Check::full());
  run("sampled check", million, 1000, squares, Method::penalty_search, Check::sample(million));

  // Equal items are best cut as evenly as they can be, and long runs of numbers of pieces tie.
  auto squared_length = [](int64_t begin, int64_t end) { return (end - begin) * (end - begin); };
  for (int64_t pieces : {7, 300'001}) {
    int64_t size = million / pieces, longer = million % pieces;
    EXPECT(run("equal items", million, pieces, squared_length, Method::penalty_search) ==
           longer * (size + 1) * (size + 1) + (pieces - longer) * size * size);
  }

  // Every partition ties, at each end of the range of costs.
  for (int64_t extreme : {INT64_MIN, INT64_MAX}) {
    auto constant = [=](int64_t, int64_t) { return extreme; };
    EXPECT(run("extreme costs", million, 500'000, constant, Method::penalty_search) == cuts::Wide{extreme} * 500'000);
  }
}
