// Runs each method at the sizes that olympiad problems have, and prints its calls and time.
#include <chrono>
#include <cmath>
#include <numeric>
#include <random>

#include "cuts.hpp"
#include "expect.hpp"

using cuts::Check;
using cuts::Goal;
using cuts::Limits;
using cuts::Method;
using std::int64_t;

// Returns the total, once it has checked the pieces, and that the calls are within the method's bound.
template <class Cost>
static cuts::Wide run(const char *name, int64_t length, int64_t pieces, const Cost &cost, Method method,
                      Check check = Check::skip(), Limits limits = {}, Goal goal = Goal::least) {
  auto start = std::chrono::steady_clock::now();
  auto solution = cuts::solve(goal, length, pieces, only_within(limits, cost), method, limits, check);
  std::chrono::duration<double> time = std::chrono::steady_clock::now() - start;
  std::printf("%-16s method %d, n = %7ld, k = %6ld: %9ld + %9ld calls in %.2f s\n", name, static_cast<int>(method),
              length, pieces, solution.checking_calls, solution.solving_calls, time.count());

  const auto &bounds = solution.bounds;
  EXPECT(static_cast<int64_t>(bounds.size()) == pieces + 1 && bounds.front() == 0 && bounds.back() == length);
  cuts::Wide total = 0;
  for (int64_t i = 0; i < pieces; i++) {
    EXPECT(limits.shortest <= bounds[i + 1] - bounds[i] && bounds[i + 1] - bounds[i] <= limits.longest);
    total += cost(bounds[i], bounds[i + 1]);
  }
  EXPECT(solution.wide_total == total && !solution.violation);

  double n_log_n = length * std::log2(length);
  if (method == Method::divide_and_conquer) EXPECT(solution.solving_calls <= pieces * n_log_n);
  if (method == Method::penalty_search) EXPECT(solution.solving_calls <= 30 * n_log_n);
  return total;
}

// The least sum of cost(size) over the pieces, if that's convex: they're as even as they can be.
template <class Cost>
static cuts::Wide even_total(int64_t length, int64_t pieces, const Cost &cost) {
  int64_t size = length / pieces, longer = length % pieces;
  return cuts::Wide{cost(size + 1)} * longer + cuts::Wide{cost(size)} * (pieces - longer);
}

// These costs keep the inequality, differ from stretch to stretch, and use most of the 64-bit range.
// Each is a parabola in the stretch's size, plus a random amount for its end, less that for its
// beginning. The random amounts cancel at each cut, so the cheapest total is still known.
static void extreme_costs_are_cut_evenly(int64_t length, int64_t pieces, Method method, Check check = Check::skip(),
                                         Limits limits = {}) {
  constexpr int64_t noise = int64_t{1} << 60, lowest = INT64_MIN + noise, highest = INT64_MAX - noise;
  std::mt19937_64 random(2);
  std::vector<int64_t> amounts(length + 1);
  for (auto &amount : amounts) amount = random() % noise;

  // Short pieces cost nearly the least that they can with the first parabola, and the most with the second.
  for (int64_t cheapest_size : {int64_t{0}, length}) {
    cuts::Wide scale = (cuts::Wide{highest} - lowest) / (length * length);
    auto parabola = [=](int64_t size) -> int64_t {
      return lowest + scale * (size - cheapest_size) * (size - cheapest_size);
    };
    auto cost = [&](int64_t begin, int64_t end) { return parabola(end - begin) + (amounts[end] - amounts[begin]); };
    EXPECT(run("extreme parabola", length, pieces, cost, method, check, limits) ==
           even_total(length, pieces, parabola) + (amounts[length] - amounts[0]));
  }
}

// Each stretch costs the least or the most that it can, at random, which breaks the inequality.
static int64_t erratic(int64_t begin, int64_t end) {
  std::uint64_t mixed = (static_cast<std::uint64_t>(begin) << 32 | end) * 0x9e3779b97f4a7c15;
  return ((mixed ^ mixed >> 32) * 0x9e3779b97f4a7c15) >> 63 ? INT64_MIN : INT64_MAX;
}

// The textbook recurrence, with none of the library's code.
template <class Cost>
static cuts::Wide least_total(int64_t length, int64_t pieces, const Cost &cost) {
  std::vector<std::optional<cuts::Wide>> totals(length + 1);
  totals[0] = 0;
  for (int64_t count = 0; count < pieces; count++) {
    std::vector<std::optional<cuts::Wide>> next(length + 1);
    for (int64_t begin = 0; begin < length; begin++) {
      if (!totals[begin]) continue;
      for (int64_t end = begin + 1; end <= length; end++) {
        cuts::Wide total = *totals[begin] + cost(begin, end);
        if (!next[end] || total < *next[end]) next[end] = total;
      }
    }
    totals = next;
  }
  return totals[length].value();
}

static void limited_pieces_are_as_fast(const SquaredSum &squares) {
  constexpr int64_t million = 1'000'000;
  std::vector<int64_t> items(100'000);
  std::iota(items.begin(), items.end(), 0);
  SquaredSum counting(items);
  for (auto method : {Method::divide_and_conquer, Method::penalty_search}) {
    EXPECT(run("limited", 100'000, 500, counting, method, Check::full(), {150, 300}) == 55'554'595'161'923'880);
  }
  EXPECT(cuts::check_inequality(100'000, counting, {150, 300}).checking_calls == 15'066'176);

  // With limits this close, most short prefixes can't be cut at all, and the plain method has little to try.
  for (int64_t pieces : {991, 992, 996, 999, 1000}) {
    auto plain = run("close limits", million, pieces, squares, Method::plain, Check::skip(), {1000, 1010});
    for (auto method : {Method::divide_and_conquer, Method::penalty_search}) {
      EXPECT(run("close limits", million, pieces, squares, method, Check::skip(), {1000, 1010}) == plain);
    }
  }

  extreme_costs_are_cut_evenly(million, 400'001, Method::penalty_search, Check::full(), {2, 3});
  extreme_costs_are_cut_evenly(million, 7, Method::penalty_search, Check::sample(10'000), {50'000, 400'000});
  run("erratic, limited", 30'000, 70, erratic, Method::divide_and_conquer, Check::skip(), {100, 1000});
  run("erratic, limited", million, 3001, erratic, Method::penalty_search, Check::skip(), {100, 1000});
}

static void the_greatest_total_is_as_fast() {
  // Each item is 1, and a piece scores its sum times the sum of all the items after it.
  auto split_score = [](int64_t begin, int64_t end) { return (end - begin) * (100'000 - end); };
  for (auto method : {Method::divide_and_conquer, Method::penalty_search}) {
    auto solution = cuts::solve(Goal::greatest, 100'000, 200, split_score, method, Check::sample(100'000));
    EXPECT(solution.total() == 4'975'000'000 && solution.bounds.size() == 201);
    for (int64_t i = 0; i <= 200; i++) EXPECT(solution.bounds[i] == 500 * i);
    EXPECT(solution.verdict == cuts::Verdict::assumed && solution.method == method);
  }

  // A single item scores the least that it can, which has no opposite in 64 bits.
  constexpr int64_t million = 1'000'000;
  auto concave = [](int64_t size) { return INT64_MIN + (size - 1) * (2 * million - size); };
  auto score = [&](int64_t begin, int64_t end) { return concave(end - begin); };
  EXPECT(run("greatest", million, 700'001, score, Method::penalty_search, Check::sample(10'000), {}, Goal::greatest) ==
         even_total(million, 700'001, concave));
  run("erratic greatest", 30'000, 70, erratic, Method::divide_and_conquer, Check::skip(), {}, Goal::greatest);
  run("erratic greatest", million, 3001, erratic, Method::penalty_search, Check::skip(), {100, 1000}, Goal::greatest);
}

int main() {
  constexpr int64_t million = 1'000'000;
  std::mt19937_64 random(1);
  std::vector<int64_t> items(million);
  for (auto &item : items) item = random() % 1000;
  SquaredSum squares(items);
  for (auto &item : items) item = random() % 1000 == 0;
  SquaredSum mostly_zeros(items);

  for (auto [name, cost] : {std::pair{"squared sums", &squares}, std::pair{"mostly zeros", &mostly_zeros}}) {
    auto plain = run(name, 3000, 40, *cost, Method::plain);
    EXPECT(run(name, 3000, 40, *cost, Method::divide_and_conquer) == plain);
    EXPECT(run(name, 3000, 40, *cost, Method::penalty_search) == plain);
    EXPECT(run(name, 100'000, 200, *cost, Method::divide_and_conquer) ==
           run(name, 100'000, 200, *cost, Method::penalty_search));
  }
  run("full check", 20'000, 100, squares, Method::penalty_search, Check::full());
  run("sampled check", million, 1000, squares, Method::penalty_search, Check::sample(million));

  // Equal items are best cut as evenly as they can be, and long runs of numbers of pieces tie.
  auto squared_length = [](int64_t begin, int64_t end) { return (end - begin) * (end - begin); };
  for (int64_t pieces : {7, 300'001}) {
    EXPECT(run("equal items", million, pieces, squared_length, Method::penalty_search) ==
           even_total(million, pieces, [](int64_t size) { return size * size; }));
  }

  // Every partition ties, at each end of the range of costs.
  for (int64_t extreme : {INT64_MIN, INT64_MAX}) {
    auto constant = [=](int64_t, int64_t) { return extreme; };
    EXPECT(run("extreme costs", million, 500'000, constant, Method::penalty_search) == cuts::Wide{extreme} * 500'000);
  }

  extreme_costs_are_cut_evenly(1000, 300, Method::plain, Check::full());
  extreme_costs_are_cut_evenly(30'000, 70, Method::divide_and_conquer);
  extreme_costs_are_cut_evenly(million, 300'001, Method::penalty_search, Check::sample(10'000));

  // The shortcuts needn't be the cheapest here, but they still have to give their pieces and true total.
  EXPECT(run("erratic extremes", 400, 350, erratic, Method::plain) == least_total(400, 350, erratic));
  run("erratic extremes", 30'000, 70, erratic, Method::divide_and_conquer);
  run("erratic extremes", million, 300'001, erratic, Method::penalty_search);

  limited_pieces_are_as_fast(squares);
  the_greatest_total_is_as_fast();
}
