// Runs each method at the sizes that olympiad problems have, and prints its calls and time.
#include <chrono>
#include <cmath>
#include <numeric>
#include <random>

#include "cuts.hpp"
#include "expect.hpp"

using cuts::Check;
using cuts::Goal;
using cuts::Limits;
using cuts::Method;
using std::int64_t;

constexpr int64_t million = 1'000'000;

// What to ask the library for, apart from the costs and the method.
struct Task {
  int64_t length, pieces;
  Check check = Check::skip();
  Limits limits = {};
  Goal goal = Goal::least;

  Task checked_by(Check other) const { return {length, pieces, other, limits, goal}; }
  Task within(Limits other) const { return {length, pieces, check, other, goal}; }
  Task for_greatest() const { return {length, pieces, check, limits, Goal::greatest}; }
};

// Returns the total, once it has checked the pieces, and that the calls are within the method's bound.
template <class Cost>
static cuts::Wide run(const Task &task, const Cost &cost, Method method) {
  auto [length, pieces, check, limits, goal] = task;
  auto start = std::chrono::steady_clock::now();
  auto solution = cuts::solve(goal, length, pieces, only_within(limits, cost), method, limits, check);
  std::chrono::duration<double> time = std::chrono::steady_clock::now() - start;
  std::printf("  method %d, n = %7ld, k = %6ld: %9ld + %9ld calls in %.2f s\n", static_cast<int>(method), length,
              pieces, solution.checking_calls, solution.solving_calls, time.count());

  EXPECT(is_partition(solution.bounds, length, pieces, limits));
  cuts::Wide total = 0;
  for (int64_t i = 0; i < pieces; i++) total += cost(solution.bounds[i], solution.bounds[i + 1]);
  EXPECT(solution.wide_total == total && !solution.violation);

  double n_log_n = length * std::log2(length);
  if (method == Method::divide_and_conquer) EXPECT(solution.solving_calls <= pieces * n_log_n);
  if (method == Method::penalty_search) EXPECT(solution.solving_calls <= 30 * n_log_n);
  return total;
}

// The squared sums of two sequences of a million random items.
struct RandomItems {
  SquaredSum below_1000, mostly_zeros;
};

static RandomItems draw_items() {
  std::mt19937_64 random(1);
  std::vector<int64_t> below_1000(million), mostly_zeros(million);
  for (auto &item : below_1000) item = random() % 1000;
  for (auto &item : mostly_zeros) item = random() % 1000 == 0;
  return {SquaredSum(below_1000), SquaredSum(mostly_zeros)};
}

static const RandomItems random_items = draw_items();

// The least sum of cost(size) over the pieces, if that's convex: they're as even as they can be.
template <class Cost>
static cuts::Wide even_total(int64_t length, int64_t pieces, const Cost &cost) {
  int64_t size = length / pieces, longer = length % pieces;
  return cuts::Wide{cost(size + 1)} * longer + cuts::Wide{cost(size)} * (pieces - longer);
}

// These costs keep the inequality, differ from stretch to stretch, and use most of the 64-bit range.
// Each is a parabola in the stretch's size, plus a random amount for its end, less that for its
// beginning. The random amounts cancel at each cut, so the cheapest total is still known.
static void expect_even_cuts_of_extreme_costs(const Task &task, Method method) {
  constexpr int64_t noise = int64_t{1} << 60, lowest = INT64_MIN + noise, highest = INT64_MAX - noise;
  const int64_t length = task.length;
  std::mt19937_64 random(2);
  std::vector<int64_t> amounts(length + 1);
  for (auto &amount : amounts) amount = random() % noise;

  // Short pieces cost nearly the least that they can with the first parabola, and the most with the second.
  for (int64_t cheapest_size : {int64_t{0}, length}) {
    cuts::Wide scale = (cuts::Wide{highest} - lowest) / (length * length);
    auto parabola = [=](int64_t size) -> int64_t {
      return lowest + scale * (size - cheapest_size) * (size - cheapest_size);
    };
    auto cost = [&](int64_t begin, int64_t end) { return parabola(end - begin) + (amounts[end] - amounts[begin]); };
    EXPECT(run(task, cost, method) == even_total(length, task.pieces, parabola) + (amounts[length] - amounts[0]));
  }
}

// Each stretch costs the least or the most that it can, at random, which breaks the inequality.
static int64_t erratic(int64_t begin, int64_t end) {
  std::uint64_t mixed = (static_cast<std::uint64_t>(begin) << 32 | end) * 0x9e3779b97f4a7c15;
  return ((mixed ^ mixed >> 32) * 0x9e3779b97f4a7c15) >> 63 ? INT64_MIN : INT64_MAX;
}

// The textbook recurrence, with none of the library's code.
template <class Cost>
static cuts::Wide least_total(int64_t length, int64_t pieces, const Cost &cost) {
  std::vector<std::optional<cuts::Wide>> totals(length + 1);
  totals[0] = 0;
  for (int64_t count = 0; count < pieces; count++) {
    std::vector<std::optional<cuts::Wide>> next(length + 1);
    for (int64_t begin = 0; begin < length; begin++) {
      if (!totals[begin]) continue;
      for (int64_t end = begin + 1; end <= length; end++) {
        cuts::Wide total = *totals[begin] + cost(begin, end);
        if (!next[end] || total < *next[end]) next[end] = total;
      }
    }
    totals = next;
  }
  return totals[length].value();
}

static void the_methods_agree_on_squared_sums() {
  for (const auto *cost : {&random_items.below_1000, &random_items.mostly_zeros}) {
    Task small{3000, 40}, large{100'000, 200};
    auto plain = run(small, *cost, Method::plain);
    EXPECT(run(small, *cost, Method::divide_and_conquer) == plain);
    EXPECT(run(small, *cost, Method::penalty_search) == plain);
    EXPECT(run(large, *cost, Method::divide_and_conquer) == run(large, *cost, Method::penalty_search));
  }
}

static void the_checks_find_no_violation_in_squared_sums() {
  run(Task{20'000, 100}.checked_by(Check::full()), random_items.below_1000, Method::penalty_search);
  run(Task{million, 1000}.checked_by(Check::sample(million)), random_items.below_1000, Method::penalty_search);
}

// Long runs of numbers of pieces tie here.
static void equal_items_are_cut_evenly() {
  for (int64_t pieces : {7, 300'001}) {
    EXPECT(run(Task{million, pieces}, squared_length, Method::penalty_search) ==
           even_total(million, pieces, [](int64_t size) { return size * size; }));
  }
}

static void every_partition_may_tie_at_an_extreme_cost() {
  for (int64_t extreme : {INT64_MIN, INT64_MAX}) {
    auto constant = [=](int64_t, int64_t) { return extreme; };
    EXPECT(run(Task{million, 500'000}, constant, Method::penalty_search) == cuts::Wide{extreme} * 500'000);
  }
}

static void extreme_costs_are_cut_evenly() {
  auto full = Check::full(), sample = Check::sample(10'000);
  expect_even_cuts_of_extreme_costs(Task{1000, 300}.checked_by(full), Method::plain);
  expect_even_cuts_of_extreme_costs(Task{30'000, 70}, Method::divide_and_conquer);
  for (auto task : {Task{million, 300'001}.checked_by(sample), Task{million, 400'001}.checked_by(full).within({2, 3}),
                    Task{million, 7}.checked_by(sample).within({50'000, 400'000})}) {
    expect_even_cuts_of_extreme_costs(task, Method::penalty_search);
  }
}

static void the_plain_method_is_the_cheapest_for_erratic_costs() {
  EXPECT(run(Task{400, 350}, erratic, Method::plain) == least_total(400, 350, erratic));
}

// They needn't be the best here, but they still have to give their pieces and true total.
static void erratic_costs_do_not_slow_the_shortcuts() {
  Task few{30'000, 70};
  for (auto task : {few, few.within({100, 1000}), few.for_greatest()}) run(task, erratic, Method::divide_and_conquer);

  auto limited = Task{million, 3001}.within({100, 1000});
  for (auto task : {Task{million, 300'001}, limited, limited.for_greatest()}) {
    run(task, erratic, Method::penalty_search);
  }
}

static void limits_make_a_full_check_affordable() {
  std::vector<int64_t> items(100'000);
  std::iota(items.begin(), items.end(), 0);
  SquaredSum counting(items);
  auto task = Task{100'000, 500}.checked_by(Check::full()).within({150, 300});
  for (auto method : {Method::divide_and_conquer, Method::penalty_search}) {
    EXPECT(run(task, counting, method) == 55'554'595'161'923'880);
  }
  EXPECT(cuts::check_inequality(task.length, counting, task.limits).checking_calls == 15'066'176);
}

// Most short prefixes can't be cut at all, and the plain method has little to try.
static void the_methods_agree_within_close_limits() {
  for (int64_t pieces : {991, 992, 996, 999, 1000}) {
    auto task = Task{million, pieces}.within({1000, 1010});
    auto plain = run(task, random_items.below_1000, Method::plain);
    for (auto method : {Method::divide_and_conquer, Method::penalty_search}) {
      EXPECT(run(task, random_items.below_1000, method) == plain);
    }
  }
}

// Each item is 1, and a piece scores its sum times the sum of all the items after it.
static void even_pieces_have_the_greatest_split_score() {
  auto split_score = [](int64_t begin, int64_t end) { return (end - begin) * (100'000 - end); };
  for (auto method : {Method::divide_and_conquer, Method::penalty_search}) {
    auto solution = cuts::solve(Goal::greatest, 100'000, 200, split_score, method, Check::sample(100'000));
    EXPECT(solution.total() == 4'975'000'000 && solution.bounds.size() == 201);
    for (int64_t i = 0; i <= 200; i++) EXPECT(solution.bounds[i] == 500 * i);
    EXPECT(solution.verdict == cuts::Verdict::assumed && solution.method == method);
  }
}

// A single item scores the least that it can, which has no opposite in 64 bits.
static void the_greatest_total_takes_the_lowest_score() {
  auto concave = [](int64_t size) { return INT64_MIN + (size - 1) * (2 * million - size); };
  auto score = [&](int64_t begin, int64_t end) { return concave(end - begin); };
  auto task = Task{million, 700'001}.checked_by(Check::sample(10'000)).for_greatest();
  EXPECT(run(task, score, Method::penalty_search) == even_total(task.length, task.pieces, concave));
}

// Prints the test's name above its calls and times.
#define TEST(name) (std::puts(#name), name())

int main() {
  TEST(the_methods_agree_on_squared_sums);
  TEST(the_checks_find_no_violation_in_squared_sums);
  TEST(equal_items_are_cut_evenly);
  TEST(every_partition_may_tie_at_an_extreme_cost);
  TEST(extreme_costs_are_cut_evenly);
  TEST(the_plain_method_is_the_cheapest_for_erratic_costs);
  TEST(erratic_costs_do_not_slow_the_shortcuts);
  TEST(limits_make_a_full_check_affordable);
  TEST(the_methods_agree_within_close_limits);
  TEST(even_pieces_have_the_greatest_split_score);
  TEST(the_greatest_total_takes_the_lowest_score);
}
