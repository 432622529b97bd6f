// Tests what crosses between C++ and the library. The methods themselves are tested in tests/.
#include <functional>
#include <random>
#include <string>
#include <thread>

#include "cuts.hpp"
#include "expect.hpp"

using std::int64_t;
using Bounds = std::vector<int64_t>;

constexpr auto greatest = cuts::Goal::greatest;

static const SquaredSum digits({3, 1, 4, 1, 5, 9, 2, 6});
static const SquaredSum one_negative({3, 1, 4, -9, 5, 9, 2, 6});

// A piece of 3 1 4 1 5 9 2 6 scores its sum times the sum of all the items after it.
static int64_t split_score(int64_t begin, int64_t end) {
  static const int64_t sums[]{0, 3, 4, 8, 9, 14, 23, 25, 31};
  return (sums[end] - sums[begin]) * (sums[8] - sums[end]);
}

static int64_t never_called(int64_t, int64_t) { throw std::domain_error("called"); }

// main runs most of the tests once with each method.
static cuts::Method method;

// Throws if the library asks about a stretch that's outside the limits.
template <class Cost>
static cuts::Solution solve_within(int64_t length, int64_t pieces, const Cost &cost, cuts::Limits limits,
                                   cuts::Check check = cuts::Check::full()) {
  return cuts::solve(length, pieces, only_within(limits, cost), method, limits, check);
}

// The class and the message of what the call throws.
template <class Call>
static std::string error_of(Call call) try {
  call();
  return "none";
} catch (const cuts::NothingFits &error) {
  return std::string("NothingFits: ") + error.what();
} catch (const std::invalid_argument &error) {
  return std::string("invalid_argument: ") + error.what();
} catch (const std::overflow_error &error) {
  return std::string("overflow_error: ") + error.what();
}

// tests/refusals.tests expects the same messages of cuts.stet.
static const std::string bad_length = "invalid_argument: the length has to be from 1 to 2147483647";
static const std::string bad_pieces = "invalid_argument: the number of pieces has to be from 1 to the length";
static const std::string bad_limits = "invalid_argument: the shortest piece has to be from 1 to the longest";
static const std::string nothing_fits = "NothingFits: that many pieces within the limits can't add up to the length";

// Why the call is refused, with the limits if they're given. It mustn't ask for a cost.
template <class... AnyLimits>
static std::string refusal(int64_t length, int64_t pieces, AnyLimits... limits) {
  return error_of([&] { cuts::solve(length, pieces, never_called, method, limits...); });
}

// Throws if there's no violation.
static Bounds positions(const std::optional<cuts::Violation> &violation) {
  auto [a, b, c, d] = violation.value();
  return {a, b, c, d};
}

static void returns_bounds_total_and_calls() {
  int64_t calls = 0;
  auto solution = cuts::solve(8, 3, [&](int begin, int end) { return ++calls, digits(begin, end); }, method);
  EXPECT(solution.bounds == Bounds{0, 4, 6, 8});
  EXPECT(solution.total() == 341);
  EXPECT(solution.method == method);
  EXPECT(solution.checking_calls == 8 * 9 / 2);
  EXPECT(solution.checking_calls + solution.solving_calls == calls);
  EXPECT(solution.verdict == cuts::Verdict::holds && !solution.violation);
}

static void reports_a_violation() {
  auto solution = cuts::solve(8, 3, one_negative, method);
  EXPECT(solution.verdict == cuts::Verdict::violated);
  EXPECT(positions(solution.violation) == Bounds{0, 1, 3, 4});
  EXPECT(solution.method == cuts::Method::plain);

  auto unchecked = cuts::solve(8, 3, one_negative, method, cuts::Check::skip());
  EXPECT(unchecked.verdict == cuts::Verdict::assumed && !unchecked.violation);
  EXPECT(unchecked.checking_calls == 0 && unchecked.method == method);
}

// No proof covers cuts.hpp, which has to pass the verdict on whatever the length is.
static void reports_a_violation_in_a_long_sequence() {
  auto concave_end = [](int64_t begin, int64_t end) { return squared_length(begin, end) * (end == 1000 ? -1 : 1); };
  for (auto check : {cuts::Check::full(), cuts::Check::sample(10'000)}) {
    auto solution = cuts::solve(1000, 3, concave_end, method, check);
    EXPECT(solution.verdict == cuts::Verdict::violated);
    auto at = positions(solution.violation);
    EXPECT(0 <= at[0] && at[0] < at[1] && at[1] < at[2] && at[2] < at[3] && at[3] == 1000);
    EXPECT(solution.method == cuts::Method::plain && solution.bounds == Bounds{0, 1, 2, 1000});
  }
}

static void samples_quadrangles() {
  auto sampled = cuts::solve(100, 4, squared_length, method, cuts::Check::sample(50, 7));
  EXPECT(sampled.verdict == cuts::Verdict::assumed && sampled.checking_calls == 200);
  EXPECT(cuts::solve(100, 4, squared_length, method, cuts::Check::sample(INT64_MAX)).verdict == cuts::Verdict::holds);
  EXPECT(throws<std::invalid_argument>([] { cuts::Check::sample(-1); }));

  auto where = [](int seed) {
    return cuts::solve(100, 4, minus_squared_length, method, cuts::Check::sample(1, seed)).violation.value().a;
  };
  EXPECT(where(1) == where(1) && where(1) != where(2));
}

// The quadrangle that's drawn is on record here so that a change to it is noticed. Users aren't promised it.
static void a_sample_finds_a_violation_within_limits() {
  auto sample = cuts::Check::sample(5, 7);
  auto report = cuts::check_inequality(greatest, 100, squared_length, {10, 40}, sample);
  EXPECT(positions(report.violation) == Bounds{71, 72, 86, 87} && report.checking_calls == 4);

  auto solution = cuts::solve(greatest, 100, 4, squared_length, method, {10, 40}, sample);
  EXPECT(positions(solution.violation) == Bounds{71, 72, 86, 87} && solution.checking_calls == 4);
  EXPECT(solution.method == cuts::Method::plain && solution.total() == 3400);
  EXPECT(solution.bounds == Bounds{0, 10, 20, 60, 100});
}

// README.md warns of this. The least total is 401,676, which takes the plain method a billion calls.
static void one_negative_item_can_slip_past_a_sample() {
  std::vector<int64_t> items;
  for (int64_t i = 0; i < 3000; i++) items.push_back(i == 1800 ? -50 : 1 + i * i % 9);
  SquaredSum cost(items);

  auto sampled = cuts::solve(3000, 300, cost, cuts::Method::penalty_search, cuts::Check::sample(1000));
  EXPECT(sampled.total() == 401'680 && sampled.verdict == cuts::Verdict::assumed && sampled.checking_calls == 4000);
  auto full = cuts::check_inequality(3000, cost);
  EXPECT(positions(full.violation) == Bounds{0, 1, 1800, 1801} && full.checking_calls == 1'622'701);
}

static void checks_without_cutting() {
  auto holding = cuts::check_inequality(8, digits);
  EXPECT(holding.verdict == cuts::Verdict::holds && !holding.violation && holding.checking_calls == 36);

  auto violated = cuts::check_inequality(8, one_negative);
  EXPECT(violated.verdict == cuts::Verdict::violated && violated.checking_calls == 10);
  EXPECT(positions(violated.violation) == Bounds{0, 1, 3, 4});

  auto sampled = cuts::check_inequality(100, squared_length, cuts::Check::sample(50, 7));
  EXPECT(sampled.verdict == cuts::Verdict::assumed && sampled.checking_calls == 200);

  struct Tired {};
  EXPECT(throws<Tired>([] { cuts::check_inequality(8, [](int, int end) { return end < 5 ? 0 : throw Tired{}; }); }));
  EXPECT(throws<std::invalid_argument>([] { cuts::check_inequality(0, digits); }));
}

static void checks_within_limits() {
  auto check = [](cuts::Limits limits, auto... kind) {
    return cuts::check_inequality(8, only_within(limits, one_negative), limits, kind...);
  };
  EXPECT(positions(check({3, 5}).violation) == Bounds{3, 4, 7, 8});
  EXPECT(check({3, 5}, cuts::Check::skip()).verdict == cuts::Verdict::assumed);
  EXPECT(check(cuts::Limits::at_most(2)).checking_calls == 8 + 7);

  auto empty = check(cuts::Limits::at_least(9));
  EXPECT(empty.verdict == cuts::Verdict::holds && empty.checking_calls == 0);
  EXPECT(throws<std::invalid_argument>([&] { check({3, 2}); }));
}

static void the_check_alone_refuses_the_length_before_the_limits() {
  EXPECT(error_of([] { cuts::check_inequality(greatest, 0, never_called, {3, 2}); }) == bad_length);
  EXPECT(error_of([] { cuts::check_inequality(greatest, 8, never_called, {3, 2}); }) == bad_limits);
}

static void takes_any_callable() {
  EXPECT(cuts::solve(6, 3, squared_length, method).total() == 12);
  EXPECT(cuts::solve(6, 3, std::function(squared_length), method).total() == 12);
  EXPECT(cuts::solve(6, 3, [](std::size_t begin, std::size_t end) { return end - begin; }, method).total() == 6);
}

static void calls_the_callers_own_object() {
  struct Counter {
    int64_t calls = 0;

    Counter() = default;
    Counter(const Counter &) = delete;
    int64_t operator()(int64_t begin, int64_t end) { return ++calls, squared_length(begin, end); }
  };

  Counter solving, checking, checking_greatest, solving_greatest;
  auto least = cuts::solve(12, 3, solving, cuts::Method::plain);
  EXPECT(least.total() == 48 && least.bounds == Bounds{0, 4, 8, 12} && solving.calls == 156);
  cuts::check_inequality(12, checking);
  EXPECT(checking.calls == 78);

  auto report = cuts::check_inequality(greatest, 12, checking_greatest, {2, 6});
  EXPECT(positions(report.violation) == Bounds{0, 1, 3, 4} && checking_greatest.calls == 6);
  auto best = cuts::solve(greatest, 12, 3, solving_greatest, cuts::Method::penalty_search, {2, 6});
  EXPECT(best.total() == 56 && best.method == cuts::Method::plain && solving_greatest.calls == 38);
}

static void never_wraps_a_number() {
  for (int64_t cost : {INT64_MIN, INT64_MAX}) {
    auto solution = cuts::solve(9, 5, [=](int64_t, int64_t) { return cost; }, method);
    EXPECT(solution.wide_total == cuts::Wide{cost} * 5);
    EXPECT(throws<std::overflow_error>([&] { solution.total(); }));
  }
  EXPECT(cuts::solve(9, 5, [](int64_t, int64_t) { return -1; }, method).total() == -5);
  EXPECT(throws<std::overflow_error>([] { cuts::solve(2, 1, [](int64_t, int64_t) { return UINT64_MAX; }, method); }));
}

static void narrows_exactly_at_64_bits() {
  // The two pieces cost `first` and `second`.
  auto total = [](auto first, decltype(first) second) {
    return cuts::solve(2, 2, [=](int64_t begin, int64_t) { return begin == 0 ? first : second; }, method).total();
  };
  EXPECT(total(INT64_MAX, 0) == INT64_MAX && total(INT64_MIN, 0) == INT64_MIN);
  EXPECT(throws<std::overflow_error>([&] { total(INT64_MAX, 1); }));
  EXPECT(throws<std::overflow_error>([&] { total(INT64_MIN, -1); }));

  auto only_piece = [](std::uint64_t cost) {
    return cuts::solve(1, 1, [=](int64_t, int64_t) { return cost; }, method).wide_total;
  };
  EXPECT(only_piece(INT64_MAX) == INT64_MAX);
  EXPECT(throws<std::overflow_error>([&] { only_piece(std::uint64_t{1} << 63); }));
}

static void narrows_an_unsigned_score_exactly_at_64_bits() {
  auto highest = [](int64_t, int64_t) { return (std::uint64_t{1} << 63) - 1; };
  auto report = cuts::check_inequality(greatest, 4, highest);
  EXPECT(report.verdict == cuts::Verdict::holds && report.checking_calls == 10);
  EXPECT(cuts::solve(greatest, 4, 1, highest, method).total() == INT64_MAX);

  auto too_high = [](int64_t, int64_t) { return std::uint64_t{1} << 63; };
  std::string overflow = "overflow_error: a cost doesn't fit in a signed 64-bit number";
  EXPECT(error_of([&] { cuts::check_inequality(greatest, 4, too_high); }) == overflow);
  EXPECT(error_of([&] { cuts::solve(greatest, 4, 1, too_high, method); }) == overflow);
}

static void refuses_an_impossible_request() {
  for (int64_t pieces : {-1, 0, 9}) EXPECT(refusal(8, pieces) == bad_pieces);
  for (int64_t length : {int64_t{0}, int64_t{cuts_max_length} + 1}) EXPECT(refusal(length, 1) == bad_length);
  EXPECT(cuts_max_length == 2147483647);
}

static void keeps_to_limits() {
  auto short_pieces = solve_within(8, 3, digits, cuts::Limits::at_most(3));
  EXPECT(short_pieces.bounds == Bounds{0, 3, 6, 8} && short_pieces.total() == 353);
  EXPECT(short_pieces.verdict == cuts::Verdict::holds && short_pieces.checking_calls == 21);
  EXPECT(solve_within(8, 4, digits, cuts::Limits::at_least(2)).bounds == Bounds{0, 2, 4, 6, 8});
  EXPECT(solve_within(8, 3, digits, {1, INT64_MAX}).total() == 341);

  auto violated = solve_within(8, 2, one_negative, {3, 5});
  EXPECT(violated.method == cuts::Method::plain && violated.total() == 233);
  EXPECT(positions(violated.violation) == Bounds{3, 4, 7, 8});
  EXPECT(violated.checking_calls == cuts::check_inequality(8, one_negative, {3, 5}).checking_calls);
  EXPECT(solve_within(8, 2, one_negative, {3, 5}, cuts::Check::skip()).verdict == cuts::Verdict::assumed);
}

static void tells_nothing_fits_from_other_refusals() {
  EXPECT(refusal(8, 9, cuts::Limits::at_least(0)) == bad_pieces);
  EXPECT(refusal(8, 1, cuts::Limits::at_least(0)) == bad_limits);
  EXPECT(refusal(8, 1, cuts::Limits{3, 2}) == bad_limits);
  EXPECT(refusal(8, 1, cuts::Limits::at_least(9)) == nothing_fits);
  EXPECT(refusal(8, 4, cuts::Limits::at_least(int64_t{1} << 62)) == nothing_fits);
  EXPECT(refusal(8, 3, cuts::Limits::at_most(2)) == nothing_fits);
  EXPECT(refusal(8, 3, cuts::Limits{1, 2}) == nothing_fits);
  EXPECT(throws<std::invalid_argument>([] { solve_within(8, 3, digits, {1, 2}); }));
}

static void finds_the_greatest_total() {
  int64_t calls = 0;
  auto best = cuts::solve(greatest, 8, 3, [&](int begin, int end) { return ++calls, split_score(begin, end); }, method);
  EXPECT(best.total() == 310 && (best.bounds == Bounds{0, 4, 6, 8} || best.bounds == Bounds{0, 5, 6, 8}));
  EXPECT(best.verdict == cuts::Verdict::holds && best.method == method);
  EXPECT(best.checking_calls == 36 && best.checking_calls + best.solving_calls == calls);

  auto limited = cuts::solve(greatest, 8, 3, split_score, method, cuts::Limits::at_most(3), cuts::Check::skip());
  EXPECT(limited.bounds == Bounds{0, 3, 6, 8} && limited.total() == 304 && limited.verdict == cuts::Verdict::assumed);
  EXPECT(cuts::solve(greatest, 8, 3, split_score, method, cuts::Check::skip()).checking_calls == 0);
  EXPECT(throws<cuts::NothingFits>([] { cuts::solve(greatest, 8, 3, split_score, method, {1, 2}); }));

  auto violated = cuts::solve(greatest, 8, 3, digits, method, {2, 4});
  EXPECT(positions(violated.violation) == Bounds{0, 1, 3, 4} && violated.method == cuts::Method::plain);
  EXPECT(violated.bounds == Bounds{0, 2, 4, 8} && violated.total() == 525);

  for (int64_t score : {INT64_MIN, INT64_MAX}) {
    auto constant = [=](int64_t, int64_t) { return score; };
    EXPECT(cuts::solve(greatest, 9, 5, constant, method).wide_total == cuts::Wide{score} * 5);
  }
}

// These cuts and counts are on record here so that a change to them is noticed. Users aren't promised them.
static void breaks_ties_the_same_way_for_either_goal() {
  auto seven = [](int64_t, int64_t) { return 7; };
  auto expect_answer = [&](cuts::Limits limits, Bounds bounds, int64_t checking_calls,
                           std::vector<int64_t> solving_calls_by_method) {
    for (auto goal : {cuts::Goal::least, greatest}) {
      auto solution = cuts::solve(goal, 10, 4, seven, method, limits);
      EXPECT(solution.total() == 28 && solution.bounds == bounds && solution.verdict == cuts::Verdict::holds);
      EXPECT(solution.checking_calls == checking_calls);
      EXPECT(solution.solving_calls == solving_calls_by_method[static_cast<int>(method)]);
    }
  };
  expect_answer({}, {0, 1, 2, 3, 10}, 55, {74, 60, 40});
  expect_answer({2, 4}, {0, 2, 4, 6, 10}, 24, {22, 22, 50});
}

static void the_least_total_is_the_default() {
  for (const auto &least : {cuts::solve(cuts::Goal::least, 8, 3, split_score, method),
                            cuts::solve(8, 3, split_score, method), cuts::solve(8, 3, split_score, method, {})}) {
    EXPECT(positions(least.violation) == Bounds{0, 1, 2, 3} && least.total() == 111);
  }
}

static void checks_for_either_goal() {
  auto holding = cuts::check_inequality(greatest, 8, split_score);
  EXPECT(holding.verdict == cuts::Verdict::holds && holding.checking_calls == 36);
  EXPECT(positions(cuts::check_inequality(greatest, 8, digits).violation) == Bounds{0, 1, 2, 3});
  EXPECT(positions(cuts::check_inequality(greatest, 8, digits, {2, 4}).violation) == Bounds{0, 1, 3, 4});
  EXPECT(cuts::check_inequality(greatest, 8, digits, cuts::Check::skip()).verdict == cuts::Verdict::assumed);
  EXPECT(cuts::check_inequality(cuts::Goal::least, 8, digits).verdict == cuts::Verdict::holds);

  // cuts.h's own check, which takes no goal.
  auto cost = digits;
  cuts::detail::Callback callback{cuts::detail::call_cost<SquaredSum>, &cost};
  cuts_Limits limits{1, 8};
  cuts_Check full = cuts::Check::full().to_c();
  EXPECT(cuts_check_inequality(8, &limits, &full, &callback).ok.verdict.kind == cuts_Verdict_holds);
}

// The library stops at a method that doesn't exist, as it would at a failed guard.
static void reports_a_call_that_stopped() {
  EXPECT(throws<std::runtime_error>([] { cuts::solve(8, 3, digits, static_cast<cuts::Method>(3)); }));
  EXPECT(cuts::solve(8, 3, digits, method).total() == 341);
}

static void takes_the_longest_sequence() {
  auto solution = cuts::solve(cuts_max_length, 1, squared_length, method, cuts::Check::skip());
  EXPECT(solution.bounds == Bounds{0, cuts_max_length});
}

static void passes_on_what_the_cost_function_throws() {
  struct Tired {};
  auto whole = cuts::solve(8, 3, digits, method);
  auto all_calls = whole.checking_calls + whole.solving_calls;
  for (int64_t allowed = 0; allowed < all_calls; allowed++) {
    auto tiring = [left = allowed](int64_t begin, int64_t end) mutable {
      if (left-- == 0) throw Tired{};
      return digits(begin, end);
    };
    EXPECT(throws<Tired>([&] { cuts::solve(8, 3, tiring, method); }));
    EXPECT(cuts::solve(8, 3, digits, method).total() == 341);
  }
}

static void a_cost_function_may_call_the_library() {
  auto best_halves = [](int64_t begin, int64_t end) {
    return end - begin < 2 ? 1000 : cuts::solve(end - begin, 2, squared_length, method).total();
  };
  EXPECT(cuts::solve(12, 3, best_halves, method).total() == 24);
}

static void a_fickle_cost_function_still_gets_allowed_pieces() {
  struct Case {
    int64_t length, fewest_pieces, most_pieces;
    cuts::Limits limits;
  };
  for (auto [length, fewest_pieces, most_pieces, limits] : {Case{40, 1, 40, {}}, Case{200, 23, 28, {7, 9}}}) {
    std::mt19937_64 random(1);
    auto fickle = [&](int64_t, int64_t) { return static_cast<int64_t>(random()); };
    for (int64_t pieces = fewest_pieces; pieces <= most_pieces; pieces++) {
      auto solution = solve_within(length, pieces, fickle, limits, cuts::Check::skip());
      EXPECT(is_partition(solution.bounds, length, pieces, limits));
    }
  }
}

static void counts_every_call() {
  for (auto check : {cuts::Check::full(), cuts::Check::sample(3), cuts::Check::skip()}) {
    for (int64_t length = 1; length <= 8; length++) {
      for (int64_t pieces = 1; pieces <= length; pieces++) {
        int64_t calls = 0;
        auto counting = [&](int64_t begin, int64_t end) { return ++calls, one_negative(begin, end); };
        auto solution = cuts::solve(length, pieces, counting, method, check);
        EXPECT(solution.checking_calls + solution.solving_calls == calls);
      }
    }
  }
}

static void threads_may_call_at_once() {
  std::vector<std::thread> threads;
  for (int64_t pieces = 1; pieces <= 6; pieces++) {
    threads.emplace_back([=] {
      for (int i = 0; i < 200; i++) EXPECT(cuts::solve(60, pieces, squared_length, method).total() == 3600 / pieces);
    });
  }
  for (auto &thread : threads) thread.join();
}

int main() {
  checks_without_cutting();
  checks_within_limits();
  checks_for_either_goal();
  the_check_alone_refuses_the_length_before_the_limits();
  one_negative_item_can_slip_past_a_sample();
  calls_the_callers_own_object();
  for (auto each : all_methods) {
    method = each;
    returns_bounds_total_and_calls();
    reports_a_violation();
    reports_a_violation_in_a_long_sequence();
    samples_quadrangles();
    a_sample_finds_a_violation_within_limits();
    takes_any_callable();
    never_wraps_a_number();
    narrows_exactly_at_64_bits();
    narrows_an_unsigned_score_exactly_at_64_bits();
    refuses_an_impossible_request();
    keeps_to_limits();
    tells_nothing_fits_from_other_refusals();
    finds_the_greatest_total();
    breaks_ties_the_same_way_for_either_goal();
    the_least_total_is_the_default();
    reports_a_call_that_stopped();
    takes_the_longest_sequence();
    passes_on_what_the_cost_function_throws();
    a_cost_function_may_call_the_library();
    a_fickle_cost_function_still_gets_allowed_pieces();
    counts_every_call();
    threads_may_call_at_once();
  }
}
