// The C++17 interface to the library, over the generated C header. It takes any callable as the
// cost function, returns ordinary values, and reports errors as exceptions.
#pragma once

#include <cstdint>
#include <limits>
#include <new>
#include <optional>
#include <stdexcept>
#include <string>
#include <type_traits>
#include <vector>

// Otherwise the C types are hidden, and gcc warns of each class or lambda that holds one.
#ifndef STET_HIDES_NOTHING
#define STET_HIDES_NOTHING
#endif
#include "cuts.h"

// The longest sequence that the library takes. It's a copy of max_length in src/sequence.stet, and hosts/c.stet
// says why it doesn't export that.
inline constexpr int cuts_max_length = 2147483647;

namespace cuts {

__extension__ typedef __int128 Wide;

namespace detail {

inline std::int64_t narrow(Wide value, const char *complaint) {
  if (value < INT64_MIN || value > INT64_MAX) throw std::overflow_error(complaint);
  return static_cast<std::int64_t>(value);
}

}  // namespace detail

// Which total to look for. For the greatest, the quadrangle inequality is the other way round.
enum class Goal {
  least = cuts_Goal_least,
  greatest = cuts_Goal_greatest,
};

// The calls are for n items and k pieces. All but the plain method rely on the quadrangle inequality.
enum class Method {
  plain = cuts_Method_plain,                            // O(k n^2) calls
  divide_and_conquer = cuts_Method_divide_and_conquer,  // O(k n log n) calls
  penalty_search = cuts_Method_penalty_search,          // O(n log n) calls for each of up to 64 or 80 penalties
};

// How short and how long a piece may be, in items and inclusive, as in Limits{150, 300}. A stretch
// that's within them is allowed, and the inequality only concerns those.
struct Limits {
  std::int64_t shortest = 1;
  std::int64_t longest = std::numeric_limits<std::int64_t>::max();

  static Limits at_least(std::int64_t shortest) { return {shortest}; }
  static Limits at_most(std::int64_t longest) { return {1, longest}; }
};

// How hard to look for a violation of the quadrangle inequality.
class Check {
 public:
  // Finds one if there is one, in one call at most for each allowed stretch.
  static Check full() { return Check(cuts_Check_full); }
  // Tests random quadrangles, in four calls each. It's a full check if that takes no more calls.
  static Check sample(std::int64_t quadrangles, std::uint64_t seed = 0) {
    if (quadrangles < 0) throw std::invalid_argument("the number of quadrangles can't be negative");
    Check check(cuts_Check_sample);
    check.check_.sample = {quadrangles, seed};
    return check;
  }
  // Takes the inequality on trust.
  static Check skip() { return Check(cuts_Check_skip); }

  cuts_Check to_c() const { return check_; }

 private:
  explicit Check(std::uint8_t kind) { check_.kind = kind; }
  cuts_Check check_{};
};

// Four positions a < b < c < d for which cost(a, c) + cost(b, d) > cost(a, d) + cost(b, c). If the
// call asked for the greatest total, the left side is smaller instead.
struct Violation {
  std::int64_t a, b, c, d;
};

// What's known about the quadrangle inequality.
enum class Verdict {
  holds = cuts_Verdict_holds,      // for all of this sequence's allowed stretches
  assumed = cuts_Verdict_assumed,  // No violation was found, but not every quadrangle was tested.
  violated = cuts_Verdict_violated,
};

struct Solution {
  // Piece i holds the items from bounds[i] to bounds[i + 1] - 1. So the list begins with 0 and ends
  // with the length, and the cuts are in between.
  std::vector<std::int64_t> bounds;
  // The sum of the pieces' costs, which may need more than 64 bits.
  Wide wide_total;
  // The method that found the pieces, which is the plain one if there's a violation.
  Method method;
  Verdict verdict;
  // Present exactly when the verdict is `violated`.
  std::optional<Violation> violation;
  // The calls of the cost function that the checker made.
  std::int64_t checking_calls;
  // The calls of the cost function that it took to find the pieces and add them up.
  std::int64_t solving_calls;

  // Throws std::overflow_error if the total only fits in wide_total.
  std::int64_t total() const { return detail::narrow(wide_total, "the total doesn't fit in 64 bits"); }
};

// What a check by itself returns. The fields are those of a Solution.
struct Report {
  Verdict verdict;
  std::optional<Violation> violation;
  std::int64_t checking_calls;
};

// The refusal of a call whose pieces can't add up to the length and all be within the limits. Its message is
// a copy of cuts.stet's, as are the other refusals' in detail::refuse.
class NothingFits : public std::invalid_argument {
 public:
  NothingFits() : std::invalid_argument("that many pieces within the limits can't add up to the length") {}
};

namespace detail {

// A cost function of any type. This is the context that the library passes to cuts_Costs_cost.
struct Callback {
  std::int64_t (*call)(void *function, std::int64_t begin, std::int64_t end);
  void *function;
};

template <class Cost>
std::int64_t call_cost(void *function, std::int64_t begin, std::int64_t end) {
  auto cost = (*static_cast<Cost *>(function))(begin, end);
  static_assert(std::is_integral_v<decltype(cost)> && sizeof cost <= 8,
                "the cost function has to return a whole number of at most 64 bits");
  return narrow(cost, "a cost doesn't fit in a signed 64-bit number");
}

// Owns all that one call of the library allocates, including its result. So nothing leaks if the
// cost function throws.
class Call {
 public:
  Call() = default;
  Call(const Call &) = delete;
  Call &operator=(const Call &) = delete;
  ~Call() { cuts_free_heap(&heap_); }

  template <class Body>
  void run(Body body) {
    cuts_TryStatus status = cuts_TRY(&heap_, body());
    if (status == cuts_OUT_OF_MEMORY) throw std::bad_alloc();
    if (status != cuts_RETURNED) throw std::runtime_error(cuts_stopped());
  }

 private:
  cuts_Heap heap_{};
};

// The C header gives a refusal without its text. So these messages, and that of NothingFits, are copies of
// those in cuts.stet's Refusal. Change them together.
[[noreturn]] inline void refuse(cuts_Refusal refusal) {
  switch (refusal) {
    case cuts_Refusal_length_out_of_range:
      throw std::invalid_argument("the length has to be from 1 to " + std::to_string(cuts_max_length));
    case cuts_Refusal_pieces_out_of_range:
      throw std::invalid_argument("the number of pieces has to be from 1 to the length");
    case cuts_Refusal_bad_limits:
      throw std::invalid_argument("the shortest piece has to be from 1 to the longest");
    case cuts_Refusal_nothing_fits:
      throw NothingFits();
  }
  throw std::logic_error("cuts.hpp is older than the library");
}

inline std::optional<Violation> violation_of(const cuts_Verdict &verdict) {
  if (verdict.kind != cuts_Verdict_violated) return std::nullopt;
  return Violation{verdict.violated.a, verdict.violated.b, verdict.violated.c, verdict.violated.d};
}

inline Solution from_c(const cuts_Solution &solution) {
  return {
      {solution.bounds.data, solution.bounds.data + solution.bounds.size},
      static_cast<std::int64_t>(solution.total.high) * (Wide{1} << 64) + solution.total.low,
      static_cast<Method>(solution.method),
      static_cast<Verdict>(solution.verdict.kind),
      violation_of(solution.verdict),
      solution.checking_calls,
      solution.solving_calls,
  };
}

inline Report from_c(const cuts_Report &report) {
  return {static_cast<Verdict>(report.verdict.kind), violation_of(report.verdict), report.checking_calls};
}

// Calls one of the library's exports, and returns its answer or throws its refusal. `call_export` is given
// the context that leads to `cost`, and `failed` is the `kind` that marks a refusal in what it returns.
template <class Cost, class CallExport>
auto call_library(Cost &cost, int failed, CallExport call_export) {
  // Callback needs an object to point to, and `cost` may be a function or a constant.
  auto ask = [&](std::int64_t begin, std::int64_t end) { return cost(begin, end); };
  Callback callback{call_cost<decltype(ask)>, &ask};
  Call call;
  decltype(call_export(&callback)) answer;
  call.run([&] { answer = call_export(&callback); });
  if (answer.kind == failed) detail::refuse(answer.failed);
  return detail::from_c(answer.ok);  // This copies the answer before `call` frees it.
}

}  // namespace detail

// Cuts `length` items into exactly `pieces` pieces within the limits, at the least or the greatest total.
//
// cost(begin, end) returns the cost of the items from begin to end - 1, and always the same one for
// the same stretch. It's only called with 0 <= begin < end <= length and end - begin within the
// limits, on the caller's thread. Whatever it throws is passed on.
//
// Throws std::invalid_argument unless 1 <= pieces <= length <= cuts_max_length and
// 1 <= shortest <= longest. Otherwise it throws NothingFits if there are no such pieces.
template <class Cost>
Solution solve(Goal goal, std::int64_t length, std::int64_t pieces, Cost &&cost, Method method, Limits limits,
               Check check = Check::full()) {
  cuts_Options options{static_cast<cuts_Method>(method), check.to_c(), {true, {limits.shortest, limits.longest}},
                       static_cast<cuts_Goal>(goal)};
  return detail::call_library(cost, cuts_SolutionOrRefusal_failed,
                              [&](cuts_Context context) { return cuts_solve(length, pieces, &options, context); });
}

template <class Cost>
Solution solve(Goal goal, std::int64_t length, std::int64_t pieces, Cost &&cost, Method method,
               Check check = Check::full()) {
  return cuts::solve(goal, length, pieces, cost, method, Limits{}, check);
}

// With no goal, it's the least total.
template <class Cost>
Solution solve(std::int64_t length, std::int64_t pieces, Cost &&cost, Method method, Limits limits,
               Check check = Check::full()) {
  return cuts::solve(Goal::least, length, pieces, cost, method, limits, check);
}

template <class Cost>
Solution solve(std::int64_t length, std::int64_t pieces, Cost &&cost, Method method, Check check = Check::full()) {
  return cuts::solve(length, pieces, cost, method, Limits{}, check);
}

// Makes the check that `solve` would, without cutting anything.
//
// Throws std::invalid_argument unless 1 <= length <= cuts_max_length and 1 <= shortest <= longest.
template <class Cost>
Report check_inequality(Goal goal, std::int64_t length, Cost &&cost, Limits limits, Check check = Check::full()) {
  cuts_Limits c_limits{limits.shortest, limits.longest};
  cuts_Check c_check = check.to_c();
  return detail::call_library(cost, cuts_ReportOrRefusal_failed, [&](cuts_Context context) {
    return cuts_check_inequality_for(static_cast<cuts_Goal>(goal), length, &c_limits, &c_check, context);
  });
}

template <class Cost>
Report check_inequality(Goal goal, std::int64_t length, Cost &&cost, Check check = Check::full()) {
  return cuts::check_inequality(goal, length, cost, Limits{}, check);
}

// With no goal, it's the inequality for the least total.
template <class Cost>
Report check_inequality(std::int64_t length, Cost &&cost, Limits limits, Check check = Check::full()) {
  return cuts::check_inequality(Goal::least, length, cost, limits, check);
}

template <class Cost>
Report check_inequality(std::int64_t length, Cost &&cost, Check check = Check::full()) {
  return cuts::check_inequality(length, cost, Limits{}, check);
}

}  // namespace cuts

// Only the library calls this, so without `used` the compiler would leave it out.
extern "C" __attribute__((used)) inline std::int64_t cuts_Costs_cost(void *context, std::int64_t begin,
                                                                     std::int64_t end) {
  auto *callback = static_cast<cuts::detail::Callback *>(context);
  return callback->call(callback->function, begin, end);
}
