// Has each allocation of a call fail in turn. It's a program of its own because it replaces the allocators.
#include "cuts.hpp"
#include "expect.hpp"

using cuts::Check;
using cuts::Method;

// How many allocations succeed before one fails. If it's negative, none fails.
static long allocations_left = -1;
static long blocks_in_use = 0;

static bool should_fail() { return allocations_left-- == 0; }

static void *counted(void *block) {
  blocks_in_use += block != nullptr;
  return block;
}

static void *allocate(size_t size) { return should_fail() ? nullptr : counted(std::malloc(size)); }
static void *allocate_zeros(size_t size) { return should_fail() ? nullptr : counted(std::calloc(size, 1)); }
static void *resize(void *block, size_t size) {
  if (!block) return allocate(size);
  return should_fail() ? nullptr : std::realloc(block, size);
}

static void release(void *block) {
  blocks_in_use -= block != nullptr;
  std::free(block);
}

// cuts.hpp allocates too, when it copies the bounds.
void *operator new(size_t size) {
  if (void *block = allocate(size)) return block;
  throw std::bad_alloc();
}

void operator delete(void *block) noexcept { release(block); }
void operator delete(void *block, size_t) noexcept { release(block); }

// Makes the call with each of its allocations failing in turn. It has to throw std::bad_alloc or give its
// usual answer, and leak nothing. Returns how many of the failures still gave an answer.
template <class Solve>
static long failures_survived(Solve solve) {
  const auto expected = solve();
  const long blocks_before = blocks_in_use;
  auto expect_usual_answer = [&] {
    auto solution = solve();
    EXPECT(solution.bounds == expected.bounds && solution.wide_total == expected.wide_total);
  };

  long survived = 0;
  for (long allowed = 0;; allowed++) {
    allocations_left = allowed;
    bool has_thrown = throws<std::bad_alloc>(expect_usual_answer);
    bool has_failed = allocations_left < 0;
    allocations_left = -1;
    EXPECT(has_failed || !has_thrown);
    EXPECT(blocks_in_use == blocks_before);
    expect_usual_answer();  // The next call is none the worse for it.

    if (!has_failed) {
      EXPECT(allowed > 1);  // Otherwise only the copy has failed, and nothing in the library.
      return survived;
    }
    survived += !has_thrown;
  }
}

static void each_failure_is_a_bad_alloc(Method method) {
  for (auto check : {Check::full(), Check::sample(10), Check::skip()}) {
    for (auto cost : {squared_length, minus_squared_length}) {
      EXPECT(failures_survived([&] { return cuts::solve(600, 7, cost, method, check); }) == 0);
    }
  }
}

// Penalty search frees many small rows here, and Stet's runtime then asks for a block to list them
// in. It does without that block if it has to, so one failure may leave the answer as it was.
static void each_failure_within_limits_is_harmless(Method method) {
  EXPECT(failures_survived([&] { return cuts::solve(600, 7, squared_length, method, {70, 110}, Check::skip()); }) <= 1);
}

int main() {
  static const cuts_Allocator allocator{allocate, allocate_zeros, resize, release};
  cuts_use_allocator(&allocator);

  for (auto method : all_methods) {
    each_failure_is_a_bad_alloc(method);
    each_failure_within_limits_is_harmless(method);
  }
}
