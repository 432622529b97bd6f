// Has each allocation of a call fail in turn. It's a program of its own because it replaces the allocators.
#include "cuts.hpp"
#include "expect.hpp"

using cuts::Check;
using cuts::Method;

// How many allocations succeed before one fails. If it's negative, none fails.
static long allocations_left = -1;
static long blocks_in_use = 0;

static bool should_fail() { return allocations_left-- == 0; }

static void *counted(void *block) {
  blocks_in_use += block != nullptr;
  return block;
}

static void *allocate(size_t size) { return should_fail() ? nullptr : counted(std::malloc(size)); }
static void *allocate_zeros(size_t size) { return should_fail() ? nullptr : counted(std::calloc(size, 1)); }
static void *resize(void *block, size_t size) {
  if (!block) return allocate(size);
  return should_fail() ? nullptr : std::realloc(block, size);
}

static void release(void *block) {
  blocks_in_use -= block != nullptr;
  std::free(block);
}

// cuts.hpp allocates too, when it copies the bounds.
void *operator new(size_t size) {
  if (void *block = allocate(size)) return block;
  throw std::bad_alloc();
}

void operator delete(void *block) noexcept { release(block); }
void operator delete(void *block, size_t) noexcept { release(block); }

template <class Cost>
static void each_failure_is_a_bad_alloc(const Cost &cost, Method method, Check check) {
  auto solve = [&] { return cuts::solve(600, 7, cost, method, check); };
  const auto expected = solve();
  const long blocks_before = blocks_in_use;

  for (long allowed = 0;; allowed++) {
    allocations_left = allowed;
    bool has_thrown = throws<std::bad_alloc>(solve);
    bool has_failed = allocations_left < 0;
    allocations_left = -1;
    EXPECT(has_thrown == has_failed);
    EXPECT(blocks_in_use == blocks_before);

    // The next call is none the worse for it.
    auto again = solve();
    EXPECT(again.bounds == expected.bounds && again.wide_total == expected.wide_total);

    if (!has_failed) {
      EXPECT(allowed > 1);  // Otherwise only the copy has failed, and nothing in the library.
      return;
    }
  }
}

// Penalty search frees many small rows here, and Stet's runtime then asks for a block to list them
// in. It does without that block if it has to, so one failure may leave the answer as it was.
static void each_failure_within_limits_is_harmless(Method method) {
  auto convex = [](std::int64_t begin, std::int64_t end) { return (end - begin) * (end - begin); };
  auto solve = [&] { return cuts::solve(600, 7, convex, method, {70, 110}, Check::skip()); };
  const auto expected = solve();
  const long blocks_before = blocks_in_use;

  long unnoticed = 0;
  for (long allowed = 0, has_failed = true; has_failed; allowed++) {
    allocations_left = allowed;
    bool has_thrown = throws<std::bad_alloc>([&] { EXPECT(solve().bounds == expected.bounds); });
    has_failed = allocations_left < 0;
    allocations_left = -1;
    EXPECT(has_failed || !has_thrown);
    EXPECT(blocks_in_use == blocks_before);
    unnoticed += has_failed && !has_thrown;
  }
  EXPECT(unnoticed <= 1);
}

int main() {
  static const cuts_Allocator allocator{allocate, allocate_zeros, resize, release};
  cuts_use_allocator(&allocator);

  auto convex = [](std::int64_t begin, std::int64_t end) { return (end - begin) * (end - begin); };
  auto concave = [&](std::int64_t begin, std::int64_t end) { return -convex(begin, end); };
  for (auto method : {Method::plain, Method::divide_and_conquer, Method::penalty_search}) {
    for (auto check : {Check::full(), Check::sample(10), Check::skip()}) {
      each_failure_is_a_bad_alloc(convex, method, check);
      each_failure_is_a_bad_alloc(concave, method, check);
    }
    each_failure_within_limits_is_harmless(method);
  }
}
