// Reads n, k and then n numbers, and cuts them into k pieces by each method. A piece costs the
// square of its sum, which keeps the quadrangle inequality as long as no number is negative.
//
// The optional arguments are --greatest, which asks for the greatest total, then the shortest piece, and
// then the longest. If nothing fits, it prints NIE.
#include <unistd.h>

#include <cctype>
#include <charconv>
#include <cstdio>
#include <cstring>
#include <iostream>

#include "cuts.hpp"

static const char bad_input[] = "expected n, k and then n whole numbers";

static std::int64_t read_number() {
  std::int64_t number;
  if (!(std::cin >> number)) throw std::invalid_argument(bad_input);
  // >> stops wherever the digits do, even in the middle of a word such as 1e9.
  if (!std::cin.eof() && !std::isspace(std::cin.rdbuf()->sgetc())) throw std::invalid_argument(bad_input);
  return number;
}

static void read_end() {
  if (char extra; std::cin >> extra) throw std::invalid_argument(bad_input);
  // std::cin takes a failed read for the end of the input.
  if (std::ferror(stdin)) throw std::runtime_error("the input couldn't be read");
}

static std::int64_t parse_limit(const char *text) {
  std::int64_t limit;
  const char *end = text + std::strlen(text);
  auto [stop, error] = std::from_chars(text, end, limit);
  if (error != std::errc{} || stop != end) throw std::invalid_argument("a limit has to be a 64-bit whole number");
  return limit;
}

static void print(const char *name, const cuts::Solution &solution) {
  auto total = solution.total();
  std::cout << name << ": total " << total << ", bounds";
  for (auto bound : solution.bounds) std::cout << ' ' << bound;
  std::cout << ", " << solution.checking_calls << " + " << solution.solving_calls << " calls\n";
  if (solution.violation) {
    auto [a, b, c, d] = *solution.violation;
    std::cout << "  violation at " << a << ' ' << b << ' ' << c << ' ' << d << ", so the plain method was used\n";
  }
}

// A failed write doesn't always show in std::cout, and a network disk may only report one on closing.
static void close_output() {
  if (!std::cout.flush() || std::ferror(stdout) || close(STDOUT_FILENO) != 0) {
    throw std::runtime_error("the answer couldn't be written");
  }
}

static void answer(int count, char **arguments) try {
  auto goal = cuts::Goal::least;
  if (count > 1 && std::strcmp(arguments[1], "--greatest") == 0) {
    goal = cuts::Goal::greatest;
    count--;
    arguments++;
  }

  if (count > 3) throw std::invalid_argument("expected at most [--greatest] [shortest [longest]], in that order");
  cuts::Limits limits;
  if (count > 1) limits.shortest = parse_limit(arguments[1]);
  if (count > 2) limits.longest = parse_limit(arguments[2]);

  auto length = read_number();
  auto pieces = read_number();
  std::vector<cuts::Wide> sums{0};
  for (std::int64_t i = 0; i < length; i++) sums.push_back(sums.back() + read_number());
  read_end();

  auto cost = [&](std::int64_t begin, std::int64_t end) {
    cuts::Wide sum = sums[end] - sums[begin];
    std::int64_t square;
    if (__builtin_mul_overflow(sum, sum, &square)) throw std::overflow_error("a piece's sum is too large to square");
    return square;
  };

  print("plain", cuts::solve(goal, length, pieces, cost, cuts::Method::plain, limits));
  print("divide and conquer", cuts::solve(goal, length, pieces, cost, cuts::Method::divide_and_conquer, limits));
  print("penalty search", cuts::solve(goal, length, pieces, cost, cuts::Method::penalty_search, limits));
} catch (const cuts::NothingFits &) {
  std::cout << "NIE\n";
}

int main(int count, char **arguments) try {
  answer(count, arguments);
  close_output();
} catch (const std::exception &error) {
  std::cerr << "example: " << error.what() << '\n';
  return 1;
}
