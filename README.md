# cuts
This is a library for C++ that gives reference answers to olympiad problems about cutting a sequence into
pieces. A coach writes the cost of a piece, and the library finds the k nonempty pieces with the least
total cost. You may also limit how short and how long a piece can be, or ask for the greatest total.

The well-known fast methods for these problems are only right if the costs keep the quadrangle
inequality, and it's easy to believe that wrongly. So the library checks the inequality first. If it
finds a violation, it tells you where, and uses a slower method that's right for any costs.

## A first example
Your program keeps the data. It gives the library the number of items n, the number of pieces k, and a
function that returns the whole-number cost of any stretch of items. This one cuts eight numbers into
three pieces, each of which costs the square of its sum. Save it as mine.cpp in this folder:
```cpp
#include <iostream>
#include "cuts.hpp"

int main() {
  std::vector<long long> sums{0, 3, 4, 8, 9, 14, 23, 25, 31};  // of 3 1 4 1 5 9 2 6
  auto cost = [&](int begin, int end) {  // of the items from begin to end - 1
    return (sums[end] - sums[begin]) * (sums[end] - sums[begin]);
  };

  auto solution = cuts::solve(8, 3, cost, cuts::Method::penalty_search);
  std::cout << solution.total() << '\n';                        // 341
  for (auto bound : solution.bounds) std::cout << bound << ' ';  // 0 4 6 8
  if (auto v = solution.violation) std::cout << v->a << ' ' << v->b << ' ' << v->c << ' ' << v->d;
}
```
You need `stet`, and gcc on Linux. Build the library once:
```sh
stet release hosts/c.stet --lib c --name cuts -o dist/c
cc -O2 -c dist/c/cuts_rt.c -o dist/c/cuts_rt.o
```
Then build your program and run it:
```sh
c++ -std=c++17 -O2 -Ihosts/cpp -Idist/c mine.cpp dist/c/cuts_rt.o dist/c/libcuts.a -pthread -o dist/mine
dist/mine
```
It prints the total, 341, and then the bounds 0 4 6 8, so the pieces are 3 1 4 1, then 5 9, and then 2 6.
It prints no violation, because these costs keep the inequality.

The cost function has to give the same answer whenever it's asked about the same stretch. Any signed
64-bit cost will do, since sums are worked out in 128 bits.

| The solution's | Is |
|-|-|
| `bounds` | 0, the k - 1 cuts, and n. Piece i is the stretch from `bounds[i]` to `bounds[i + 1]`. |
| `total()` | The sum of the pieces' costs. It throws if that needs over 64 bits, and `wide_total` always has it. |
| `verdict` | Whether the inequality `holds`, is `violated`, or is only `assumed`. |
| `violation` | The four positions, if it's `violated`. |
| `method` | The method that was really used. |
| `checking_calls`, `solving_calls` | How often the checker and the method called your function. |

## The three methods
The plain method is dynamic programming, and is right for any costs. Divide and conquer and penalty search
are the fast methods. They rely on the quadrangle inequality, which says that for all positions
a < b < c < d,

    cost(a, c) + cost(b, d) <= cost(a, d) + cost(b, c)

A *violation* is four positions for which that's false. The table's times are from one core, with a cost
function as cheap as the one above.

| `cuts::Method::` | Calls | Memory | For example |
|-|-|-|-|
| `plain` | O(k n²) | O(k n) | n = 3,000 and k = 40 in 1.2 s |
| `divide_and_conquer` | O(k n log n) | O(k n) | n = 100,000 and k = 200 in 2.5 s |
| `penalty_search` | O(n log n) for each of up to 64 penalties | O(n) | n = 1,000,000 and k = 12,345 in 1.6 s |

## Checking the inequality
The optional last argument of `cuts::solve` says how hard to look for a violation.

| `cuts::Check::` | Calls | If it finds none |
|-|-|-|
| `full()`, the default | One for each stretch. That's n(n + 1)/2, or 1.5 s for n = 20,000 | The inequality `holds`. |
| `sample(count, seed)` | 4 for each of `count` random quadrangles | It's `assumed`, unless a full check was no dearer and was made instead. |
| `skip()` | None | It's `assumed`. |

**If the verdict is `assumed`, a fast method's answer is only the best if the inequality really
holds.** A sample easily misses a fault that's confined to a few stretches, and ordinary data can have
one. Say that a piece costs the square of its sum, with n = 3,000 and k = 300. Counting from 0, item i is
1 + (i² mod 9), but item 1,800 is -50. That one negative item slips past `sample(1000)`, and penalty search
gives 401,680, marked `assumed`, when the least total is 401,676. The full check finds a violation at
0 1 1800 1801. So use the full check for a reference answer whenever you can afford it.

A violation in a long sequence costs you the plain method's time and its O(k n) memory. With n = 40,000,
k = 20,000, squared sums and pieces of 1 to 3 items, penalty search takes 5 MB, but one negative item
makes that about 770 MB. If you can't spare the time or the memory, make the check alone.
`cuts::check_inequality(n, cost)` returns the `verdict`, `violation` and `checking_calls` that cutting
would, and takes optional limits and a `Check` after the cost.

## Limits on a piece's length
Give `cuts::Limits` after the method and before any check, in items and inclusive. A stretch within them
is *allowed*, and with no limits every stretch is. If k allowed pieces can't cover the sequence, the call
throws `cuts::NothingFits`. This example then prints NIE, which is Polish for "no":
```cpp
try {
  auto solution = cuts::solve(n, k, cost, method, cuts::Limits{150, 300});
  std::cout << solution.total() << '\n';
} catch (const cuts::NothingFits &) {
  std::cout << "NIE\n";
}
```
For one limit alone, write `cuts::Limits::at_least(150)` or `cuts::Limits::at_most(300)`. Every piece
that you get is allowed, and your function is never asked about a stretch that isn't. The inequality
only concerns quadrangles whose four stretches are all allowed, so a sample only draws those, and the full
check makes one call for each allowed stretch. Limits that allow every stretch give the same cuts, verdict
and call counts as no limits.

With limits, the plain method makes at most k calls for each allowed stretch. Penalty search may try 80
penalties if the longest is below n, and starts from the fewest and the most pieces that fit, which it
finds by divide and conquer in O(n log n) calls. For n = 100,000, k = 500 and limits of 150 to 300,
divide and conquer takes 0.5 s and penalty search 0.2 s, each with a full check.

## The greatest total
Give `cuts::Goal::greatest` as the first argument, and the scores just as the task states them. It works
with every method, every check and any limits. The default is `cuts::Goal::least`.
```cpp
auto solution = cuts::solve(cuts::Goal::greatest, n, k, score, method);
auto report = cuts::check_inequality(cuts::Goal::greatest, n, score);
```
The total is the sum of your scores, and the inequality is the other way round:

    cost(a, c) + cost(b, d) >= cost(a, d) + cost(b, c)

The checks, the verdict and the fast methods then go by this one, and a violation is four positions
where the left side is strictly smaller. The refusals and the bounds on calls are the same.

## Calls that are refused
A refusal is a `std::invalid_argument`, and asks for no cost. The first of these that applies is given:
1. n isn't from 1 to 2³¹ - 1. So an empty sequence is refused, even for zero pieces.
2. k isn't from 1 to n.
3. The shortest is below 1, or the longest is below the shortest. The longest may be above n.
4. Nothing fits, since k times the shortest is over n, or k times the longest is under n. Only this one
   is a `cuts::NothingFits`, which derives from `std::invalid_argument`.

The check alone is only refused for the first and the third.

## The small caller
hosts/cpp/example.cpp is a small program that compares the methods, with the square of a piece's sum as
its cost. It reads n, k and n numbers, and takes `--greatest`, then the shortest piece and then the longest
as optional arguments. Once the library is built, you can run these:
```sh
c++ -std=c++17 -O2 -Idist/c hosts/cpp/example.cpp dist/c/cuts_rt.o dist/c/libcuts.a -pthread -o dist/example
echo 8 3  3 1 4 1 5 9 2 6 | dist/example      # every method's total is 341
echo 8 3  3 1 4 -9 5 9 2 6 | dist/example     # a violation at 0 1 3 4, and a total of 149
echo 8 3  3 1 4 1 5 9 2 6 | dist/example 1 3  # every method's total is 353
echo 8 3  3 1 4 1 5 9 2 6 | dist/example 1 2  # NIE
echo 8 3  3 1 4 1 5 9 2 6 | dist/example --greatest  # a violation at 0 1 2 3, and a total of 739
```
Each number is an optional `+` or `-` and then decimal digits, and fits in a signed 64-bit number. White
space separates them, and nothing else may follow the nth item. Any other input is an error, which is a
message on standard error and exit status 1, and nothing goes to standard output. An answer that can't
be written in full is an error too, even if it's NIE. A pipe that nobody reads ends it by SIGPIPE, as it
does any command.

A cost has 64 bits, and is the square of a sum here. So the items are small enough if the total
fits in a signed 64-bit number and every allowed stretch, in a best answer or not, has a sum from
-3,037,000,499 to 3,037,000,499. Beyond that you get the right answer or an error. A limit on the
longest piece can help: 1,000 items of 4,000,000 with k = 100 are an error with no limits, but are
answered with the limits `1 700`.

## What's proved
These hold of the functions that cuts.hpp calls, for every length, number of pieces, pair of limits,
method, check and goal. They assume that your cost function returns and keeps to its answers, and that
the call doesn't run out of memory or stack. For the greatest total, the inequality is the reversed one.
- A call gives exactly k allowed pieces that cover the sequence, even if costs tie or the inequality
  is false. It's refused only for one of the four reasons above. It can't loop forever.
- You're told that nothing fits exactly when n, k and the limits are valid, and no k allowed pieces
  cover the sequence.
- The total is the sum of those pieces' costs.
- No sum in the library overflows and no index is out of range, whatever 64-bit costs you give. Only
  the count of calls could overflow, after 2⁶³ calls.
- The answer is the best if the plain method was used, the check was full or the inequality holds. That
  is, no other k allowed pieces total less, or more if you asked for the greatest. So all methods agree
  on the total whenever the inequality holds.
- A reported violation is real, and its four stretches are allowed. The answer that comes with it is
  the best, and is marked as the plain method's. Any other answer is marked with the method that
  you asked for.
- A verdict of `holds` is true, and the full check always gives that or a violation.
- Unless a violation is found, a fast method makes few solving calls, even if the inequality is false.
  With L as log₂ n rounded up, divide and conquer makes at most k n (L + 2), and penalty search at most
  100 n (L + 2), or 200 n (L + 2) if the limits rule out any stretch. The check's calls are extra. If
  it does find a violation, the plain method runs instead, and these bounds don't apply.
- Your function is only asked about allowed stretches with 0 <= begin < end <= n, and never by a call
  that's refused.
- Every call of your function is counted once: in `checking_calls` until the check ends, and in
  `solving_calls` after it. So the counts are never too low. That they're never too high is only tested.
- The check alone is refused only for a bad length or bad limits. What's said above of verdicts,
  violations, overflow, the stretches that are asked about and the count of calls holds of it too.

The claims are on `solve` and `check_inequality_for` in hosts/c.stet, on `solve` and `check_inequality`
in cuts.stet, and on `ask` in src/sequence.stet. Their terms are defined in src/rules.stet, and
src/overflow.stet says why 128 bits are enough.

## What's checked at run time
Indexes and sums are still checked as the library runs, wherever the compiler doesn't see for itself
that they're safe. A failed check, or a lack of stack, would be a `std::runtime_error`. Nothing checks
that your function keeps to its answers.

## What's only tested
- All of hosts/cpp/cuts.hpp is only tested. The tests cover the exceptions, each allocation of a call
  failing in turn, the types of cost that mustn't compile, and calls from several threads.
- So is all of the small caller. Its tests cover its arguments, drawn input that's well formed or not,
  and reads and writes that fail partway.

These things about the library are tested too, and not proved:
- The plain method and the checks keep to the numbers of calls above, and penalty search usually needs
  far fewer than its bound.
- The check alone returns just what cutting would, and limits that allow every stretch change nothing.
- The greatest total gets the cuts, verdict and call counts that flipping every sign by hand would.
- The first three refusals come in the order above, and a sample becomes a full check when that's no dearer.
- The method that's named is the one that ran, so a violation gets the very cuts that the plain method gives.
- The full check's violation is in the shortest prefix that has one, and a sample finds several kinds of
  fault in a million items.
- A cost function that changes its answers still gets k allowed pieces.

The tests in tests/ also compare the answers with trying every partition and every quadrangle, within every
pair of limits on short sequences. The scripts in test/ build the library and the examples by the commands
above, and run the C++ tests against that build, with up to a million items and with costs from both ends
of the 64-bit range. `stet prove` checks the proofs, and `stet test --scripts` runs all of the tests.
