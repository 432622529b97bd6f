# Notes

## Open questions about the spec
- **How hard should the checker look?** Only a look at every stretch can show that the inequality
  holds, and that takes n(n+1)/2 calls, far more than the fast methods do. So the caller chooses a
  full check, a sample or none. The default is the full check, since these are reference answers.
- **What if the inequality is false, and a sample or a skipped check misses that?** The fast
  method's answer is returned, marked `assumed`. It has the right number of pieces and its true
  total, but may not be the cheapest. That also lets a coach see whether a test defeats a shortcut.
  The alternative is to refuse such a call, or to fall back when a method's own choices look out of order.
- **Should a violation be reported when the plain method can't finish?** The spec asks for both, so a call
  only returns once the plain method has. That's 16 s for n = 20,000 and k = 10, and would be half a day
  for a million items. The alternative is a limit on calls, past which just the violation is returned.

## Rules that must always hold
1. I get exactly the number of pieces that I asked for, none of them empty, even when costs tie.
2. The total that I'm given is what those pieces really cost, however large the costs are.
3. The plain method's answer is the cheapest. So is every method's if the inequality holds.
4. A reported violation is real, and the answer that comes with it is the plain method's.
5. The full check never misses a violation.
6. My cost function is only asked about nonempty stretches inside my sequence.
7. The call counts are the calls that my cost function really got.
8. A fast method keeps to README.md's limit on its calls, even if the inequality is false.

## Other rules
- An empty sequence is refused, even for zero pieces. C++ gets `std::invalid_argument` for any refusal.
- When several partitions tie, the methods may return different ones. Each always returns the same one.
- The check that's asked for is made even for the plain method, and stops at its first violation.
- Nothing is remembered between calls, so a violation only affects the call that found it.
- `solving_calls` includes one call for each piece of the answer, to add up the total.
- A sample tests the same quadrangles for the same length and seed.
- Whatever the cost function throws is passed on. An unsigned cost above 2^63 - 1 is a
  `std::overflow_error`, a cost that isn't a whole number doesn't compile, and a failed allocation is a
  `std::bad_alloc` that leaks nothing. Any other stop of the library is a `std::runtime_error`.
