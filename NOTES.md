# Notes

## Open questions about the spec
None.

## Rules that must always hold
A stretch is *allowed* if it's inside the sequence, isn't empty, and is within any limits that the call
gives. The inequality only concerns quadrangles whose four stretches are all allowed. It's the other
way round in a call that asks for the greatest total. Every rule holds whichever total I ask for.

1. I get exactly the number of pieces that I asked for, all of them allowed, even when costs tie or the
   inequality is false. I'm told that nothing fits only when nothing does.
2. The total that I'm given is what those pieces really cost, however large the costs are.
3. No other k allowed pieces total less than the plain method's answer, or more if I ask for the
   greatest total. That's so of every method's answer if the inequality holds.
4. A reported violation is real, and the answer that comes with it is the plain method's.
5. The full check never misses a violation.
6. My cost function is only asked about allowed stretches, and never by a call that's refused.
7. The call counts are the calls that my cost function really got.
8. A fast method keeps to README.md's limit on its calls, even if the inequality is false. Limits on the
   pieces at most double that limit.
9. The check alone gives the verdict, violation and count of checking calls that cutting would.
10. A call that doesn't ask for the greatest total gets the least. That choice being there doesn't change
    its cuts, verdict, violation, call counts or speed.
11. If the small caller exits with 0, its input was n, k and exactly n whole numbers, and all of the answer
    for those very numbers was written. It never takes input of that form for bad input.

## Other rules
- An empty sequence is refused, even for zero pieces. C++ gets `std::invalid_argument` for any refusal,
  and a class derived from that if nothing fits.
- Limits that allow every stretch give the same cuts, verdict and call counts as no limits.
- When several partitions tie, the methods may return different ones. Each always returns the same one.
- The check that's asked for is made even for the plain method, and stops at its first violation.
- Nothing is remembered between calls, so a violation only affects the call that found it.
- `solving_calls` includes one call for each piece of the answer, to add up the total.
- A sample tests the same quadrangles for the same length, limits and seed. If the limits leave no
  quadrangle, a sample that's too small to become a full check makes no calls, and says `assumed`.
- The small caller treats bad limits, a limit that isn't a 64-bit whole number and a third limit as
  errors, with exit status 1. `--greatest` anywhere but first is such an error.
- The small caller reads to the end of its input before it answers, so at a terminal I end with Ctrl-D.
  Input that can't be read to its end is an error.
- If the small caller's output fails partway, what it had already written stays there.
- Whatever the cost function throws is passed on. An unsigned cost above 2^63 - 1 is a
  `std::overflow_error`, a cost that isn't a whole number doesn't compile, and a failed allocation is a
  `std::bad_alloc` that leaks nothing, unless the call can finish without that memory. Any other stop
  of the library is a `std::runtime_error`.
