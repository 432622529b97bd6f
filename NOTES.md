# Notes

## Open questions about the spec
None.

## Rules that must always hold
A stretch is *allowed* if it's inside the sequence, isn't empty, and is within any limits that the call
gives. The inequality only concerns quadrangles whose four stretches are all allowed. A call gets the
least total unless it asks for the greatest, and then the inequality is the other way round. Every rule
holds for either total.

1. I get exactly the number of pieces that I asked for, all of them allowed, even when costs tie or the
   inequality is false. I'm told that nothing fits only when nothing does.
2. The total that I'm given is what those pieces really cost, however large the costs are.
3. No other k allowed pieces have a better total than the plain method's answer. That's so of every
   method's answer if the inequality holds.
4. A reported violation is real, and the answer that comes with it is the plain method's.
5. The full check never misses a violation.
6. My cost function is only asked about allowed stretches, and never by a call that's refused.
7. The call counts are the calls that my cost function really got. So `solving_calls` includes one for
   each piece of the answer, to add up the total.
8. A fast method keeps to README.md's bound on its calls, even if the inequality is false. That bound
   ends once a violation is found, since the plain method then runs instead.
9. The check alone gives the verdict, violation and count of checking calls that cutting would.
10. The small caller only exits with 0 if it read its input to the end, that input was n, k and exactly
    n whole numbers, and all of the answer for those very numbers was written. It never takes input of
    that form for bad input.

## Other rules
- When several partitions tie, the methods may return different ones. Each always returns the same one.
- The check that's asked for is made even for the plain method, and stops at its first violation.
- Nothing is remembered between calls, so a violation only affects the call that found it.
- A sample tests the same quadrangles for the same length, limits and seed. If the limits leave no
  quadrangle, a sample that's too small to become a full check makes no calls, and says `assumed`.
- Whatever the cost function throws is passed on. An unsigned cost above 2^63 - 1 is a
  `std::overflow_error`, a cost that isn't a whole number doesn't compile, and a failed allocation is a
  `std::bad_alloc` that leaks nothing, unless the call can finish without that memory. Any other stop
  of the library is a `std::runtime_error`.
- The small caller treats bad limits, a limit that isn't a 64-bit whole number and a third limit as
  errors, with exit status 1. `--greatest` anywhere but first is such an error.
- The small caller doesn't answer until its input ends, so at a terminal I end with Ctrl-D.
- If the small caller's output fails partway, what it had already written stays there.
