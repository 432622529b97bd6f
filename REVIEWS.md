# Reviews

## 2027-01-07, at f27d09e
I found no bug in the library, and a small one in the small caller.

### Bug: the small caller misreads a last item that isn't a plain whole number
- **Input:** `echo 3 2  1 2 1e9 | dist/example`
- **Right answer:** the error "expected n, k and then n whole numbers" and exit status 1, which is what
  `1e9` gets in any other place, as in `3 2  1e9 2 1`. Read as a billion, it would give a total of
  1000000000000000009 with bounds 0 2 3.
- **What it did:** all three methods print `total 10, bounds 0 1 3`, and it exits with 0. That's the
  answer for the items 1 2 1, given with no warning. A last item of `1,000` is taken as 1 too, and
  `3.9` as 3.

### For the owner to decide
These look deliberate, but could hurt a coach.
- **A sample can miss the one stretch that matters.** Take n = 100,000, k = 3 and the squared length as
  the cost, less 10¹¹ for the stretch from 777 to 54,321. With a sample of a million, both fast methods
  give 3,333,333,334, marked `assumed`, though cutting at that stretch gives -95,045,865,294.
  README.md warns of this.
- **A violation is only reported once the plain method has finished.** With n = 20,000, k = 10, squared
  sums and one negative item, the check had it after 10 calls, and penalty search returned after
  1.6 billion calls and 14 s. README.md warns of this, and offers the check alone.
- **A cost function that changes its answers can still be told `holds`.** I added a little random noise
  to each call. The methods gave 2206, 2214 and 2209. README.md says that nothing checks this.
- **The small caller ignores items after the nth.** `3 2  1 2 3 4 5` is answered as `3 2  1 2 3`.

### What I tried
All of it was from C++, against a release build.
- 1.35 million random solves of up to 70 items, compared with my own dynamic program and with trying
  every quadrangle. They covered both goals, every method and check, limits, many ties, one cost off by
  one, and both ends of the 64-bit range. Totals, verdicts, call counts, "nothing fits", the check alone
  and mirrored costs all agreed.
- 200,000 calls with no goal, on this build and the one from before the greatest total. The answers and
  call counts were the same, and four large workloads were as fast, within this machine's noise.
- A million items with k from 1 to n, with loose and tight limits, and with all costs tied. The slowest
  penalty search took 3.4 s. Two billion items with two or more pieces were a `std::bad_alloc` on 24 GB.
- Calls from static constructors and destructors, threads, a stack of the caller's own, and a cost
  function that catches what its own call of the library throws. A million calls and 20,000 throws
  leaked nothing. On a 64 KB stack the fast methods throw, as README.md says they may.
- Building with `-static`, `-flto`, `-O0`, sanitizers and `#define int long long`, and running with
  an unlimited stack.
- The small caller on short, odd and overflowing input, and odd arguments.
