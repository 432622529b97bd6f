# Reviews

## 2027-01-07, at f27d09e
I found no bug in the library, and a small one in the small caller.

### Bug: the small caller misreads a last item that isn't a plain whole number
- **Input:** `echo 3 2  1 2 1e9 | dist/example`
- **Right answer:** the error "expected n, k and then n whole numbers" and exit status 1, which is what
  `1e9` gets in any other place, as in `3 2  1e9 2 1`. Read as a billion, it would give a total of
  1000000000000000009 with bounds 0 2 3.
- **What it did:** all three methods print `total 10, bounds 0 1 3`, and it exits with 0. That's the
  answer for the items 1 2 1, given with no warning. A last item of `1,000` is taken as 1 too, and
  `3.9` as 3.

### For the owner to decide
These look deliberate, but could hurt a coach.
- **A sample can miss the one stretch that matters.** Take n = 100,000, k = 3 and the squared length as
  the cost, less 10¹¹ for the stretch from 777 to 54,321. With a sample of a million, both fast methods
  give 3,333,333,334, marked `assumed`, though cutting at that stretch gives -95,045,865,294.
  README.md warns of this.
- **A violation is only reported once the plain method has finished.** With n = 20,000, k = 10, squared
  sums and one negative item, the check had it after 10 calls, and penalty search returned after
  1.6 billion calls and 14 s. README.md warns of this, and offers the check alone.
- **A cost function that changes its answers can still be told `holds`.** I added a little random noise
  to each call. The methods gave 2206, 2214 and 2209. README.md says that nothing checks this.
- **The small caller ignores items after the nth.** `3 2  1 2 3 4 5` is answered as `3 2  1 2 3`.

### What I tried
All of it was from C++, against a release build.
- 1.35 million random solves of up to 70 items, compared with my own dynamic program and with trying
  every quadrangle. They covered both goals, every method and check, limits, many ties, one cost off by
  one, and both ends of the 64-bit range. Totals, verdicts, call counts, "nothing fits", the check alone
  and mirrored costs all agreed.
- 200,000 calls with no goal, on this build and the one from before the greatest total. The answers and
  call counts were the same, and four large workloads were as fast, within this machine's noise.
- A million items with k from 1 to n, with loose and tight limits, and with all costs tied. The slowest
  penalty search took 3.4 s. Two billion items with two or more pieces were a `std::bad_alloc` on 24 GB.
- Calls from static constructors and destructors, threads, a stack of the caller's own, and a cost
  function that catches what its own call of the library throws. A million calls and 20,000 throws
  leaked nothing. On a 64 KB stack the fast methods throw, as README.md says they may.
- Building with `-static`, `-flto`, `-O0`, sanitizers and `#define int long long`, and running with
  an unlimited stack.
- The small caller on short, odd and overflowing input, and odd arguments.

## 2027-01-07, at 989bd14
A second review of the same code, which looked where the first didn't. I found no bug in the library.
The small caller's bug above is still there, and it isn't confined to the last item.

### Bug: the small caller reads one malformed item as two, in any place
- **Input:** `echo 3 2  10-20 5 7 | dist/example`
- **Right answer:** the error "expected n, k and then n whole numbers" and exit status 1, since `10-20`
  isn't a whole number.
- **What it did:** all three methods print `total 125, bounds 0 2 3`, and it exits with 0. That's the
  answer for the items 10 -20 5, so the 7 is lost with no warning. `3 2  1 2-3`, which is an item short,
  is answered too.

### For the owner to decide
- **One negative item is enough to slip past a sample.** README.md warns of faults in a few stretches,
  but this one is ordinary data. With squared sums of 100,000 items from 1 to 9 and a single -5, a sample
  of 100,000 missed it in 35 of 100 tries. It can change the answer. Take n = 3,000, k = 300, item i as
  1 + (i² mod 9), but item 1,800 as -50. With `sample(1000)`, penalty search gives 401,680, marked
  `assumed`, and the least is 401,676.
- **A violation also costs the plain method's memory.** Penalty search took 54 MB for a million items
  with limits 1 to 2. With 40,000 items, k = 20,000, limits 1 to 3 and one violation, it took 767 MB.
  README.md's table gives O(k n) for the plain method, but its warning speaks only of time.
- **The small caller exits with 0 when its answer can't be written.** See
  `echo 3 2  1 2 3 | dist/example > /dev/full`. A full disk would leave a reference answer empty.
- **The small caller refuses some inputs whose answer fits in 64 bits.** For 1,000 items of 4,000,000
  and k = 100, the least total is 1.6 × 10¹⁷. It says that "a piece's sum is too large to square", of a
  stretch that's in no best partition. With the limits `1 700` it answers.

### What I tried
All of it was against a release build.
- 200,000 random solves of 71 to 600 items, against my own dynamic program, by every method and for both
  goals. The costs kept the inequality only within the limits, with long ties, rare huge steps, terms
  near 2⁶¹ and single faults. These also tried rules that README.md calls only tested: the violation is in
  the shortest prefix and gets the plain method's very cuts, the plain method's and the checks' calls, and
  the exact count at which a sample becomes a full check. All agreed.
- A million items built from a known answer, with up to 300,000 uneven pieces. A million equal items, with
  k next to the fewest and the most that each of seven pairs of limits allows. Ten million items took 19 s.
  The totals were right, and the times and peak memory were in line with README.md's table.
- The check alone on 2³¹ - 1 items. Penalty search on that many, with k = 2, filled 16 GB and ran for 30 s
  before its `std::bad_alloc`, where divide and conquer threw at once.
- Leaving the cost function by a throw through 20 nested calls, `longjmp`, `exit`, `fork` and a canceled
  thread. Also eight interleaved fibers, 30,000 short threads, timer signals, and a nested call that runs
  out of memory. Later calls were right, and memory stayed small.
- Contest habits: C++20 and 23, `-Ofast`, `#pragma GCC optimize` and `target`, `_GLIBCXX_DEBUG`, and common
  macros and globals. Only a `max(a, b)` macro and a global named `cuts` clashed with the header, and both
  are compile errors. Also two copies in shared libraries, and calling cuts.h from plain C.
