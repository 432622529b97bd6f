#!/bin/sh
# Runs README.md's examples by its own commands.
. test/common.sh

readme_block cpp 1 > "$work/mine.cpp"
sh -ec "$(readme_commands 2)" > "$work/mine.txt"
printf '341\n0 4 6 8 ' | diff - "$work/mine.txt"

sh -ec "$(readme_commands 3)" > "$work/example.txt"
diff - "$work/example.txt" <<END
plain: total 341, bounds 0 4 6 8, 36 + 36 calls
divide and conquer: total 341, bounds 0 4 6 8, 36 + 31 calls
penalty search: total 341, bounds 0 4 6 8, 36 + 42 calls
plain: total 149, bounds 0 3 7 8, 10 + 36 calls
  violation at 0 1 3 4, so the plain method was used
divide and conquer: total 149, bounds 0 3 7 8, 10 + 36 calls
  violation at 0 1 3 4, so the plain method was used
penalty search: total 149, bounds 0 3 7 8, 10 + 36 calls
  violation at 0 1 3 4, so the plain method was used
plain: total 353, bounds 0 3 6 8, 21 + 10 calls
divide and conquer: total 353, bounds 0 3 6 8, 21 + 10 calls
penalty search: total 353, bounds 0 3 6 8, 21 + 10 calls
NIE
plain: total 739, bounds 0 1 2 8, 6 + 36 calls
  violation at 0 1 2 3, so the plain method was used
divide and conquer: total 739, bounds 0 1 2 8, 6 + 36 calls
  violation at 0 1 2 3, so the plain method was used
penalty search: total 739, bounds 0 1 2 8, 6 + 36 calls
  violation at 0 1 2 3, so the plain method was used
END
