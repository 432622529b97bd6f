#!/bin/sh
# Tests which types of cost compile.
. test/common.sh

# try_cost TYPE compiles a call whose cost function returns that type. It's GNU C++, since only there
# does __int128 count as a whole number.
try_cost() {
  c++ -std=gnu++17 -fsyntax-only -Ihosts/cpp -I"$work/c" -x c++ - 2> "$work/refusal.txt" <<END
#include "cuts.hpp"
struct Rounded { operator long() const { return 1; } };
auto solution = cuts::solve(2, 1, [](int, int) -> $1 { return {}; }, cuts::Method::plain);
END
}

for type in short unsigned 'long long'; do
  try_cost "$type" || { cat "$work/refusal.txt"; exit 1; }
done

for type in float double 'long double' Rounded __int128; do
  if try_cost "$type" || ! grep -q 'error: .*has to return a whole number' "$work/refusal.txt"; then
    echo "a cost of type $type wasn't refused as it should be"
    exit 1
  fi
done
