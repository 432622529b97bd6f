#!/bin/sh
# Builds the library for C++, and runs the programs in hosts/cpp/ against it.
set -e

stet build hosts/c.stet --lib c --name cuts -o dist/c
cc -O2 -c dist/c/cuts_rt.c -o dist/c/cuts_rt.o

# compile NAME [FLAG...]
compile() {
  name=$1
  shift
  c++ -std=c++17 -O2 -Wall -Wextra -Werror "$@" -Idist/c "hosts/cpp/$name.cpp" \
    dist/c/cuts_rt.o dist/c/libcuts.a -pthread -o "dist/$name"
}

# The sanitizers report a leak, such as one after a cost function has thrown.
# The second source file shows that two may include the header.
echo '#include "cuts.hpp"' > dist/second.cpp
sanitizers='-fsanitize=address,undefined -fno-sanitize-recover=all'
compile tests $sanitizers -Ihosts/cpp dist/second.cpp
dist/tests

compile memory $sanitizers
dist/memory

# try_cost TYPE compiles a call whose cost function returns that type. It's GNU C++, since only there
# does __int128 count as a whole number.
try_cost() {
  c++ -std=gnu++17 -fsyntax-only -Ihosts/cpp -Idist/c -x c++ - 2> dist/refusal.txt <<END
#include "cuts.hpp"
struct Rounded { operator long() const { return 1; } };
auto solution = cuts::solve(2, 1, [](int, int) -> $1 { return {}; }, cuts::Method::plain);
END
}

for type in short unsigned 'long long'; do
  try_cost "$type" || { cat dist/refusal.txt; exit 1; }
done

for type in float double 'long double' Rounded __int128; do
  if try_cost "$type" || ! grep -q 'error: .*has to return a whole number' dist/refusal.txt; then
    echo "a cost of type $type wasn't refused as it should be"
    exit 1
  fi
done

compile large
dist/large

compile example

# These are README.md's examples.
echo 8 3  3 1 4 1 5 9 2 6 | dist/example > dist/example.txt
echo 8 3  3 1 4 -9 5 9 2 6 | dist/example >> dist/example.txt
diff - dist/example.txt <<END
plain: total 341, bounds 0 4 6 8, 36 + 36 calls
divide and conquer: total 341, bounds 0 4 6 8, 36 + 31 calls
penalty search: total 341, bounds 0 4 6 8, 36 + 42 calls
plain: total 149, bounds 0 3 7 8, 10 + 36 calls
  violation at 0 1 3 4, so the plain method was used
divide and conquer: total 149, bounds 0 3 7 8, 10 + 36 calls
  violation at 0 1 3 4, so the plain method was used
penalty search: total 149, bounds 0 3 7 8, 10 + 36 calls
  violation at 0 1 3 4, so the plain method was used
END
