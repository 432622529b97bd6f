#!/bin/sh
# Releases the library by README.md's own commands, and runs its examples and the programs in
# hosts/cpp/ against that.
set -e

# readme_block LANGUAGE N prints README.md's Nth block of code in that language.
readme_block() {
  awk -v fence='```'"$1" -v n="$2" '/^```/ { inside = $0 == fence && ++seen == n; next } inside' README.md
}

rm -rf dist/c dist/mine dist/example
mkdir -p dist
readme_block cpp 1 > dist/mine.cpp
readme_block sh 1 | sed 's| mine.cpp | dist/mine.cpp |' > dist/build.sh
sh -e dist/build.sh
echo
dist/mine > dist/mine.txt
printf '341\n0 4 6 8 ' | diff - dist/mine.txt

# compile NAME [FLAG...]
compile() {
  name=$1
  shift
  c++ -std=c++17 -O2 -Wall -Wextra -Werror "$@" -Idist/c "hosts/cpp/$name.cpp" \
    dist/c/cuts_rt.o dist/c/libcuts.a -pthread -o "dist/$name"
}

# The sanitizers report a leak, such as one after a cost function has thrown.
# The second source file shows that two may include the header.
echo '#include "cuts.hpp"' > dist/second.cpp
sanitizers='-fsanitize=address,undefined -fno-sanitize-recover=all'
compile tests $sanitizers -Ihosts/cpp dist/second.cpp
dist/tests

compile memory $sanitizers
dist/memory

# try_cost TYPE compiles a call whose cost function returns that type. It's GNU C++, since only there
# does __int128 count as a whole number.
try_cost() {
  c++ -std=gnu++17 -fsyntax-only -Ihosts/cpp -Idist/c -x c++ - 2> dist/refusal.txt <<END
#include "cuts.hpp"
struct Rounded { operator long() const { return 1; } };
auto solution = cuts::solve(2, 1, [](int, int) -> $1 { return {}; }, cuts::Method::plain);
END
}

for type in short unsigned 'long long'; do
  try_cost "$type" || { cat dist/refusal.txt; exit 1; }
done

for type in float double 'long double' Rounded __int128; do
  if try_cost "$type" || ! grep -q 'error: .*has to return a whole number' dist/refusal.txt; then
    echo "a cost of type $type wasn't refused as it should be"
    exit 1
  fi
done

# This runs beside the small caller's tests, to keep the script under a minute.
compile large
dist/large &
large=$!
trap wait EXIT

# README.md's commands build this again, but without the warnings.
compile example

readme_block sh 2 > dist/example.sh
sh -e dist/example.sh > dist/example.txt
diff - dist/example.txt <<END
plain: total 341, bounds 0 4 6 8, 36 + 36 calls
divide and conquer: total 341, bounds 0 4 6 8, 36 + 31 calls
penalty search: total 341, bounds 0 4 6 8, 36 + 42 calls
plain: total 149, bounds 0 3 7 8, 10 + 36 calls
  violation at 0 1 3 4, so the plain method was used
divide and conquer: total 149, bounds 0 3 7 8, 10 + 36 calls
  violation at 0 1 3 4, so the plain method was used
penalty search: total 149, bounds 0 3 7 8, 10 + 36 calls
  violation at 0 1 3 4, so the plain method was used
plain: total 353, bounds 0 3 6 8, 21 + 10 calls
divide and conquer: total 353, bounds 0 3 6 8, 21 + 10 calls
penalty search: total 353, bounds 0 3 6 8, 21 + 10 calls
NIE
plain: total 739, bounds 0 1 2 8, 6 + 36 calls
  violation at 0 1 2 3, so the plain method was used
divide and conquer: total 739, bounds 0 1 2 8, 6 + 36 calls
  violation at 0 1 2 3, so the plain method was used
penalty search: total 739, bounds 0 1 2 8, 6 + 36 calls
  violation at 0 1 2 3, so the plain method was used
END

echo 8 4  3 1 4 1 5 9 2 6 | dist/example 2 | grep -c 'total 301, bounds 0 2 4 6 8' | grep -qx 3
echo 8 3  3 1 4 1 5 9 2 6 | dist/example --greatest 1 3 | grep -c 'total 405,' | grep -qx 3
echo 8 3  3 1 4 1 5 9 2 6 | dist/example --greatest 1 2 > dist/example.txt
echo NIE | diff - dist/example.txt

# Only nothing fitting is an answer. Any other refusal is an error.
for arguments in 0 '3 2' 2x '1 9223372036854775808' '1 3 5' \
  '1 3 --greatest' '1 --greatest' '--greatest --greatest' '--greatest 1 3 5'; do
  status=0
  echo 8 3  3 1 4 1 5 9 2 6 | dist/example $arguments > dist/example.txt 2> dist/refusal.txt || status=$?
  if [ $status != 1 ] || [ -s dist/example.txt ] || ! grep -q '^example: ' dist/refusal.txt; then
    echo "the arguments $arguments weren't refused as they should be"
    exit 1
  fi
done

echo 'int close(int file) { return -1; }' | cc -shared -fPIC -x c - -o dist/failing_close.so
compile example_tests
dist/example_tests

wait $large
