#!/bin/sh
# Builds the library for C++, and runs the programs in hosts/cpp/ against it.
set -e

stet build hosts/c.stet --lib c --name cuts -o dist/c
cc -O2 -c dist/c/cuts_rt.c -o dist/c/cuts_rt.o

# compile NAME [FLAG...]
compile() {
  name=$1
  shift
  c++ -std=c++17 -O2 -Wall -Wextra -Werror "$@" -Idist/c "hosts/cpp/$name.cpp" \
    dist/c/cuts_rt.o dist/c/libcuts.a -pthread -o "dist/$name"
}

# The sanitizers report a leak, such as one after a cost function has thrown.
# The second source file shows that two may include the header.
echo '#include "cuts.hpp"' > dist/second.cpp
sanitizers='-fsanitize=address,undefined -fno-sanitize-recover=all'
compile tests $sanitizers -Ihosts/cpp dist/second.cpp
dist/tests

compile memory $sanitizers
dist/memory

compile large
dist/large

compile example

# These are README.md's examples.
echo 8 3  3 1 4 1 5 9 2 6 | dist/example > dist/example.txt
echo 8 3  3 1 4 -9 5 9 2 6 | dist/example >> dist/example.txt
diff - dist/example.txt <<END
plain: total 341, bounds 0 4 6 8, 36 + 36 calls
divide and conquer: total 341, bounds 0 4 6 8, 36 + 31 calls
penalty search: total 341, bounds 0 4 6 8, 36 + 42 calls
plain: total 149, bounds 0 3 7 8, 10 + 36 calls
  violation at 0 1 3 4, so the plain method was used
divide and conquer: total 149, bounds 0 3 7 8, 10 + 36 calls
  violation at 0 1 3 4, so the plain method was used
penalty search: total 149, bounds 0 3 7 8, 10 + 36 calls
  violation at 0 1 3 4, so the plain method was used
END
