#!/bin/sh
# Builds the library for C++, and runs the programs in hosts/cpp/ against it.
set -e

stet build --lib c cuts.stet -o dist/c
cc -O2 -c dist/c/cuts_rt.c -o dist/c/cuts_rt.o

# compile NAME [FLAG...]
compile() {
  name=$1
  shift
  c++ -std=c++17 -O2 -Wall -Wextra -Werror "$@" -Idist/c "hosts/cpp/$name.cpp" \
    dist/c/cuts_rt.o dist/c/libcuts.a -pthread -o "dist/$name"
}

# The sanitizers report a leak, such as one after a cost function has thrown.
compile tests -fsanitize=address,undefined -fno-sanitize-recover=all
dist/tests
