#!/bin/sh
# Tests the small caller, by hosts/cpp/example_tests.cpp.
. test/common.sh

compile example
compile example_tests
echo 'int close(int file) { return -1; }' | cc -shared -fPIC -x c - -o "$work/failing_close.so"
cd "$work"
./example_tests
