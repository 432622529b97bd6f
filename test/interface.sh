#!/bin/sh
# Tests what crosses between C++ and the library, by hosts/cpp/tests.cpp.
. test/common.sh

# The second source file shows that two may include the header.
echo '#include "cuts.hpp"' > "$work/second.cpp"
compile tests $sanitizers -Ihosts/cpp "$work/second.cpp"
"$work/tests"
