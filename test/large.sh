#!/bin/sh
# Runs the methods on up to a million items, by hosts/cpp/large.cpp.
. test/common.sh

compile large
"$work/large"
