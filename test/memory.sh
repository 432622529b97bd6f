#!/bin/sh
# Has each allocation of a call fail in turn, by hosts/cpp/memory.cpp.
. test/common.sh

compile memory $sanitizers
"$work/memory"
