#!/bin/sh
# Runs test/tower_test.cpp, which would be slow under the sanitizers that test/hosts.sh uses.
set -eu

out=tmp/towers
. test/build.sh

compile_with_runtime tower_test test/tower_test.cpp -O2
$out/tower_test
