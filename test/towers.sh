#!/bin/sh
# Runs test/tower_test.cpp, which would be slow under the sanitizers that test/hosts.sh uses.
set -eu

out=tmp/towers
stet build --lib c stitcher.stet -o $out
cc -O2 -c $out/stitcher_rt.c -o $out/runtime.o
c++ -std=c++20 -O2 -Wall -Wextra -Werror -Icpp -I$out test/tower_test.cpp $out/runtime.o \
  $out/libstitcher.a -pthread -o $out/tower_test
$out/tower_test
