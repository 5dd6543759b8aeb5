#!/bin/sh
# Builds the library and its C++ callers, and runs their tests. It runs in the package's folder.
set -eu

out=tmp/hosts
stet build --lib c stitcher.stet -o $out

# Usage: compile NAME SOURCE FLAGS...
compile() {
  name=$1
  shift
  c++ -std=c++20 -Wall -Wextra -Werror -Icpp -I$out "$@" $out/libstitcher.a -pthread -o "$out/$name"
}

sanitize="-g -fsanitize=address,undefined -fno-sanitize-recover=all"
cc $sanitize -c $out/stitcher_rt.c -o $out/runtime.o
compile wrapper_test test/wrapper_test.cpp $out/runtime.o $sanitize
$out/wrapper_test

compile stitch cpp/stitch.cpp -O2

# Each case has a command that runs stitch, a line with --, and then its errors, its output and its
# exit status.
for case in test/cases/*.txt; do
  status=0
  PATH="$PWD/$out:$PATH" sh -c "$(sed '/^--$/,$d' "$case")" >$out/output 2>$out/errors || status=$?
  echo "exit $status" | cat $out/errors $out/output - >$out/actual
  sed '1,/^--$/d' "$case" | diff -u --label "$case" - $out/actual
done

compile memory_test test/memory_test.cpp $out/runtime.o $sanitize
$out/memory_test

compile scale_test test/scale_test.cpp -O2
$out/scale_test

compile growth_test test/growth_test.cpp -O2
$out/growth_test
