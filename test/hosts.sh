#!/bin/sh
# Builds the library and its C++ callers, and runs their tests. It runs in the package's folder.
set -eu

out=tmp/hosts
stet build --lib c stitcher.stet -o $out

# Usage: compile NAME SOURCE FLAGS...
compile() {
  name=$1
  shift
  c++ -std=c++20 -Wall -Wextra -Werror -Icpp -I$out "$@" $out/libstitcher.a -pthread -o "$out/$name"
}

sanitize="-g -fsanitize=address,undefined -fno-sanitize-recover=all"
cc $sanitize -c $out/stitcher_rt.c -o $out/runtime.o
compile wrapper_test test/wrapper_test.cpp $out/runtime.o $sanitize
$out/wrapper_test
