#!/bin/sh
# Builds the library and its C++ callers, and runs their tests. It runs in the package's folder.
set -eu

out=tmp/hosts
. test/build.sh

sanitize="-g -fsanitize=address,undefined -fno-sanitize-recover=all"
compile_with_runtime wrapper_test test/wrapper_test.cpp $sanitize
$out/wrapper_test

compile stitch cpp/stitch.cpp -O2

# Each case has a command that runs stitch, a line with --, and then its errors, its output and its
# exit status.
for case in test/cases/*.txt; do
  status=0
  PATH="$PWD/$out:$PATH" sh -c "$(sed '/^--$/,$d' "$case")" >$out/output 2>$out/errors || status=$?
  echo "exit $status" | cat $out/errors $out/output - >$out/actual
  sed '1,/^--$/d' "$case" | diff -u --label "$case" - $out/actual
done

# README.md's example prints what the page says that it does.
first_block() { sed -n "/^\`\`\`$1\$/,\$p" README.md | sed '1d; /^```$/,$d'; }
first_block cpp >$out/example.cpp
compile example $out/example.cpp
$out/example >$out/output
first_block text | diff - $out/output

compile_with_runtime memory_test test/memory_test.cpp $sanitize
$out/memory_test

compile scale_test test/scale_test.cpp -O2
$out/scale_test

compile growth_test test/growth_test.cpp -O2
$out/growth_test
