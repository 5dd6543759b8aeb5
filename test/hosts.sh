#!/bin/sh
# Builds the library and its C++ callers, and runs their tests. It runs in the package's folder.
set -eu

out=tmp/hosts
stet build --lib c stitcher.stet -o $out

# Usage: compile NAME SOURCE FLAGS...
compile() {
  name=$1
  shift
  c++ -std=c++20 -Wall -Wextra -Werror -Icpp -I$out "$@" $out/libstitcher.a -pthread -o "$out/$name"
}

sanitize="-g -fsanitize=address,undefined -fno-sanitize-recover=all"
cc $sanitize -c $out/stitcher_rt.c -o $out/runtime.o
compile wrapper_test test/wrapper_test.cpp $out/runtime.o $sanitize
$out/wrapper_test

compile stitch cpp/stitch.cpp -O2
$out/stitch 2 <examples/village.txt >$out/village.txt
diff test/expected/village.txt $out/village.txt

printf '%s\n' '1  0 0  9 0  9 9  0 9' '2  8 6  12 16  8 16' '3  10 0  20 0  20 9  10 9' |
  $out/stitch 1 | grep -qx 'crossing (9 0) (9 9) left 1 with 2 facing 3'

printf '%s\n' '1  0 0  300 0  300 100' '2  0 0  100 33  100 200  0 200' \
  '3  100 33  300 100  300 200  100 200' | $out/stitch 5 2 | diff test/expected/road.txt -

# Usage: exits_with STATUS COMMAND...
exits_with() {
  expected=$1
  shift
  status=0
  "$@" || status=$?
  [ $status = "$expected" ]
}

exits_with 1 $out/stitch 0 <test/bad_lines.txt >$out/bad_lines.txt 2>$out/bad_lines.errors
cat $out/bad_lines.errors $out/bad_lines.txt | diff test/expected/bad_lines.txt -
exits_with 2 $out/stitch -1 </dev/null 2>/dev/null
exits_with 2 $out/stitch 5 6 </dev/null 2>/dev/null
exits_with 2 $out/stitch 5 -1 </dev/null 2>/dev/null
exits_with 0 $out/stitch 5 5 </dev/null
exits_with 2 $out/stitch 0 <examples 2>/dev/null

# Each case has its input, a line with --, and then all that stitch says of it, in any order.
for case in test/undo/*.txt; do
  status=0
  sed '/^--$/,$d' "$case" | $out/stitch 5 2 >$out/undo.txt 2>$out/undo.errors || status=$?
  echo "exit $status" | cat $out/undo.errors $out/undo.txt - | sort >$out/undo.sorted
  sed '1,/^--$/d' "$case" | sort | diff - $out/undo.sorted
done

compile memory_test test/memory_test.cpp $out/runtime.o $sanitize
$out/memory_test

compile scale_test test/scale_test.cpp -O2
$out/scale_test

compile growth_test test/growth_test.cpp -O2
$out/growth_test
