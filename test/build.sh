# Builds the library into the folder $out, for the scripts that include this file.

stet build --lib c stitcher.stet -o $out

# Usage: compile NAME SOURCE FLAGS...
compile() {
  name=$1
  shift
  c++ -std=c++20 -Wall -Wextra -Werror -Icpp -I$out "$@" $out/libstitcher.a -pthread -o "$out/$name"
}

# The same, with the library's runtime built from source, so that the flags apply to it too.
compile_with_runtime() {
  name=$1 source=$2
  shift 2
  cc "$@" -c $out/stitcher_rt.c -o $out/runtime.o
  compile "$name" "$source" $out/runtime.o "$@"
}
