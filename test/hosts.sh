#!/bin/sh
# Builds the library for C, and runs the C programs against it. It runs in the package's folder.
set -eu

out=dist/test
stet build --lib c homerange.stet -o $out

# Compiles the program that's named, from hosts/c or else from the folder that's given.
compile() {
  cc -O2 -Wall -Wextra -Werror -iquote $out "${2:-hosts/c}/$1.c" \
    $out/homerange_rt.c $out/libhomerange.a -pthread -lm -o "$out/$1"
}

compile test_library
$out/test_library

# Callers copy the example in README.md, so it has to work.
sed -n '/^```c$/,/^```$/p' README.md | grep -v '^```' > $out/example.c
compile example $out
printed=$($out/example)
[ "$printed" = "14400 seconds used, 2 core cells" ] || { echo "The example printed: $printed"; exit 1; }

compile map_elk
MAP_ELK=$out/map_elk python3 -B -m unittest discover -s hosts/c/job_tests

compile test_large
$out/test_large
