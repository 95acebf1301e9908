#!/bin/sh
# Builds the library for C, and runs the C programs against it. It runs in the package's folder.
set -eu

out=dist/test
stet build --lib c homerange.stet -o $out

compile() {
  cc -O2 -Wall -Wextra -Werror -iquote $out "hosts/c/$1.c" \
    $out/homerange_rt.c $out/libhomerange.a -pthread -lm -o "$out/$1"
}

compile test_library
$out/test_library

compile map_elk
python3 -B hosts/c/test_map_elk.py $out/map_elk

compile test_large
$out/test_large
