#!/bin/sh
# Measures a local layout from a C program, which can count the memory that's still in use.
set -eu

out=tmp/local_cost
stet build test/from_c/process.stet --lib c -o $out
cc -O2 -iquote $out test/from_c/process.c $out/process_rt.c $out/libprocess.a -pthread -o $out/host
$out/host
