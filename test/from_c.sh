#!/bin/sh
# Builds the package into a C program, which checks what a Stet test can't see.
set -eu

out=tmp/from_c
stet build test/from_c/row.stet --lib c -o $out
cc -O2 -iquote $out test/from_c/host.c $out/row_rt.c $out/librow.a -pthread -o $out/host
$out/host
