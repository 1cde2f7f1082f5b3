#!/bin/sh
# Runs the largest scores through the C library. It starts in the project's folder.
set -eu

out=dist/screens
stet build --lib c jelly.stet -o $out
cc -O2 -Wall -Werror -iquote $out hosts/c/screens.c $out/libjelly.a -pthread -lm -o $out/screens
$out/screens
