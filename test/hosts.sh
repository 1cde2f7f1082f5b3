#!/bin/sh
# Builds the library for C, and runs the C programs. It starts in the project's folder.
set -eu

stet build --lib c jelly.stet -o dist/c

compile() {
  cc -O2 -Wall -Werror -iquote dist/c "hosts/c/$1.c" dist/c/libjelly.a -pthread -lm -o "dist/$1"
}

compile tests
dist/tests

# The demo's last frame is the same whether it plays up to it or seeks.
compile demo
dist/demo 32 > dist/sought.ppm
dist/demo | tail -c "$(wc -c < dist/sought.ppm)" | cmp - dist/sought.ppm

compile full_show
dist/full_show
dist/full_show held
dist/full_show snapped
