#!/bin/sh
# Builds the library for C, and runs the C programs. It starts in the project's folder.
set -eu

stet build --lib c jelly.stet -o dist/c

compile() {
  cc -O2 -Wall -Werror -iquote dist/c "hosts/c/$1.c" dist/c/libjelly.a -pthread -lm -o "dist/$1"
}

compile tests
dist/tests
