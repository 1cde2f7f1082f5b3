#!/bin/sh
# Builds the library for C, and runs the C programs. It starts in the project's folder.
set -eu

stet build --lib c jelly.stet -o dist/c

compile() {
  cc -O2 -Wall -Werror -iquote dist/c "$1" dist/c/libjelly.a -pthread -lm \
    -o "dist/$(basename "$1" .c)"
}

compile hosts/c/tests.c
dist/tests

# README.md's example prints what README.md says.
readme_block() {
  sed -n "/^\`\`\`$1\$/,/^\`\`\`\$/p" README.md | sed '1d;$d'
}

readme_block c > dist/example.c
compile dist/example.c
dist/example > dist/example.txt
readme_block text | cmp - dist/example.txt

# The demo's last frame is the same whether it plays up to it or seeks.
compile hosts/c/demo.c
dist/demo 32 > dist/sought.ppm
dist/demo | tail -c "$(wc -c < dist/sought.ppm)" | cmp - dist/sought.ppm

compile hosts/c/full_show.c
dist/full_show
dist/full_show held
dist/full_show snapped
