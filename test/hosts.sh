#!/bin/sh
# Builds the library for C, and runs the programs in hosts/c against it.
set -eu

stet build --lib c scene.stet -o dist/c

build() {
  cc -O2 -Wall -Wextra -Werror -iquote dist/c "hosts/c/$1.c" dist/c/libscene.a -lm -o "dist/$1"
}

build tests
dist/tests

build editor
dist/editor > dist/editor.txt
diff -u hosts/c/editor.expected dist/editor.txt

build large
dist/large
