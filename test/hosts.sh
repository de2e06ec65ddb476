#!/bin/sh
# Builds the library for C, and runs README.md's example and the programs in hosts/c against it.
set -eu

stet build --lib c scene.stet -o dist/c
cc -O2 -c dist/c/scene_rt.c -o dist/c/scene_rt.o
ar rs dist/c/libscene.a dist/c/scene_rt.o

build() {
  cc -O2 -Wall -Wextra -Werror -iquote dist/c "hosts/c/$1.c" dist/c/libscene.a -lm -o "dist/$1"
}

sed -n '/^```c$/,/^```$/p' README.md | grep -v '^```' > dist/first.c
cc -O2 -iquote dist/c dist/first.c dist/c/libscene.a -lm -o dist/first
test "$(dist/first)" = "The lamp is at x = 20
The lamp went with the desk"

build tests
dist/tests

build editor
dist/editor > dist/editor.txt
diff -u hosts/c/editor.expected dist/editor.txt

build large
dist/large

build large_history
dist/large_history

build flat_groups
dist/flat_groups
