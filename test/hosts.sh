#!/bin/sh
# Builds the library for C, and runs README.md's example and the programs in hosts/c against it.
set -eu

# These are README.md's own commands, but for a release, which would run all the proofs and tests.
rm -rf dist/c
commands=$(sed -n '/^stet release /,/^```$/p' README.md | grep -v '^```')
eval "$(echo "$commands" | sed 's/^stet release/stet build/; s| out| dist/c|g')"

build() {
  cc -O2 -Wall -Wextra -Werror -iquote dist/c "hosts/c/$1.c" dist/c/libscene.a -lm -o "dist/$1"
}

sed -n '/^```c$/,/^```$/p' README.md | grep -v '^```' > dist/first.c
cc -O2 -iquote dist/c dist/first.c dist/c/libscene.a -lm -o dist/first
expected=$(sed -n '/^```text$/,/^```$/p' README.md | grep -v '^```')
test "$(dist/first)" = "$expected"

# The same example as a plugin. It takes the whole archive, so that every part of that has to fit.
cc -O2 -fPIC -shared -Dmain=run_plugin -iquote dist/c dist/first.c \
  -Wl,--whole-archive dist/c/libscene.a -Wl,--no-whole-archive -lm -o dist/first.so
cc -O2 -Wall -Wextra -Werror hosts/c/load_plugin.c -ldl -o dist/load_plugin
test "$(dist/load_plugin dist/first.so)" = "$expected"

build tests
dist/tests

build editor
dist/editor > dist/editor.txt
diff -u hosts/c/editor.expected dist/editor.txt

for check in large large_history large_groups flat_groups; do
  build "$check"
  "dist/$check"
done
