#!/bin/sh
# Adds the package to a new program, as a user would, and releases that. An importer proves the
# claims that it relies on again, and may fail where this project's own proof passes.
set -e
. test/support/new_program.sh

# A release only proves what the program reaches, so this one has to use every call and lemma.
for name in $(sed -nE 's/^pub (inline |proof )?fn ([A-Za-z]+\.)?([a-z_0-9]+).*/\3/p' "$package/sequences.stet"); do
  grep -qE "[ .(]$name\(" "$package/demo/every_call.stet" ||
    { echo "demo/every_call.stet doesn't use $name"; exit 1; }
done

sed 's|^import sequences|import local/sequences|' "$package/demo/every_call.stet" > src/main.stet
release_prints <<END
true true
ban ana banana an bandana
7 100 [98, 97, 110] [97, 110]
3 3 less
true true
true
bandana true
true
END
