#!/bin/sh
# Releases README.md's first example, and expects it to print what its comments say.
set -e
. test/support/new_program.sh

example 1 > src/main.stet
release_prints <<END
true
10
less
END
