#!/bin/sh
# Adds the package to a new program, as a user would, and releases that. An importer proves the
# claims that it relies on again, and may fail where this project's own proof passes.
set -e
package=$PWD
folder=$(mktemp -d)
trap 'rm -rf "$folder"' EXIT
cd "$folder"
stet new . tool empty
stet add "$package" local/sequences

# Releases the program, and expects it to print what's on standard input.
release_prints() {
  cat > expected
  stet release
  out/main > printed
  diff expected printed
}

# Prints the README's example that has this number.
example() {
  awk -v wanted="$1" '/^```$/ { inside = 0 } inside && seen == wanted; /^```stet$/ { inside = 1; seen++ }' \
    "$package/README.md"
}

example 1 > src/main.stet
release_prints <<END
true
10
less
END

# This one keeps its last two versions between runs.
example 2 > src/main.stet
stet needs src/main.stet --fix
line="The quick brown fox jumps over the lazy dog."
release_prints <<END
$line
END
out/main
out/main
test "$(out/main)" = "$line$line
$line$line$line
$line$line$line$line"

# If its seed is lost, it says so once, and keeps the history.
rm seed
three=$line$line$line
test "$(out/main)" = "The history was saved with another seed, so it's slower to load this time.
$three
$three$line
$three$line$line"
test "$(out/main)" = "$three$line
$three$line$line
$three$three"

# A release only proves what the program reaches, so the next one has to use every call and lemma.
for name in $(sed -nE 's/^pub (inline |proof )?fn ([A-Za-z]+\.)?([a-z_0-9]+).*/\3/p' "$package/sequences.stet"); do
  grep -qE "[ .(]$name\(" "$package/demo/every_call.stet" ||
    { echo "demo/every_call.stet doesn't use $name"; exit 1; }
done

sed 's|^import sequences|import local/sequences|' "$package/demo/every_call.stet" > src/main.stet
release_prints <<END
true true
ban ana banana an bandana
7 100 [98, 97, 110] [97, 110]
3 3 less
true true
true
bandana true
END
