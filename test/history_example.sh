#!/bin/sh
# Releases README.md's example that keeps a history, and runs it.
set -e
. test/support/new_program.sh

# It keeps its last two versions between runs.
example 2 > src/main.stet
stet needs src/main.stet --fix
line="The quick brown fox jumps over the lazy dog."
release_prints <<END
$line
END
out/main
out/main
test "$(out/main)" = "$line$line
$line$line$line
$line$line$line$line"

# If its seed is lost, it says so once, and keeps the history.
rm seed
three=$line$line$line
test "$(out/main)" = "The history was saved with another seed, so it's slower to load this time.
$three
$three$line
$three$line$line"
test "$(out/main)" = "$three$line
$three$line$line
$three$three"

# Runs that overlap share one seed, and keep every edit.
program=$folder/out/main
mkdir "$folder/together"
cd "$folder/together"
runs=
for run in 1 2 3 4 5 6 7 8; do
  "$program" > "$folder/printed.$run" &
  runs="$runs $!"
done
for run in $runs; do wait "$run"; done
test "$("$program" | tail -n 1)" = "$three$three$three" || { echo "an edit was lost"; exit 1; }
if grep "another seed" "$folder"/printed.?; then exit 1; fi

# These 22 bytes are 2^40 copies of "a".
printf 'SEQS\001\002\001\000\302\001\003\200\200\200\200\200\040\002\162\023\140\232' > history
"$program" > printed
"$program" >> printed
diff - printed <<END
(1,099,511,627,776 items)
(1,099,511,627,820 items)
(1,099,511,627,776 items)
(1,099,511,627,820 items)
(1,099,511,627,864 items)
END

varint() {
  rest=$1
  while [ "$rest" -ge 128 ]; do
    printf "\\$(printf %o $((128 + rest % 128)))"
    rest=$((rest / 128))
  done
  printf "\\$(printf %o "$rest")"
}

# Writes a history that has the bytes on standard input, and then their check value.
write_history() {
  cat > body
  { cat body; gzip < body | tail -c 8 | head -c 4; } > history  # gzip has the same check value.
}

# The line for this many copies of "a", followed by this text, but with no commas.
line_for() {
  if [ $(($1 + ${#2})) -le 1000000 ]; then
    printf "%$1s" "" | tr " " a
    echo "$2"
  else
    echo "($(($1 + ${#2})) items)"
  fi
}

# A version of any size gets a line, which has its text only up to a million items.
sizes="999956 999957 1000000 1000001 $((0x7fffffffffffffff - ${#line}))"
for bits in $(seq 62); do sizes="$sizes $((1 << bits))"; done
for size in $sizes; do
  # The versions are this many copies of "a", then one "a", and then the copies again.
  { printf 'SEQS\001\002\003\000\302\001\003'; varint "$size"; printf '\002\001\002'; } | write_history
  "$program" > printed
  { line_for "$size" ""; echo a; line_for "$size" ""; line_for "$size" "$line"; } > expected
  tr -d , < printed | cmp - expected || { echo "it's wrong for a history of $size items"; exit 1; }
done

# Expects a run to exit with this code and give this message, and to print and change no version.
expect_refusal() {
  cp history before
  code=0
  "$program" > printed 2> logged || code=$?
  test "$code" = "$1" || { echo "it exited with $code, and not $1"; exit 1; }
  grep -F "$2" logged
  diff /dev/null printed
  cmp before history
}

# The sentence would make the one version an item too long.
too_many=$((0x7fffffffffffffff - ${#line} + 1))
{ printf 'SEQS\001\002\001\000\302\001\003'; varint $too_many; printf '\002'; } | write_history
expect_refusal 1 "a sequence can't have more than 9223372036854775807 items"

# These are docs/format.md's bytes for "aaab", without the last.
printf 'SEQS\001\004\002\000\302\001\003\003\000\304\001\004\001\004\000\130\253\230' > history
expect_refusal 1 "these bytes can't be loaded"

# Now they're whole, but the seed is cut short, which is a panic.
printf '\151' >> history
printf abc > seed
expect_refusal 101 "the seed's file is damaged"
