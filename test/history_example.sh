#!/bin/sh
# Releases README.md's example that keeps a history, and runs it.
set -e
. test/support/new_program.sh

# It keeps its last two versions between runs.
example 2 > src/main.stet
stet needs src/main.stet --fix
line="The quick brown fox jumps over the lazy dog."
release_prints <<END
$line
END
out/main
out/main
test "$(out/main)" = "$line$line
$line$line$line
$line$line$line$line"

# If its seed is lost, it says so once, and keeps the history.
rm seed
three=$line$line$line
test "$(out/main)" = "The history was saved with another seed, so it's slower to load this time.
$three
$three$line
$three$line$line"
test "$(out/main)" = "$three$line
$three$line$line
$three$three"

# Runs that overlap share one seed, and keep every edit.
program=$folder/out/main
mkdir "$folder/together"
cd "$folder/together"
runs=
for run in 1 2 3 4 5 6 7 8; do
  "$program" > "$folder/printed.$run" &
  runs="$runs $!"
done
for run in $runs; do wait "$run"; done
test "$("$program" | tail -n 1)" = "$three$three$three" || { echo "an edit was lost"; exit 1; }
if grep "another seed" "$folder"/printed.?; then exit 1; fi

# These 22 bytes are 2^40 copies of "a".
printf 'SEQS\001\002\001\000\302\001\003\200\200\200\200\200\040\002\162\023\140\232' > history
"$program" > printed
"$program" >> printed
diff - printed <<END
(1,099,511,627,776 items)
(1,099,511,627,820 items)
(1,099,511,627,776 items)
(1,099,511,627,820 items)
(1,099,511,627,864 items)
END
