#!/bin/sh
# Saves a history of 100,000 keystrokes from an optimized build, and expects later runs to read the
# same last version from it, with the same seed and with another, and to tell which is which.
set -e
folder=$(mktemp -d)
trap 'rm -rf "$folder"' EXIT
stet build bench/history.stet -o "$folder/history"
"$folder/history" save "$folder" > "$folder/expected"
for file in last all; do
  for seed in 2027 1; do
    "$folder/history" load "$folder/$file" $seed > "$folder/answers"
    diff "$folder/expected" "$folder/answers"
  done
  test "$("$folder/history" ask "$folder/$file" 2027)" = true
  test "$("$folder/history" ask "$folder/$file" 1)" = false
done

# All the versions load with a limit of just their own pieces, and not with one less.
"$folder/history" load "$folder/all" 2027 3849304 > "$folder/answers"
diff "$folder/expected" "$folder/answers"
"$folder/history" load "$folder/all" 2027 3849303 2>&1 | grep "more pieces than the limit"
