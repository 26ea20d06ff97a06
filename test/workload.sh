#!/bin/sh
# Runs bench/workload.stet as an optimized build, and expects the answers that the plain version gave
# for it.
set -e
folder=$(mktemp -d)
trap 'rm -rf "$folder"' EXIT
stet build bench/workload.stet -o "$folder/workload"
"$folder/workload" > "$folder/answers"
diff - "$folder/answers" <<END
add: 1274519
type: 6475037
move: 8656165
prefix and suffix: 1592776394537
compare: 19315221070
read: 1870488370
get: 93524194
add terms: 10153766
derive terms: 10736207
sort terms: 870791171365
END
