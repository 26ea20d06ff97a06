#!/bin/sh
# Does what README.md tells a user to: adds the package to a new program, and releases the example.
set -e
package=$PWD
folder=$(mktemp -d)
trap 'rm -rf "$folder"' EXIT
cd "$folder"
stet new . tool empty
stet add "$package" local/sequences
sed -n '/^```stet$/,/^```$/ { /^```/d; p; }' "$package/README.md" > src/main.stet
stet release
out/main > answers
diff - answers <<END
true
10
less
END
