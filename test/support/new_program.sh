# Moves to a new program that has added the package, as a user would. Scripts read this with `.`.
package=$PWD
folder=$(mktemp -d)
trap 'rm -rf "$folder"' EXIT
cd "$folder"
stet new . tool empty
stet add "$package" local/sequences

# Releases the program, and expects it to print what's on standard input.
release_prints() {
  cat > expected
  stet release
  out/main > printed
  diff expected printed
}

# Prints the README's example that has this number.
example() {
  awk -v wanted="$1" '/^```$/ { inside = 0 } inside && seen == wanted; /^```stet$/ { inside = 1; seen++ }' \
    "$package/README.md"
}
