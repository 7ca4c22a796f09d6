#!/bin/sh
# Run this from the project's top. It releases README.md's examples in a project of their own, and
# compares what they print with README.md. Adding the package takes over a minute the first time.
set -e
package=$PWD
folder=$(mktemp -d)
trap 'rm -rf "$folder"' EXIT

# Prints the block of a kind that has a number, counting from 1.
block() {
  awk -v kind="$1" -v number="$2" '
    /^```/ { is_inside = $0 == "```" kind && ++seen == number; next }
    is_inside' "$package/README.md"
}

stet new "$folder/app" tool empty
cd "$folder/app"
stet add "$package" local/crossings
for number in 1 2 3; do
  block stet $number > src/main.stet
  stet release
  out/main > printed.txt
  block text $number | diff - printed.txt
done
