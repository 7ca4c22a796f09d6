#!/bin/sh
# Runs README.md's examples, and compares what they print with README.md. They run inside this
# project, so they import the package by its own name.
set -e
mkdir -p tmp
folder=$(mktemp -d tmp/readme_XXXXXX)
trap 'rm -rf "$folder"' EXIT

# Prints the block of a kind that has a number, counting from 1.
block() {
  awk -v kind="$1" -v number="$2" '
    /^```/ { is_inside = $0 == "```" kind && ++seen == number; next }
    is_inside' README.md
}

for number in 1 2 3; do
  block stet $number | sed 's|^import local/|import |' > "$folder/main.stet"
  stet run "$folder/main.stet" > "$folder/printed.txt"
  block text $number | diff - "$folder/printed.txt"
done
