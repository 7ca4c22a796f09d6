#!/bin/sh
# Runs README.md's examples, and compares what they print with README.md. They run inside this
# project, so they import the package by its own name.
set -e
. test/support/readme.sh
mkdir -p tmp
folder=$(mktemp -d tmp/readme_XXXXXX)
trap 'rm -rf "$folder"' EXIT

expect_run_prints() {
  sed 's|^import local/|import |' > "$folder/main.stet"
  stet run "$folder/main.stet" > "$folder/printed.txt"
  printf '%s\n' "$1" | diff - "$folder/printed.txt"
}

for_each_example expect_run_prints
