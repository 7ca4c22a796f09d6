#!/bin/sh
# Releases README.md's example in a project of its own, and compares what it prints with README.md.
set -e
package=$PWD
folder=$(mktemp -d)
trap 'rm -rf "$folder"' EXIT

block() { sed -n "/^\`\`\`$1\$/,/^\`\`\`\$/p" "$package/README.md" | grep -v '^```'; }

stet new "$folder/app" tool empty
cd "$folder/app"
stet add "$package" local/crossings
block stet > src/main.stet
stet release
out/main > printed.txt
block text | diff - printed.txt
