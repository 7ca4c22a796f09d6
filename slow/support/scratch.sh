# Helpers for trying the package from other projects. Source this from the project's top. The
# projects go in $folder, which is removed at the end. Like a new user's, they start with no saved
# proofs, so the first one takes over a minute to add the package.
package=$PWD
folder=$(mktemp -d)
trap 'rm -rf "$folder"' EXIT
export STET_CACHE="$folder/cache"

# Makes a project of a name and a kind in place of any earlier one, and goes into it.
new_project() {
  cd "$folder"
  rm -rf "$1"
  stet new "$1" "$2" empty
  cd "$1"
}

# Adds the package in a folder under a name, which has to pass with no error.
add() {
  stet add "$1" "$2" > "$folder/added.txt" 2>&1 || { cat "$folder/added.txt"; exit 1; }
  if grep "error:" "$folder/added.txt"; then exit 1; fi
}

# Makes a program that has added this package.
new_app() {
  new_project app tool
  add "$package" local/crossings
}

# Makes a package that's built on this one, in $folder/inner. Its source is on standard input.
new_inner() {
  source=$(cat)
  new_project inner package
  printf '%s\n' "$source" > inner.stet
  add "$package" local/crossings
  stet check
}

# Releases the program whose source is on standard input, and compares what it prints with $1.
expect_release_prints() {
  cat > src/main.stet
  stet release
  out/main > "$folder/printed.txt"
  printf '%s\n' "$1" | diff - "$folder/printed.txt"
}
