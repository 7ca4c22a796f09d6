# Reads README.md's examples. Source this from the project's top.
readme=$PWD/README.md

# Prints the block of a kind that has a number, counting from 1.
block() {
  awk -v kind="$1" -v number="$2" '
    /^```/ { is_inside = $0 == "```" kind && ++seen == number; next }
    is_inside' "$readme"
}

# Calls the function $1 for each `stet` block, which it gets on standard input. Its argument is the
# matching `text` block, which is what the example should print.
for_each_example() {
  count=$(grep -c '^```stet$' "$readme")
  test "$count" -eq "$(grep -c '^```text$' "$readme")"
  for number in $(seq "$count"); do
    block stet "$number" | "$1" "$(block text "$number")"
  done
}
