# test/readme.sh and slow/installed.sh both source this.

# Takes a README, and a command that builds the program on its standard input as tmp/example. Runs
# each `stet` block, and checks that it prints just the `text` block that goes with it.
check_readme_examples() {
  example_count=$(grep -c '^```stet$' "$1")
  test "$example_count" = "$(grep -c '^```text$' "$1")"
  mkdir -p tmp
  for number in $(seq "$example_count"); do
    print_block "$1" stet "$number" | "$2"
    tmp/example > tmp/example.txt
    print_block "$1" text "$number" | diff - tmp/example.txt
  done
}

# Takes a file, a language and a number from 1, and prints that block.
print_block() {
  awk -v fence='```'"$2" -v wanted="$3" \
    '/^```/ { inside = $0 == fence && ++count == wanted; next } inside' "$1"
}
