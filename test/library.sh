#!/bin/sh
# Uses the library as its users do, from a project of their own. It runs in an empty folder.
set -eu

library=$(dirname "$0")/..
stet new . tool empty
stet add "$library" rail/polarity

# Runs the program on standard input, and compares what it prints.
expect_output() {
  cat > src/main.stet
  output=$(stet run src/main.stet)
  [ "$output" = "$1" ] || { echo "expected '$1', but got '$output'"; exit 1; }
}

# The example in README.md, as it's written there.
sed -n '/^## The library/,/^|/s/^    //p' "$library/README.md" | expect_output 'Cut joints [0, 1]'
