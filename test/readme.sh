#!/bin/sh
# Runs the commands that README.md shows, and compares what they print. It runs in an empty folder.
set -eu
. "$(dirname "$0")/helpers.sh"

project=$(dirname "$0")/..
mkdir tmp
ln -s "$PROGRAM" tmp/main
ln -s "$project/layouts" layouts

# An example begins at an indented "$ ", and goes on to the last indented line before the next prose.
awk '
  /^    \$ / { is_example = 1 }
  /^[^ ]/ { is_example = 0; blanks = "" }
  is_example && /^$/ { blanks = blanks "\n" }
  is_example && /^    / { print blanks substr($0, 5); blanks = "" }
' "$project/README.md" > shown
expect_text shown '$ tmp/main propose'
expect_text shown '$ tmp/main check'

# The examples don't show their exit codes.
sed -n 's/^\$ //p' shown | while read -r command; do
  echo "\$ $command"
  sh -c "$command" < /dev/null 2>&1 || true
done > printed

diff shown printed
