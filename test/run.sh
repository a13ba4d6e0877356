#!/bin/sh
# Tests the output and exit codes of the built program, $PROGRAM. It runs in an empty folder.
set -eu
. "$(dirname "$0")/helpers.sh"

printf 'turnout t\ntrack loop\njoin t.2 loop.1 A-A\njoin loop.2 t.3 A-B\n' > balloon
expect_exit 1 "$PROGRAM" conflicts balloon
expect_text out 'Conflict: t > loop > t'

expect_exit 2 "$PROGRAM" conflicts missing
expect_text err 'no such file or folder'

# A plan that was cut short must not look like a whole one.
if [ -c /dev/full ]; then
  expect_exit 3 sh -c '"$PROGRAM" propose balloon > /dev/full'
  expect_text err 'the output is incomplete'
fi

expect_exit 0 "$PROGRAM" --help
expect_text out usage
