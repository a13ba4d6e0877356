#!/bin/sh
# Runs the commands on layouts of 20,000 pieces or more, which is far more than any basement holds.
set -eu
. "$(dirname "$0")/helpers.sh"

# A main line with a branch to a balloon loop at each turnout.
awk 'BEGIN {
  for (i = 0; i < 7000; i++) {
    print "turnout main" i, "fork" i
    print "track loop" i
    print "join main" i ".3 fork" i ".1 A-A"
    print "join fork" i ".2 loop" i ".1 A-A"
    print "join loop" i ".2 fork" i ".3 A-B"
    if (i > 0) print "join main" i - 1 ".2 main" i ".1 A-A"
  }
}' > balloons

# A dogbone with thousands of crossovers. Each is the longest run on a very long reversing path,
# which makes this the slow case. Isolating the two ends cures them all.
awk 'BEGIN {
  for (i = 0; i < 3500; i++) {
    print "turnout up" i, "down" i
    print "track north" i, "south" i, "cross" i, "over" i
    print "join up" i ".3 cross" i ".1 A-A"
    print "join cross" i ".2 over" i ".1 A-A"
    print "join over" i ".2 down" i ".3 A-B"
    print "join up" i ".2 north" i ".1 A-A"
    print "join down" i ".2 south" i ".1 A-A"
    if (i > 0) print "join north" i - 1 ".2 up" i ".1 A-A"
    if (i > 0) print "join south" i - 1 ".2 down" i ".1 A-A"
  }
  print "track west"
  print "join west.1 up0.1 A-A"
  print "join west.2 down0.1 A-A"
  print "join north" i - 1 ".2 south" i - 1 ".2 A-A"
}' > dogbone

# Two tracks side by side, where every other link between them reverses. Each loop is short, so this
# takes under a second. It takes a minute if the rounds of moves mend just one loop each.
awk 'BEGIN {
  for (i = 0; i < 12000; i++) {
    print "turnout up" i, "down" i
    print "track north" i, "south" i, "link" i
    print "join up" i ".2 north" i ".1 A-A"
    print "join down" i ".2 south" i ".1 A-A"
    if (i > 0) print "join north" i - 1 ".2 up" i ".1 A-A"
    if (i > 0) print "join south" i - 1 ".2 down" i ".1 A-A"
  }
  for (i = 0; i < 12000; i++) {
    print "join up" i ".3 link" i ".1 A-A"
    print "join link" i ".2 down" i ".3", i % 2 ? "A-B" : "A-A"
  }
}' > ladder

try_layout() {
  expect_exit 1 "$PROGRAM" conflicts "$1"
  expect_count out '^Conflict' "$2"

  "$PROGRAM" propose "$1" > "$1.plan"
  expect_count "$1.plan" '^section' "$2"
  expect_count "$1.plan" '^gap' $((2 * $2))
  "$PROGRAM" check "$1" "$1.plan" > "$1.verdict"
  expect_count "$1.verdict" '^Switch' "$2"

  grep '^gap' "$1.plan" | "$PROGRAM" check "$1" - > "$1.chosen"
  diff "$1.verdict" "$1.chosen"
}

try_layout balloons 7000
try_layout dogbone 2

expect_exit 0 timeout 15 "$PROGRAM" propose ladder
expect_count out '^section' 6000
