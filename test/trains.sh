#!/bin/sh
# With a train or with --share, each command has ten seconds for a layout of 1,000 pieces.
set -eu
. "$(dirname "$0")/helpers.sh"

in_time() { timeout 10 "$PROGRAM" "$@"; }

# One reversing ring, where any two joints could be the gaps. Only halving it leaves room for the
# train both inside the section and outside.
awk 'BEGIN {
  for (i = 0; i < 1000; i++) {
    print "track t" i
    print "length 1000 t" i
    print "join t" i ".2 t" (i + 1) % 1000 ".1", i ? "A-A" : "A-B"
  }
  print "train 499999"
}' > ring

# A double line of slips with one twist in it. Each two joints side by side could be the gaps, and
# the train reaches all of the others. The shorter side of the twist has the fewest turnouts.
awk 'BEGIN {
  for (i = 0; i < 1000; i++) {
    print "slip s" i
    print "length 20 s" i
    if (i > 0) print "join s" i - 1 ".3 s" i ".1 A-A"
    if (i > 0) print "join s" i - 1 ".4 s" i ".2", i == 300 ? "A-B" : "A-A"
  }
  print "train 1000000"
}' > slips

# A line of wyes that are made of turnouts alone. Each needs a section of its own, with its tail.
awk 'BEGIN {
  for (i = 0; i < 200; i++) {
    print "turnout west" i, "east" i, "apex" i
    print "track tail" i
    print "buffer stop" i
    print "length 20 west" i, "east" i, "apex" i, "tail" i
    print "join west" i ".2 east" i ".2 A-B"
    print "join west" i ".3 apex" i ".2 A-B"
    print "join east" i ".3 apex" i ".3 A-B"
    print "join apex" i ".1 tail" i ".1 A-A"
    print "join tail" i ".2 stop" i ".1 A-A"
    if (i > 0) print "join east" i - 1 ".1 west" i ".1 A-B"
  }
  print "train 1000000"
}' > wyes

# The proposal has this many sections of this many pieces, and passes with or without them named.
try_layout() {
  expect_exit 0 in_time propose "$1"
  expect_count out '^section' "$2"
  expect_count out '^gap' $((2 * $2))
  sizes=$(awk '/^section/ { print NF - 1 }' out | sort -u)
  [ "$sizes" = "$3" ] || fail "$1: expected sections of $3 pieces, but got $sizes"

  mv out plan
  grep '^gap' plan > gaps
  for file in plan gaps; do
    expect_exit 0 in_time check "$1" "$file"
    expect_count out '^Switch' "$2"
  done
}

try_layout ring 1 500
try_layout slips 1 300
try_layout wyes 200 3

sed 's/^train .*/train 500000/' ring > tight
expect_exit 1 in_time propose tight
expect_count out '^# Too short' 1

# A loop without room makes the search give up, so the other sections are swapped one at a time.
try_swapping() {
  cat "$1" - > cramped <<END
turnout fork
track loop
length 10 fork loop
join fork.2 loop.1 A-A
join loop.2 fork.3 A-B
END
  expect_exit 1 in_time propose cramped
  expect_count out '^# Too short' 1
  expect_count out '^section' $(($2 + 1))
  expect_count out '^gap' $((2 * $2 + 2))
}

try_swapping ring 1
try_swapping slips 1
try_swapping wyes 200

# Every other slip is in one section, which has a gap at every joint.
awk '/^join/ { print "gap", $2 } /^slip s[0-9]*[02468]$/ { names = names " " $2 }
  END { print "section" names }' slips > plan
expect_exit 1 in_time check slips plan
expect_count out '^Too short: a train of 1000000 bridges s0.3 and s2.1, which are 20 apart.$' 1

# With --share, the proposal has this many switches and the same gaps, and it passes.
try_sharing() {
  expect_exit 0 in_time propose "$1"
  grep '^gap' out | sort > gaps
  expect_exit 0 in_time propose --share "$1"
  expect_count out '^section' "$2"
  grep '^gap' out | sort | diff gaps -
  mv out plan
  expect_exit 0 in_time check "$1" plan
}

# Along the line of wyes, this train reaches a gap of every other one. A short one reaches none, and
# one in between reaches just the next.
try_sharing wyes 200
sed 's/^train .*/train 40/' wyes > neighbors
try_sharing neighbors 2
sed 's/^train .*/train 39/' wyes > roomy
try_sharing roomy 1

# Knots of three slips, with no train. Each has two sections, which would short if they were one.
awk 'BEGIN {
  for (i = 0; i < 333; i++) {
    print "slip a" i, "b" i, "c" i
    print "join a" i ".3 b" i ".2 A-B"
    print "join a" i ".4 c" i ".4 A-A"
    print "join c" i ".3 a" i ".2 A-B"
    print "join c" i ".1 b" i ".3 A-B"
    print "join a" i ".1 b" i ".4 A-A"
    print "join c" i ".2 b" i ".1 A-A"
  }
  print "buffer stop"
}' > knots
try_sharing knots 2
