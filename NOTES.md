# Notes

## Open questions about the spec
None.

## Rules that must always hold
1. Every reversing path crosses gaps where it enters an isolated section, and again where it leaves
   it, whichever branches it takes inside.
2. With the gaps cut, nothing shorts, either in a section or in the rest of the track, however the
   sections' switches are set.
3. A layout without conflicts gets no gaps.
4. Every conflict that I'm shown is real, and I'm never told that there's none when there is one.
5. My own plan passes if it keeps rules 1, 2 and 7 with every section cut off all around, and only
   then. For gaps alone, each section has to be one block.
6. I get a proposal whenever gaps at the joints can cure my layout. If it's too short, I'm told so.
7. If a plan passes, my train can never bridge two gaps of one section at once.
8. Every "Too short" is real: my train can bridge those two gaps.
9. Every proposal with exit code 0 passes `check`.
10. Sharing never adds, moves or removes a gap, and never moves a piece onto or off the main track.
11. `--share` changes no answer unless it's given, and none that has exit code 1 or 2.
12. No section is passed or proposed without a train unless I'm told so.
13. With gaps alone, no block is blamed if switching the blocks that fit would make it needless.
14. `propose` never calls a section too short if a two-gap section that fits could take its place.

## Other rules
- A reversing path is any closed path of metal that joins one rail to the other, whether or not a
  train can drive it. So a wye counts. Every leg of a turnout is live, however it's thrown.
- A path names only pieces. So where two pieces meet at several joints, two paths can read the same.
- Sections may touch. The gap between them is a gap of both.
- An empty layout has no conflicts.
- One conflict can stand for many reversing paths, as when a loop has a siding in it.
- The first proposal ignores lengths. Each section is a whole run of plain track, measured in pieces.
  Fewer sections are preferred to longer ones. A turnout is isolated, by itself, only where a
  reversing path has no plain track. In a ring of plain track alone, one piece is.
- If that doesn't fit the train, the search counts a `three_way` or a `slip` as one turnout. Of
  sections with as many turnouts, it prefers one on the same loops as a gap of the first proposal,
  and then the one with the most pieces.
- A swap breaks ties in the same way. Its turnouts are the fewest beside the other sections as
  they're printed, so it's made again if a later change allows a better one.
- A swap may make another section needless, even one that fits. That one is dropped, and if there's a
  choice, those that are too short go first.
- A length is written in the digits 0 to 9 alone. A buffer may have one, which is never used.
- A missing length is reported at the `train` line, and by all three commands.
- "Too short" lines go by the layout's order of the first end that each names.
- A route may pass through a piece twice, as out to a balloon loop and back, and the piece counts
  both times.
- No route leads through a buffer or beyond an open end.
- Gaps go only at joints. So a piece that's joined to itself with its rails crossed can't be cured,
  and `propose` asks for a piece of track there.
- A gap with the main track on both sides, or the same section, cures nothing, since a train bridges
  it. It's allowed, as for block detection.
- If a plan names any section, it's taken to name them all. A section's pieces needn't touch.
- Sections that share a switch are printed as one. Its pieces, and then its gaps, go by the layout's
  order of pieces, and a piece's gaps go by end number. If two of them touch, the gap between them
  stays, and is still printed once for each side.
- If the sections can't all share, each in turn, in the layout's order, joins the first that it can.
- The library ignores the ids in a `Plan` that aren't in the layout.
- When `check` chooses the sections, the blocks with the most turnouts, and then the most pieces,
  stay on the main track if they can. A block that's too short for the train always does, if some
  choice passes. If no choice is safe, it blames only the reversing paths that need more gaps.
  Here an open end isn't a turnout, and a block's place in the layout is that of its first piece.
- An end may be left open. Every answer lists those ends, since a forgotten joint can hide a conflict.
  A refusal, such as of a layout that can't be cured, is just its one line on standard error.
- A remark on what wasn't measured comes just before that list, and only with exit code 0. The
  library's calls return plans and faults, with no remarks.
- A name has letters and digits of any script, with their accents and vowel signs, and `_` and `-`.
  It has to be typed the same way each time, in its case and in how its accents are stored.
- A layout's lines may be in any order.
- A line ends with LF, CR LF, CR, or any other of Unicode's line breaks: VT, FF, NEL, U+2028, U+2029.
- A layout may have up to 2^31 pieces. Without a train, 20,000 take under a second, unless thousands
  of crossovers share one long loop. Then the time grows with the square of the size, to about 15 s
  for 100,000. If each of those is a conflict of its own, so does the memory, to 2 GB for 20,000.
- With a train, or with `--share`, 1,000 pieces take ten seconds at most. If the sections can't all
  share, the time grows with the square of the size, to about 40 s for 22,000.
