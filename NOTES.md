# Notes

## Open questions about the spec
None.

## Rules that must always hold
1. Every reversing path crosses gaps where it enters an isolated section, and again where it leaves
   it, whichever branches it takes inside.
2. With the gaps cut, nothing shorts, either in a section or in the rest of the track, however the
   sections' switches are set.
3. A layout without conflicts gets no gaps.
4. Every conflict that I'm shown is real, and I'm never told that there's none when there is one.
5. A plan passes if it keeps rules 1 and 2, every section is cut off all around, and my train can
   never bridge two gaps of one section at once, and only then. For gaps alone, each section has to
   be one block.
6. I get a proposal whenever gaps at the joints can cure my layout. With exit code 0 it passes
   `check`, and otherwise I'm told that it's too short.
7. Every "Too short" is real: my train can bridge those two gaps.
8. No section is called too short needlessly: not by `propose` if a two-gap section that fits could
   take its place, nor for gaps alone if switching the blocks that fit would make it needless.
9. No section is passed or proposed without a train unless I'm told so.
10. Sharing only merges the sections of a proposal that has exit code 0. It never adds, moves or
    removes a gap, and never moves a piece onto or off the main track.

## Other rules

### Layouts
- A layout's lines may be in any order, and an empty layout has no conflicts.
- A line ends with LF, CR LF, CR, or any other of Unicode's line breaks: VT, FF, NEL, U+2028, U+2029.
- A name has letters and digits of any script, with their accents and vowel signs, and `_` and `-`.
  It has to be typed the same way each time, in its case and in how its accents are stored.
- A length is written in the digits 0 to 9 alone. A buffer may have one, which is never used.
- A missing length is reported at the `train` line, and by all three commands.
- Every leg of a turnout is live, however it's thrown.
- A route may pass through a piece twice, as out to a balloon loop and back, and the piece counts
  both times. No route leads through a buffer.

### Plans
- Gaps go only at joints. So a piece that's joined to itself with its rails crossed can't be cured,
  and `propose` asks for a piece of track there.
- A gap with the main track on both sides, or the same section, cures nothing, since a train bridges
  it. It's allowed, as for block detection.
- A section's pieces needn't touch. Sections may touch, and the gap between them is a gap of both.
- The library ignores the ids in a `Plan` that aren't in the layout.

### Choosing sections
- The first proposal ignores lengths. Each section is a whole run of plain track, measured in pieces.
  Fewer sections are preferred to longer ones. A turnout is isolated, by itself, only where a
  reversing path has no plain track. In a ring of plain track alone, one piece is.
- A `three_way` or a `slip` counts as one turnout.
- Of sections with as many turnouts, the search and the swaps prefer one on the same loops as a gap
  of the first proposal, and then the one with the most pieces.
- A swap's turnouts are the fewest beside the other sections as they're printed, so it's made again
  if a later change allows a better one.
- A swap may make even a section that fits needless. If there's a choice of which to drop, those that
  are too short go first.
- When `check` chooses among blocks, an open end isn't a turnout, and a block's place in the layout
  is that of its first piece.
- If the sections can't all share, they choose their switches in the layout's order.

### Answers
- A path names only pieces. So where two pieces meet at several joints, two paths can read the same.
- A "Too short" line's place in the layout's order is that of the first end that it names.
- A shared section's pieces, and then its gaps, go by the layout's order of pieces, and a piece's
  gaps go by end number. If two sections that share touch, the gap between them is still printed
  once for each side.
- A refusal, such as of a layout that can't be cured, is just its one line on standard error.
- The library's calls return plans and faults, with no remarks on what wasn't measured.
