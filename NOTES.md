# Notes

## Open questions about the spec
- **Should a section be as long as a train?** In practice it should, but the spec gives no lengths.
  So a layout has none, and a section of any length passes.
- **Is a reversing path one that a train can drive without backing up?** Here it's any closed path
  along the rails that joins one rail to the other, since current ignores which way a turnout
  faces. So a wye counts. Every leg of a turnout is taken to be live, however it's thrown.
- **May two sections touch?** The spec doesn't forbid it, so they may, with gaps between them.
- **Should an isolated turnout take its dead end with it?** For a wye of turnouts alone, `propose`
  isolates one turnout, with three gaps. That's safe by the spec, but almost any train is longer,
  and would short it. With the tail in the section, it would take two gaps and could hold a train.
- **Should a path say which ends it uses?** It names only pieces. So where two pieces meet at several
  joints, as two slips may, `a > b > a` doesn't say which, and two conflicts can read the same.
- **Should an empty layout be refused?** It gets "No conflicts." and the exit code 0, even if it's
  empty because the program that was to write it failed.

## Rules that must always hold
1. Every reversing path crosses gaps where it enters an isolated section, and again where it leaves
   it, whichever branches it takes inside.
2. With the gaps cut, nothing shorts, either in a section or in the rest of the track, however the
   sections' switches are set.
3. A layout without conflicts gets no gaps.
4. Every conflict that I'm shown is real, and I'm never told that there's none when there is one.
5. My own plan passes if it keeps rules 1 and 2 with every section cut off all around, and only then.
6. I get a proposal whenever gaps at the joints can cure my layout.

## Other rules
- One conflict can stand for many reversing paths, as when a loop has a siding in it.
- A proposed section is a whole run of plain track, and its length is counted in pieces. Fewer
  sections are preferred to longer ones. A turnout is isolated, by itself, only where a reversing
  path has no plain track. In a ring of plain track alone, one piece is.
- Gaps go only at joints. So a piece that's joined to itself with its rails crossed can't be cured,
  and `propose` asks for a piece of track there.
- A gap with the main track on both sides, or the same section, cures nothing, since a train bridges
  it. It's allowed, as for block detection.
- If a plan names any section, it's taken to name them all. A section's pieces needn't touch.
- The library ignores the ids in a `Plan` that aren't in the layout.
- When `check` chooses the sections, the blocks with the most turnouts, and then the most pieces,
  stay on the main track if they can. If no choice is safe, it blames only the reversing paths that
  need more gaps.
- An end may be left open. Every answer lists those ends, since a forgotten joint can hide a conflict.
  A refusal, such as of a layout that can't be cured, is just its one line on standard error.
- A name has letters and digits of any script, with their accents and vowel signs, and `_` and `-`.
  It has to be typed the same way each time, in its case and in how its accents are stored.
- A layout's lines may be in any order.
- A line ends with LF, CR LF, CR, or any other of Unicode's line breaks: VT, FF, NEL, U+2028, U+2029.
- A layout may have up to 2^31 pieces. 20,000 take under a second, unless thousands of crossovers
  share one long loop. Then the time grows with the square of the size, to about 15 s for 100,000.
  If each of those crossovers is a conflict of its own, so does the memory, to 2 GB for 20,000.
