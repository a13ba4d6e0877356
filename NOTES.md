# Notes

## Open questions about the spec
- **Should a section be as long as a train?** In practice it should, but the spec gives no lengths.
  So a layout has none, and a section of any length passes.
- **Is a reversing path one that a train can drive without backing up?** Here it's any closed path
  along the rails that joins one rail to the other, since current ignores which way a turnout
  faces. So a wye counts. Every leg of a turnout is taken to be live, however it's thrown.
- **May two sections touch?** The spec doesn't forbid it, so they may, with gaps between them.

## Rules that must always hold
1. Every reversing path crosses gaps where it enters an isolated section, and again where it leaves
   it, whichever branches it takes inside.
2. With the gaps cut, nothing shorts, either in a section or in the rest of the track, however the
   sections' switches are set.
3. A layout without conflicts gets no gaps.
4. Every conflict that I'm shown is real, and I'm never told that there's none when there is one.
5. My own plan passes if it keeps rules 1 and 2, and only then.
6. I get a proposal whenever gaps at the joints can cure my layout.
