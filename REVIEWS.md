# Reviews

## 2027-01-06, at 97deb36

**No bug found.**

### What I tried
- 82,000 random layouts through the built command, against a separate brute-force model of the
  current and the train. That covered the exit codes, the printed proposals, their "Too short" lines
  and ties, which sections share, plans of gaps alone, and giving each `--share` answer to `check`.
  Up to 10 pieces, the search missed no plan whose sections have two gaps each.
- 240,000 more for how a proposal is chosen: the longest run, no spare gap and no needless turnout.
  On the 5,000 of those that took the search (up to 12 pieces), it gave a single section whenever one
  would do, and none that could be swapped for one with fewer turnouts.
- Time. On 1,360 random layouts of about 1,000 pieces, the slowest `propose --share` or `check` took
  1.4 s. Without a train, `conflicts` and `propose` took 0.2 s for about 20,000.
- Text: empty, cut short or doubled files, mixed line breaks, keywords and other scripts as names,
  control characters, bad UTF-8, and numbers that are too large or oddly written.
- The command: `--share` misplaced or repeated, a link, a folder, standard input twice, and full or
  closed output.
- The library, from another project: ids that aren't in the layout, a train at the exact limit, and
  both failures of `propose_shared`.

### For the owner to decide
README.md or NOTES.md names each of these, so they aren't bugs. But each could hurt a user.

1. **Without a `train` line, `--share` joins sections however close they are.** Take two balloon
   loops of 200, whose turnouts of 20 are joined points to points. They get one switch, with no
   warning. Add `train 100`, and `check` refuses that plan, since two of its gaps are 40 apart. Each
   loop alone has room, so it's the sharing that does the harm. Should `--share` say that it had no
   train to measure by?
2. **Next to an open end, a bare turnout can be the section, even with a train.** The layout below
   gets `section f`, which is 20 long, for a train of 100, with exit code 0 and the usual remark that
   nothing is joined to f.1. Lay track at f.1 and gap it, and `check` says "Too short". Should such a
   proposal say that it only fits while that end stays open?

       turnout f s g
       track a b line loop
       join f.2 a.1 A-A
       join a.2 s.1 A-A
       join s.2 b.1 A-A
       join b.2 f.3 A-B
       join s.3 line.1 A-A
       join line.2 g.1 A-A
       join g.2 loop.1 A-A
       join loop.2 g.3 A-B
       length 20 f s g
       length 60 a b
       length 200 line loop
       train 100

3. **`propose` can say "Too short" when a plan that fits exists.** In that layout, join another
   balloon like `g` and `loop` to f.1. `propose` offers `section b`, 60 long, and exits with 1. Yet
   `section a s b line`, with three gaps, passes `check` beside the two balloons' sections. The
   output doesn't hint at that, so a user may relay track for nothing.
4. **One loop without room makes others look too short.** Take a train of 100, a balloon of 80, and a
   far one with a spur between two tracks of 80. Both are called too short, though `check` has no
   complaint of the second once its section takes in the spur.
5. **`--share` can ask for a reverser too many.** Take four balloons a, b, c and d along a line, each
   within a train's reach of just its neighbors. Listed as `a d b c`, they get three switches (`a d`,
   `b`, `c`), though two (`a c`, `b d`) pass `check`. The output doesn't say why they're apart.
6. **A lost joint hides a conflict, with exit code 0.** Without its last line, layouts/balloon.txt
   gets "No conflicts, so no gaps". The only sign is the list of open ends.
