# Reviews

Points 1, 2, 4, 7, 9 and 11 below have since been mended, by the ticket at cc9ffa3.

## 2027-01-06, at 97deb36

**No bug found.**

### What I tried
- 82,000 random layouts through the built command, against a separate brute-force model of the
  current and the train. That covered the exit codes, the printed proposals, their "Too short" lines
  and ties, which sections share, plans of gaps alone, and giving each `--share` answer to `check`.
  Up to 10 pieces, the search missed no plan whose sections have two gaps each.
- 240,000 more for how a proposal is chosen: the longest run, no spare gap and no needless turnout.
  On the 5,000 of those that took the search (up to 12 pieces), it gave a single section whenever one
  would do, and none that could be swapped for one with fewer turnouts.
- Time. On 1,360 random layouts of about 1,000 pieces, the slowest `propose --share` or `check` took
  1.4 s. Without a train, `conflicts` and `propose` took 0.2 s for about 20,000.
- Text: empty, cut short or doubled files, mixed line breaks, keywords and other scripts as names,
  control characters, bad UTF-8, and numbers that are too large or oddly written.
- The command: `--share` misplaced or repeated, a link, a folder, standard input twice, and full or
  closed output.
- The library, from another project: ids that aren't in the layout, a train at the exact limit, and
  both failures of `propose_shared`.

### For the owner to decide
README.md or NOTES.md names each of these, so they aren't bugs. But each could hurt a user.

1. **Without a `train` line, `--share` joins sections however close they are.** Take two balloon
   loops of 200, whose turnouts of 20 are joined points to points. They get one switch, with no
   warning. Add `train 100`, and `check` refuses that plan, since two of its gaps are 40 apart. Each
   loop alone has room, so it's the sharing that does the harm. Should `--share` say that it had no
   train to measure by?
2. **Next to an open end, a bare turnout can be the section, even with a train.** The layout below
   gets `section f`, which is 20 long, for a train of 100, with exit code 0 and the usual remark that
   nothing is joined to f.1. Lay track at f.1 and gap it, and `check` says "Too short". Should such a
   proposal say that it only fits while that end stays open?

       turnout f s g
       track a b line loop
       join f.2 a.1 A-A
       join a.2 s.1 A-A
       join s.2 b.1 A-A
       join b.2 f.3 A-B
       join s.3 line.1 A-A
       join line.2 g.1 A-A
       join g.2 loop.1 A-A
       join loop.2 g.3 A-B
       length 20 f s g
       length 60 a b
       length 200 line loop
       train 100

3. **`propose` can say "Too short" when a plan that fits exists.** In that layout, join another
   balloon like `g` and `loop` to f.1. `propose` offers `section b`, 60 long, and exits with 1. Yet
   `section a s b line`, with three gaps, passes `check` beside the two balloons' sections. The
   output doesn't hint at that, so a user may relay track for nothing.
4. **One loop without room makes others look too short.** Take a train of 100, a balloon of 80, and a
   far one with a spur between two tracks of 80. Both are called too short, though `check` has no
   complaint of the second once its section takes in the spur.
5. **`--share` can ask for a reverser too many.** Take four balloons a, b, c and d along a line, each
   within a train's reach of just its neighbors. Listed as `a d b c`, they get three switches (`a d`,
   `b`, `c`), though two (`a c`, `b d`) pass `check`. The output doesn't say why they're apart.
6. **A lost joint hides a conflict, with exit code 0.** Without its last line, layouts/balloon.txt
   gets "No conflicts, so no gaps". The only sign is the list of open ends.

## 2027-01-06, second review, at 7ae8317

**No bug found.** I looked where the review above didn't.

### What I tried
- Middle-sized layouts, of up to about 220 pieces, grown from a line or an oval by adding sidings,
  crossovers, balloons and spurs. 44,000 went through the built command against a model of my own:
  that the search finds a plan just when sections with two gaps would do (2,300 needed it), that no
  section is needless or could have fewer turnouts, and which sections share.
- What `conflicts` and `check` print. Each path was followed over the layout, with its `|` marks.
  126,000 plans that name their sections, most of them damaged or padded with gaps, were compared
  with the model for "Missing gap", "Too short" and "Switch" lines, in order.
- 45,000 more layouts for the longest run and spare gaps, and 137,000 plans of gaps alone for the
  verdict and exactly which blocks get switched.
- The ticket's "every answer is as today": all of those `check` runs, and `conflicts` and `propose`
  on the first 44,000 layouts, gave the same bytes and exit codes as a build of 0ca4681.
- The same track with its lines shuffled. See 12 below.
- Time for `check` as well as `propose`, on grids, strips and rings of slips, with up to a gap at
  every joint: 0.2 s at worst for about 20,000 pieces without a train, and 0.9 s for 1,000 with one.
- The command: files named `help`, `--share` or `-x`, or in bad UTF-8, `--share=false`, closed
  standard input, and a pipe that stalls in mid-file.

### For the owner to decide
Again, README.md or NOTES.md names the rule behind each, so they aren't bugs. The numbers go on from
the list above. The first three can end in a short, after exit code 0.

7. **README.md's own example of `--share` fails with any real train.** This is a case of 1, but one
   that a user is likely to copy. In layouts/dogbone.txt, the shared gaps west1.1 and east3.2 are
   just one turnout apart. Add the lines below, and `check` refuses the plan that README.md shows
   ("a train of 150 bridges west1.1 and east3.2, which are 20 apart"), and `--share` gives two
   switches. Should the example be a layout whose loops can really share?

       length 20 upper lower
       length 100 west1 west2 west3 east1 east2 east3
       train 150

8. **A turnout whose ends are misnumbered hides a "Too short".** Here the points of `s` really face
   `a`, but that end was typed as 2 and the spur as 1. So the program sees no way to drive round the
   loop, and `propose` exits with 0, with gaps at a.2 and b.1. Swap s.1 and s.2, and `check` says
   that those gaps are 20 apart. Should it remark on a section that fits only because no route joins
   its gaps?

       turnout f s
       track a b stem
       buffer x y
       join x.1 stem.1 A-A
       join stem.2 f.1 A-A
       join f.2 a.1 A-A
       join a.2 s.2 A-A
       join s.3 b.1 A-A
       join b.2 f.3 A-B
       join s.1 y.1 A-A
       length 20 f s a b
       length 200 stem
       train 100

9. **Lengths without a `train` line are ignored, and nothing says so.** In layouts/wye.txt, make
   east-leg1 and east-leg2 5 long, the other track 300, and the turnouts 20. `propose` picks the leg
   that's 10 long, and `check` says "The plan is safe." With `train 100`, it picks `main`.
10. **With gaps alone, a gap for block detection inside a loop spoils a good plan.** On the dogbone
    of 7, `gap west1.1 west2.1 west3.1 west3.2 east1.1 east3.2` gets "Too short", though it passes
    once the two loops are named as sections. Or it passes with the wrong side switched: give
    layouts/balloon.txt lengths of 60 and `train 150`, and `gap north.1 bend.1 south.2` gets "Switch
    the polarity of: stop stem fork", which is all of the main line. Neither answer hints that a
    `section` line would help.
11. **With gaps alone, one loop without room gets another blamed.** It's 4 again, but in `check`.
    Take a train of 100, a balloon `tight` of 80, and a far one of `a` (200), `b` (200) and `c` (30).
    `gap tight.1 tight.2 a.1 c.1 c.2` calls both `tight` and `c` too short. Lengthen just `tight`,
    and the same gaps pass, with `a b` switched.
12. **The order of a layout's lines can decide whether `propose` finds a plan.** One shuffle changed
    the exit code for 155 of the 44,000 layouts. I read five of the smallest. In each, a turnout is
    isolated by itself, the order picks which, and the train is shorter than some turnouts but not
    others. So it may not matter to a real train.
