// Chooses the joints where the polarity is left to clash. Each becomes a conflict, and then the end
// of a section, so they're best few, and at the ends of long runs. Safety doesn't depend on this.
import ./forest { Forest }
import ./layout { JointId, Layout }
import ./runs { Runs }
import ./wiring { Wiring }

// Marks all of the live joints that can be closed without a short. The others are the clashes.
pub fn choose_closed_joints(layout: Layout, is_live: [Bool]) -> List<Bool> {
  require is_live.size == layout.joints.size

  claim never panics
  claim terminates
  claim result.size == layout.joints.size

  runs = Runs.of(layout)
  run_lengths = layout.joints.map(joint => runs.ending_at(layout, joint).size)
  live = layout.joint_ids().filter(id => is_live[id])
  others = live.filter(id => run_lengths[id] == 0)
  run_ends = live.filter(id => run_lengths[id] > 0).sorted_by(id => run_lengths[id])

  // A reversing path clashes at the last of its joints to be closed, so short runs go first. But
  // that can close a dogbone's oval before any of its crossovers, and leave a clash on every one,
  // which no single move improves. So the opposite order gets a try too.
  first_try = close_in_order(layout, is_live, others + run_ends, run_lengths)
  second_try = close_in_order(layout, is_live, others + run_ends.reversed(), run_lengths)
  closes_more = second_try.count(closed => closed) > first_try.count(closed => closed)
  if closes_more { second_try } else { first_try }
}

// Closes each of the live joints in turn unless it would short, and then improves on that.
fn close_in_order(
  layout: Layout,
  is_live: [Bool],
  live: [JointId],
  run_lengths: [Int],
) -> List<Bool> {
  proved require is_live.size == layout.joints.size and run_lengths.size == layout.joints.size
  proved require every id in live { id < layout.joints.size }

  claim never panics
  claim terminates
  claim result.size == layout.joints.size

  var is_closed = List.filled(layout.joints.size, false), wiring = Wiring.new()
  for id in live { is_closed[id] = wiring.try_connect(layout.joints[id]) }

  // Every round that moves a clash lowers the cost. Stopping if one didn't shows that this ends.
  var best = cost(live, run_lengths, is_closed)
  while move_clashes(layout, is_live, run_lengths, edit is_closed) {
    decreases (best.0, best.1 - i128.min_value())

    latest = cost(live, run_lengths, is_closed)
    if latest >= best { break }
    best = latest
  }

  is_closed
}

// Fewer clashes cost less, and so do as many on longer runs.
fn cost(live: [JointId], run_lengths: [Int], is_closed: [Bool]) -> (Size, i128) {
  clashes = live.filter(id => not is_closed[id])
  (clashes.size, -clashes.sum(id => i128(run_lengths[id])))
}

// A closed joint is a bottleneck if it's the only way between its two sides. Swapping the polarity
// of one side moves every clash between them onto that joint. So a loop with ten sidings can have
// one conflict in place of ten.
//
// Each clash votes for the best bottleneck on its path, and the bottlenecks are used from the best
// down. A move spoils the others on its clashes' paths, and their voters choose again. So a round
// makes all of the moves that are apart. Returns whether anything moved, which leaves fewer
// clashes, or else as many on longer runs.
fn move_clashes(
  layout: Layout,
  is_live: [Bool],
  run_lengths: [Int],
  edit is_closed: List<Bool>,
) -> Bool {
  proved require is_live.size == layout.joints.size and run_lengths.size == layout.joints.size
  proved require is_closed.size == layout.joints.size

  claim never panics
  claim terminates
  claim is_closed.size == layout.joints.size

  clashes = layout.joint_ids().filter(id => is_live[id] and not is_closed[id])
  if clashes.is_empty() { return false }

  trees = Forest.grow(layout, is_live, is_closed)
  clashes_over = count_loops_over(layout, trees, clashes)
  merits = layout.joint_ids()
    .map(id => Merit { clashes: clashes_over[id], run_length: run_lengths[id], id })
  var is_usable = find_bottlenecks(layout, trees, is_closed)
  var voters = Map<JointId, List<JointId>>(), has_moved = false
  vote(layout, trees, merits, is_usable, clashes, edit voters)

  bottlenecks = layout.joint_ids().filter(id => is_usable[id]).sorted_by(id => merits[id])
  for bottleneck in reverse bottlenecks {
    invariant are_all_live(trees, voters)

    its_voters = voters.swap_remove(bottleneck) else continue
    if not is_usable[bottleneck] {
      vote(layout, trees, merits, is_usable, its_voters, edit voters)
      continue
    }

    has_moved = true
    is_closed[bottleneck] = false
    for clash in its_voters {
      is_closed[clash] = true
      for step in trees.loop_through(layout, clash) { is_usable[step.joint] = false }
    }
  }

  has_moved
}

// How good a place a joint is for a clash. The highest is best: the one that most clashes' loops
// pass over, and then the one with the longest run.
data Merit { clashes: Int, run_length: Int, id: JointId }

Merit is Ordered

// Lists each of the clashes under the best usable bottleneck on its path, if moving there is a
// gain.
fn vote(
  layout: Layout,
  trees: Forest,
  merits: [Merit],
  is_usable: [Bool],
  clashes: [JointId],
  edit voters: Map<JointId, List<JointId>>,
) {
  proved require trees.spans(layout) and are_live(trees, clashes) and are_all_live(trees, voters)
  proved require merits.size == layout.joints.size and is_usable.size == layout.joints.size

  claim never panics
  claim terminates
  claim are_all_live(trees, voters)

  for clash in clashes {
    invariant are_all_live(trees, voters)

    candidates = trees.loop_through(layout, clash)
      .map(step => step.joint)
      .filter(id => is_usable[id] and merits[id].run_length > 0)
    best = candidates.max_by(id => merits[id]) else continue
    if (merits[best].clashes, merits[best].run_length) > (1, merits[clash].run_length) {
      voters.get_or_insert(best, []).push(clash)
    }
  }
}

spec fn are_live(trees: Forest, ids: [JointId]) -> Bool {
  every id in ids { id < trees.is_live.size and trees.is_live[id] }
}

spec fn are_all_live(trees: Forest, voters: Map<JointId, List<JointId>>) -> Bool {
  every _, clashes in voters { are_live(trees, clashes) }
}

// For each joint, the number of these clashes whose loops pass over it.
fn count_loops_over(layout: Layout, trees: Forest, clashes: [JointId]) -> List<Int> {
  proved require trees.spans(layout) and clashes.size <= layout.joints.size
  proved require every clash in clashes { clash < layout.joints.size and trees.is_live[clash] }

  claim never panics
  claim terminates
  claim result.size == layout.joints.size

  var counts = List.filled(layout.joints.size, 0)
  for done, clash in clashes {
    // No count overflows, since a loop has fewer than 2^32 steps.
    invariant every count in counts { count <= done * (1 << 32) }

    for at, step in trees.loop_through(layout, clash) {
      invariant every count in counts { count <= done * (1 << 32) + at }

      counts[step.joint] += 1
    }
  }

  counts
}

fn find_bottlenecks(layout: Layout, trees: Forest, is_closed: [Bool]) -> List<Bool> {
  proved require trees.spans(layout) and is_closed.size == layout.joints.size

  claim never panics
  claim terminates
  claim result.size == layout.joints.size

  var is_bottleneck = copy is_closed
  for id in layout.joint_ids() {
    if not (trees.is_live[id] and is_closed[id]) or trees.has_joint(layout, id) { continue }
    for step in trees.loop_through(layout, id) { is_bottleneck[step.joint] = false }
  }

  is_bottleneck
}
