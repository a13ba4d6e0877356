// Looks for a safe plan that fits the train, among the sections that have two gaps each.
//
// Such a section is a stretch of one series, with all of the sidings and dead ends along it. If it
// has no conflict of its own, it cures the loops through that series and no others, wherever its
// gaps are. So a whole new plan needs only the best stretch of each series.
import ./blocks { BlockId, find_blocks, switch_blocks }
import ./layout { JointId, Layout, Length, PieceId }
import ./plan { Plan }
import ./reversing { Step, is_step }
import ./routes { distances_from }
import ./series { are_steps, find_series }
import ./wiring { Wiring }

// A section that fits, and has no conflict inside it.
pub data Stretch { entry: Step, exit: JointId, cost: Cost, cures_all: Bool }

// The lowest is best. A junction is a turnout, or an open end, since more track may lie beyond it.
pub data Cost { junctions: i128, is_new_series: Bool, pieces_outside: i128 }

pub Cost is Ordered

pub spec fn Stretch.is_in(self, layout: Layout) -> Bool {
  is_step(layout, @entry) and @exit < layout.joints.size
}

// The pieces between its two gaps, in the layout's order. This goes over the whole layout.
pub fn Stretch.find_pieces(self, layout: Layout) -> List<PieceId> {
  proved require @is_in(layout)

  claim never panics

  block_of = find_blocks(layout, Set.of([@entry.joint, @exit]))
  var pieces = List<PieceId>()
  for piece, block in block_of {
    if block == block_of[@entry.to] { pieces.push(piece) }
  }

  pieces
}

// It's none if no such sections would do. Ties go to the series that have one of `usual_gaps`.
pub fn plan_stretches(layout: Layout, usual_gaps: Set<JointId>) -> Plan? {
  claim never panics
  claim terminates

  var stretches =
    find_stretches(layout, usual_gaps).filter_map(series => series.min_by(stretch => stretch.cost))
  stretches.sort_by(stretch => stretch.cost)
  if stretches.first_where(stretch => stretch.cures_all) is some(single) {
    return plan_of(layout, [single])
  }

  plan_of(layout, try needed_stretches(layout, stretches))
}

// For each series, the best stretch that begins at each of its joints.
pub fn find_stretches(layout: Layout, usual_gaps: Set<JointId>) -> List<List<Stretch>> {
  claim never panics
  claim terminates
  claim every stretches in result { are_in_layout(layout, stretches) }

  train = layout.train else return []
  junctions = List.filled_by(layout.pieces.size, piece => count_junctions(layout, piece))
  find_series(layout).map(series => {
    is_new_series = not series.any(step => usual_gaps.has(step.joint))
    stretches_along(layout, train, series, junctions, is_new_series)
  })
}

spec fn are_in_layout(layout: Layout, stretches: [Stretch]) -> Bool {
  every stretch in stretches { stretch.is_in(layout) }
}

// Begins with a cut in each stretch's series, and closes each one that can be, from the worst up.
// So each that's left is needed, and no better one could take its place. None of them overlap,
// since of two stretches that do, one cures all that the other does. It's none if all of them won't
// do.
fn needed_stretches(layout: Layout, best_first: [Stretch]) -> List<Stretch>? {
  proved require are_in_layout(layout, best_first)

  claim never panics
  claim if result is some(stretches) { are_in_layout(layout, stretches) }

  cuts = Set.of(best_first.map(stretch => stretch.exit))
  var wiring = Wiring.new(), needed = List<Stretch>()
  for id, joint in layout.joints {
    if cuts.has(id) { continue }
    if not wiring.try_connect(joint) { return none }
  }

  for stretch in reverse best_first {
    if not wiring.try_connect(layout.joints[stretch.exit]) { needed.push(stretch) }
  }

  needed
}

fn stretches_along(
  layout: Layout,
  train: Length,
  series: [Step],
  junctions: [u8],
  is_new_series: Bool,
) -> List<Stretch> {
  proved require layout.train is not none and are_steps(layout, series)
  proved require junctions.size == layout.pieces.size

  claim never panics
  claim terminates
  claim are_in_layout(layout, result)

  block_of = find_blocks(layout, Set.of(series.map(step => step.joint)))
  contents = contents_of_blocks(layout, junctions, block_of)
  cures_all = not contents.any(block => block.has_conflict)
  twice_around = series + series
  var stretches = List<Stretch>()
  for at, entry in series {
    var best: Stretch? = none
    within_reach = distances_from(layout, entry.joint, train)
    var cost = Cost { junctions: 0, is_new_series, pieces_outside: layout.pieces.size }
    for exit in twice_around[at + 1..at + series.size] {
      block = contents[block_of[exit.from]]
      if block.has_conflict { break }

      cost.junctions += block.junctions
      cost.pieces_outside -= block.pieces
      if within_reach.to(layout.joints[exit.joint]) is not none { continue }
      if best is some(other) and other.cost <= cost { continue }
      best = Stretch { entry, exit: exit.joint, cost, cures_all }
    }

    if best is some(stretch) { stretches.push(stretch) }
  }

  stretches
}

fn count_junctions(layout: Layout, piece: PieceId) -> u8 {
  open_ends = layout.ends_of(piece).count(end => layout.joint_at(end) is none)
  u8(open_ends + Int(layout.pieces[piece].kind.has_branches()))
}

data Contents { junctions: Size = 0, pieces: Size = 0, has_conflict: Bool = false }

// What's in each block, by its id.
fn contents_of_blocks(layout: Layout, junctions: [u8], block_of: [BlockId]) -> List<Contents> {
  proved require junctions.size == layout.pieces.size and block_of.size == layout.pieces.size
  proved require every block in block_of { block < layout.pieces.size }

  claim never panics
  claim result.size == layout.pieces.size

  var contents = List.filled(layout.pieces.size, Contents {})
  for piece, block in block_of {
    invariant contents.size == block_of.size
    invariant every each in contents { each.junctions <= 255 * piece and each.pieces <= piece }

    contents[block].junctions += junctions[piece]
    contents[block].pieces += 1
  }

  var wiring = Wiring.new()
  for joint in layout.joints {
    block = block_of[joint.first.piece]
    if block != block_of[joint.second.piece] { continue }
    if not wiring.try_connect(joint) { contents[block].has_conflict = true }
  }

  contents
}

fn plan_of(layout: Layout, stretches: [Stretch]) -> Plan {
  proved require are_in_layout(layout, stretches)

  claim never panics

  gaps = Set.of(stretches.flat_map(stretch => [stretch.entry.joint, stretch.exit]))
  block_of = find_blocks(layout, gaps)
  entered = Set.of(stretches.map(stretch => block_of[stretch.entry.to]))
  switch_blocks(gaps, block_of, block => entered.has(block))
}
