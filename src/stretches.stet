// Looks for a safe plan that fits the train, among the sections that have two gaps each.
//
// Such a section is a stretch of one series, with all of the sidings and dead ends along it. If it
// has no conflict of its own, it cures the loops through that series and no others, wherever its
// gaps are. So only the best stretch of each series matters.
import graph { UnionFind }
import ./layout { JointId, Layout, Length, PieceId }
import ./plan { Plan }
import ./reversing { Step }
import ./routes { distances_from }
import ./sections { section_per_block }
import ./series { find_series }
import ./wiring { Wiring }

// A section that fits, and has no conflict inside it.
data Stretch { entry: Step, exit: JointId, rank: Rank, cures_all: Bool }

// The lowest is best. An open end counts as a turnout, since more track may lie beyond it.
data Rank { turnouts: Int, is_new_series: Bool, pieces_outside: Int }

Rank is Ordered

// It's none if no such sections would do. Ties go to the series that have one of `usual_gaps`.
pub fn plan_stretches(layout: Layout, usual_gaps: Set<JointId>) -> Plan? {
  train = try layout.train
  var stretches = List<Stretch>()
  for series in find_series(layout) {
    is_new_series = not series.any(step => usual_gaps.has(step.joint))
    if best_stretch(layout, train, series, is_new_series) is some(best) { stretches.push(best) }
  }

  stretches.sort_by(stretch => stretch.rank)
  if stretches.first_where(stretch => stretch.cures_all) is some(single) {
    return plan_of(layout, [single])
  }

  plan_of(layout, try needed_stretches(layout, stretches))
}

// Begins with a cut in each stretch's series, and closes each one that can be, from the worst up.
// So each that's left is needed, and no better one could take its place. None of them overlap,
// since of two stretches that do, one cures all that the other does. It's none if all of them won't
// do.
fn needed_stretches(layout: Layout, best_first: [Stretch]) -> List<Stretch>? {
  cuts = Set.of(best_first.map(stretch => stretch.exit))
  var wiring = Wiring.new(), needed = List<Stretch>()
  for id, joint in layout.joints {
    if cuts.has(id) { continue }
    if wiring.clashes_at(joint) { return none }
    wiring.connect(joint)
  }

  for stretch in reverse best_first {
    joint = layout.joints[stretch.exit]
    if wiring.clashes_at(joint) { needed.push(stretch) } else { wiring.connect(joint) }
  }

  needed
}

fn best_stretch(layout: Layout, train: Length, series: [Step], is_new_series: Bool) -> Stretch? {
  blocks = cut_into_blocks(layout, series)
  cures_all = not blocks.any(block => block.has_conflict)
  var best: Stretch? = none
  for at, entry in series {
    within_reach = distances_from(layout, entry.joint, train)
    var rank = Rank { turnouts: 0, is_new_series, pieces_outside: layout.pieces.size }
    for exit in series[at + 1..] + series[..at] {
      block = blocks[exit.from]
      if block.has_conflict { break }

      rank.turnouts += block.turnouts
      rank.pieces_outside -= block.pieces
      if within_reach.to(layout.joints[exit.joint]) is not none { continue }
      if best is some(other) and other.rank <= rank { continue }
      best = Stretch { entry, exit: exit.joint, rank, cures_all }
    }
  }

  best
}

data Block { turnouts: Int = 0, pieces: Int = 0, has_conflict: Bool = false }

// For each piece, what's in its block once the joints of the series are cut.
fn cut_into_blocks(layout: Layout, series: [Step]) -> List<Block> {
  cuts = Set.of(series.map(step => step.joint))
  var groups = UnionFind.new(), wiring = Wiring.new(), clashes = List<PieceId>()
  var open_ends = layout.pieces.map(piece => piece.kind.end_count)
  for id, joint in layout.joints {
    open_ends[joint.first.piece] -= 1
    open_ends[joint.second.piece] -= 1
    if cuts.has(id) { continue }

    _ = groups.union(joint.first.piece, joint.second.piece)
    if wiring.clashes_at(joint) { clashes.push(joint.first.piece) } else { wiring.connect(joint) }
  }

  labels = groups.labels(layout.pieces.size)
  var blocks = List.filled(layout.pieces.size, Block {})
  for piece in clashes { blocks[labels[piece]].has_conflict = true }
  for id, piece in layout.pieces {
    edit block = blocks[labels[id]]
    block.turnouts += Int(piece.kind.has_branches()) + open_ends[id]
    block.pieces += 1
  }

  labels.map(label => blocks[label])
}

fn plan_of(layout: Layout, stretches: [Stretch]) -> Plan {
  gaps = Set.of(stretches.flat_map(stretch => [stretch.entry.joint, stretch.exit]))
  blocks = section_per_block(layout, gaps).section_of
  chosen = Set.of(stretches.filter_map(stretch => blocks.get(stretch.entry.to)))
  Plan { gaps, section_of: blocks.filter((_, block) => chosen.has(block)) }
}
