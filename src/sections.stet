// Decides which blocks of track need a switch for their polarity.
import graph { UnionFind }
import ./checking { find_faults }
import ./forest { steps_from }
import ./layout { JointId, Layout, PieceId }
import ./plan { Plan }
import ./wiring { Wiring }

// Makes a plan of gaps alone, by choosing sections among the blocks that they cut the track into.
// The plan is safe if any with these gaps is. If none is, every block is a section, so that its
// faults are the ones that only more gaps can cure.
pub fn choose_sections(layout: Layout, gaps: Set<JointId>) -> Plan {
  claim result.gaps == gaps

  var blocks = UnionFind.new()
  for id, joint in layout.joints {
    if not gaps.has(id) { _ = blocks.union(joint.first.piece, joint.second.piece) }
  }

  var plan = Plan { gaps }
  for piece, block in blocks.labels(layout.pieces.size) { plan.section_of[piece] = block }
  if find_faults(layout, plan).is_empty() { drop_needless_sections(layout, edit plan) }
  plan
}

// Returns each section to the main track if that causes no short, and leaves the gaps alone. It
// begins with the busiest, since trains should cross a switched section one at a time.
//
// Each section has to be one connected block, with no conflict in it or in the main track.
pub fn drop_needless_sections(layout: Layout, edit plan: Plan) {
  claim plan.gaps == old plan.gaps

  var wiring = Wiring.new()
  for joint in layout.joints {
    if not plan.is_border(joint) { wiring.connect(joint) }
  }

  var sections = plan.sections(layout)
  sections.sort_by(pieces => (-turnout_count(layout, pieces), -pieces.size))
  for pieces in sections {
    exits = pieces
      .flat_map(piece => steps_from(layout, piece))
      .filter(step => not plan.section_of.has(step.to))
    if wiring.would_short(layout, exits) { continue }

    for exit in exits { wiring.connect(layout.joints[exit.joint]) }
    for piece in pieces { plan.section_of.swap_remove(piece) }
  }
}

fn turnout_count(layout: Layout, pieces: [PieceId]) -> Int {
  pieces.count(piece => layout.pieces[piece].kind.has_branches())
}
