// Cuts the track into blocks. A block is track that's still connected once the gaps are cut.
import graph { UnionFind }
import ./layout { Joint, JointId, Layout, PieceId }
import ./plan { Plan, cuts_off_every_section }

// A block goes by the id of its first piece.
pub type BlockId = PieceId

// For each piece, the block that it's in.
pub fn find_blocks(layout: Layout, gaps: Set<JointId>) -> List<BlockId> {
  claim never panics
  claim result.size == layout.pieces.size and every block in result { block < result.size }

  // Only a gap parts two blocks.
  claim every id, joint in layout.joints {
    gaps.has(id) or result[joint.first.piece] == result[joint.second.piece]
  }

  // No block could be split without another gap.
  claim every plan: Plan {
    if plan.gaps == gaps and cuts_off_every_section(layout, plan) {
      every piece, block in result { plan.section_of.get(piece) == plan.section_of.get(block) }
    }
  }

  var blocks = UnionFind.new()
  for id, joint in layout.joints {
    invariant every done in 0..id {
      gaps.has(done) or is_in_one_block(blocks, layout.joints[done])
    }

    invariant every plan: Plan {
      if plan.gaps == gaps and cuts_off_every_section(layout, plan) {
        splits_no_block(plan, blocks)
      }
    }

    if not gaps.has(id) { _ = blocks.union(joint.first.piece, joint.second.piece) }
  }

  blocks.labels(layout.pieces.size)
}

// The plan in which each block that's switched is a section, and the others are the main track.
pub fn switch_blocks(
  gaps: Set<JointId>,
  block_of: [BlockId],
  is_switched: fn(BlockId) -> Bool,
) -> Plan {
  claim identical(result.gaps, gaps)
  claim every piece, block in block_of {
    result.section_of.get(piece) == if is_switched(block) { block } else { none }
  }

  var plan = Plan { gaps }
  for piece, block in block_of {
    invariant every other, its_block in block_of {
      plan.section_of.get(other)
        == if other < piece and is_switched(its_block) { its_block } else { none }
    }

    if is_switched(block) { plan.section_of[piece] = block }
  }

  plan
}

spec fn is_in_one_block(blocks: UnionFind, joint: Joint) -> Bool {
  blocks.smallest_in_set(joint.first.piece) == blocks.smallest_in_set(joint.second.piece)
}

spec fn splits_no_block(plan: Plan, blocks: UnionFind) -> Bool {
  every piece: PieceId {
    plan.section_of.get(piece) == plan.section_of.get(blocks.smallest_in_set(piece))
  }
}
