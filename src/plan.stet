// A plan: where the gaps are, and which pieces are in isolated sections.
import ./layout { Joint, JointId, Layout, PieceId, Rail }
import ./reversing { Step, agrees_at, is_reversing }

// Any number will do. Pieces with the same one share a switch for their polarity.
pub type SectionId = Int

// A gap cuts both rails of a joint. The pieces that are in no section are the main track, whose
// polarity is fixed.
pub data Plan { gaps: Set<JointId> = Set(), section_of: Map<PieceId, SectionId> = Map() }

// Whether the joint is on the edge of a section.
pub fn Plan.is_border(self, joint: Joint) -> Bool {
  @section_of.get(joint.first.piece) != @section_of.get(joint.second.piece)
}

// The joints that need a gap.
pub fn Plan.borders(self, layout: Layout) -> Set<JointId> {
  claim never panics
  claim every id, joint in layout.joints { result.has(id) == @is_border(joint) }

  var borders = Set<JointId>()
  for id, joint in layout.joints {
    if @is_border(joint) { borders.add(id) }
  }

  borders
}

// The pieces of each section, in the layout's order.
pub fn Plan.sections(self, layout: Layout) -> List<List<PieceId>> {
  claim never panics
  claim every pieces in result {
    any section: SectionId { are_members(layout, self, section, pieces) }
  }

  claim every piece in 0..layout.pieces.size {
    if @section_of.has(piece) {
      any pieces in result { pieces.has(piece) }
    }
  }

  @pieces_by_section(layout).values()
}

// The same sections, in the same order, under their ids.
internal fn Plan.pieces_by_section(self, layout: Layout) -> Map<SectionId, List<PieceId>> {
  claim never panics
  claim every section, pieces in result { are_members(layout, self, section, pieces) }
  claim every piece in 0..layout.pieces.size {
    if @section_of.get(piece) is some(section) { result.has(section) }
  }

  var members = Map<SectionId, List<PieceId>>()
  for piece in 0..layout.pieces.size {
    invariant every section, pieces in members {
      every other: PieceId {
        pieces.has(other) == (other < piece and @section_of.get(other) == section)
      }
    }

    invariant every other in 0..piece {
      if @section_of.get(other) is some(section) { members.has(section) }
    }

    if @section_of.get(piece) is some(section) { members.get_or_insert(section, []).push(piece) }
  }

  members
}

pub spec fn are_members(layout: Layout, plan: Plan, section: SectionId, pieces: [PieceId]) -> Bool {
  every piece: PieceId {
    pieces.has(piece) == (piece < layout.pieces.size and plan.section_of.get(piece) == section)
  }
}

pub spec fn has_no_new_border(layout: Layout, before: Plan, after: Plan) -> Bool {
  every joint in layout.joints { before.is_border(joint) or not after.is_border(joint) }
}

pub spec fn splits_no_section(layout: Layout, plan: Plan, other: Plan) -> Bool {
  every p in 0..layout.pieces.size {
    every q in 0..layout.pieces.size {
      if plan.section_of.has(p) and plan.section_of.get(p) == plan.section_of.get(q) {
        other.section_of.get(p) == other.section_of.get(q)
      }
    }
  }
}

// The polarity agrees at every joint within a section, and within the main track.
pub spec fn suits(layout: Layout, plan: Plan, polarity: [Rail]) -> Bool {
  polarity.size == layout.pieces.size and every id, joint in layout.joints {
    plan.is_border(joint) or agrees_at(layout, polarity, id)
  }
}

pub spec fn has_polarity(layout: Layout, plan: Plan) -> Bool {
  any polarity: List<Rail> { suits(layout, plan, polarity) }
}

// The rest of this file says what makes a plan safe, in the terms of SPEC.md.

pub spec fn changes_section(plan: Plan, step: Step) -> Bool {
  plan.section_of.get(step.from) != plan.section_of.get(step.to)
}

// The path enters some section and leaves that same section, and it crosses a gap each time that
// it enters or leaves any section.
pub spec fn is_isolated(plan: Plan, path: [Step]) -> Bool {
  enters_and_leaves = any entry in path {
    changes_section(plan, entry) and plan.section_of.has(entry.to) and any exit in path {
      changes_section(plan, exit)
        and plan.section_of.get(exit.from) == plan.section_of.get(entry.to)
    }
  }

  enters_and_leaves and every step in path {
    if changes_section(plan, step) { plan.gaps.has(step.joint) }
  }
}

// Every reversing path is isolated, so none lies within one section or within the main track.
pub spec fn isolates_every_reversal(layout: Layout, plan: Plan) -> Bool {
  every path: List<Step> {
    if is_reversing(layout, path) { is_isolated(plan, path) }
  }
}

// With the gaps cut, no unbroken metal leads from a piece's rail A to its rail B.
pub spec fn leaves_no_short(layout: Layout, plan: Plan) -> Bool {
  every path: List<Step> {
    if is_reversing(layout, path) {
      any step in path { plan.gaps.has(step.joint) }
    }
  }
}

// No track leads out of a section without a gap, not even a dead end. If it did, the section's
// feed would meet its neighbor's, and throwing the switch would short them.
pub spec fn cuts_off_every_section(layout: Layout, plan: Plan) -> Bool {
  every id, joint in layout.joints {
    if plan.section_of.get(joint.first.piece) != plan.section_of.get(joint.second.piece) {
      plan.gaps.has(id)
    }
  }
}

pub spec fn is_safe(layout: Layout, plan: Plan) -> Bool {
  isolates_every_reversal(layout, plan)
    and leaves_no_short(layout, plan)
    and cuts_off_every_section(layout, plan)
}

pub spec fn can_be_wired(layout: Layout, plan: Plan) -> Bool {
  any polarity: List<Rail> { never_shorts(layout, plan, polarity) }
}

// This is the harm, with no talk of paths. Feed the rails by `polarity`, and throw the switches of
// any sections: no positive rail ever touches a negative one.
pub spec fn never_shorts(layout: Layout, plan: Plan, polarity: [Rail]) -> Bool {
  polarity.size == layout.pieces.size and every thrown: Set<SectionId> {
    every id, joint in layout.joints {
      first_sign = is_a_positive(plan, polarity, thrown, joint.first.piece)
      second_sign = is_a_positive(plan, polarity, thrown, joint.second.piece)
      plan.gaps.has(id) or joint.is_crossed == (first_sign != second_sign)
    }
  }
}

spec fn is_a_positive(
  plan: Plan,
  polarity: [Rail],
  thrown: Set<SectionId>,
  piece: PieceId,
) -> Bool {
  is_thrown = plan.section_of.get(piece) is some(section) and thrown.has(section)
  (polarity.get(piece) == Rail.a) != is_thrown
}
