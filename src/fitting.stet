// Finds the sections that are too short for the longest train.
import ./layout { End, JointId, Layout, Length, PieceId, is_joined_by }
import ./plan { Plan, SectionId, are_members }
import ./routes { distances_from, has_route }

// The train can never bridge two gaps of one section. With no train, every plan fits.
pub spec fn fits(layout: Layout, plan: Plan) -> Bool {
  every section: SectionId { section_fits(layout, plan, section) }
}

pub spec fn section_fits(layout: Layout, plan: Plan, section: SectionId) -> Bool {
  train = layout.train else return true
  are_further_apart(layout, plan, section, train)
}

// Every route between two of the section's gaps is longer than this.
pub spec fn are_further_apart(layout: Layout, plan: Plan, section: SectionId, limit: Int) -> Bool {
  every from: JointId, to: JointId, length: Int {
    if from != to
        and is_gap_of(layout, plan, section, from)
        and is_gap_of(layout, plan, section, to)
        and has_route(layout, from, to, length) {
      length > limit
    }
  }
}

// The joint has the section on just one side.
pub spec fn is_gap_of(layout: Layout, plan: Plan, section: SectionId, id: JointId) -> Bool {
  if id >= layout.joints.size { return false }
  joint = layout.joints[id]
  (plan.section_of.get(joint.first.piece) == section)
    != (plan.section_of.get(joint.second.piece) == section)
}

// The train can bridge these two gaps of one section. Each is named by its end in the section.
pub data Bridge { train: Length, first: End, second: End, distance: Size }

// The ends are in one section, at two of its gaps. They're as far apart as the bridge says, which
// is no more than the train's length, and no two of the section's gaps are closer.
pub spec fn is_real_bridge(layout: Layout, plan: Plan, bridge: Bridge) -> Bool {
  section = plan.section_of.get(bridge.first.piece) else return false
  layout.train == bridge.train
    and bridge.distance <= bridge.train
    and are_further_apart(layout, plan, section, bridge.distance - 1)
    and any from: JointId, to: JointId {
      from != to
        and is_gap_at(layout, plan, section, from, bridge.first)
        and is_gap_at(layout, plan, section, to, bridge.second)
        and has_route(layout, from, to, bridge.distance)
    }
}

pub spec fn is_gap_at(
  layout: Layout,
  plan: Plan,
  section: SectionId,
  id: JointId,
  end: End,
) -> Bool {
  is_gap_of(layout, plan, section, id)
    and is_joined_by(layout.joints[id], end)
    and plan.section_of.get(end.piece) == section
}

pub spec fn has_bridge(plan: Plan, bridges: [Bridge], section: SectionId) -> Bool {
  any bridge in bridges { plan.section_of.get(bridge.first.piece) == section }
}

// The closest two gaps of each section that doesn't fit, in the layout's order.
pub fn find_bridges(layout: Layout, plan: Plan) -> List<Bridge> {
  claim never panics
  claim terminates
  claim every bridge in result { is_real_bridge(layout, plan, bridge) }
  claim every section: SectionId {
    section_fits(layout, plan, section) != has_bridge(plan, result, section)
  }

  claim result.is_empty() == fits(layout, plan)

  train = layout.train else return []
  sections = plan.sections(layout)
  var bridges = List<Bridge>()
  for at, pieces in sections {
    invariant every bridge in bridges { is_real_bridge(layout, plan, bridge) }
    invariant every done in sections[..at] {
      every piece in done {
        if plan.section_of.get(piece) is some(section) {
          section_fits(layout, plan, section) or has_bridge(plan, bridges, section)
        }
      }
    }

    if find_bridge(layout, train, plan, pieces) is some(bridge) { bridges.push(bridge) }
  }

  bridges.sort_by(bridge => bridge.first.piece)
  prove every section: SectionId {
    if not section_fits(layout, plan, section) { has_bridge(plan, bridges, section) }
  } by {
    if every piece in 0..layout.pieces.size { plan.section_of.get(piece) != section } {
      empty_section_fits(layout, plan, section)
    }

    prove any piece in 0..layout.pieces.size { plan.section_of.get(piece) == section }
  }

  prove every bridge in bridges {
    plan.section_of.get(bridge.first.piece) is some(section)
      and not section_fits(layout, plan, section)
  }

  bridges
}

pub fn short_sections(layout: Layout, plan: Plan) -> Set<SectionId> {
  claim never panics
  claim terminates
  claim every section: SectionId { result.has(section) != section_fits(layout, plan, section) }

  Set.of(find_bridges(layout, plan).filter_map(bridge => plan.section_of.get(bridge.first.piece)))
}

fn find_bridge(layout: Layout, train: Length, plan: Plan, pieces: [PieceId]) -> Bridge? {
  proved require layout.train == train
  proved require any section: SectionId { are_members(layout, plan, section, pieces) }

  claim never panics
  claim terminates
  claim every section: SectionId {
    if are_members(layout, plan, section, pieces) {
      if result is some(bridge) {
        is_real_bridge(layout, plan, bridge) and plan.section_of.get(bridge.first.piece) == section
      } else {
        section_fits(layout, plan, section)
      }
    }
  }

  gaps = gaps_around(layout, plan, pieces)
  prove every section: SectionId {
    if are_members(layout, plan, section, pieces) { are_gaps_of(layout, plan, section, gaps) }
  } by {
    prove every id, joint in layout.joints {
      if is_gap_of(layout, plan, section, id) {
        gaps.has(Gap { joint: id, end: joint.first })
          or gaps.has(Gap { joint: id, end: joint.second })
      }
    }
  }

  closest_gaps(layout, train, gaps)
}

// A joint on the edge of a section, and its end that's inside.
data Gap { joint: JointId, end: End }

spec fn are_gaps_of(layout: Layout, plan: Plan, section: SectionId, gaps: [Gap]) -> Bool {
  (every gap in gaps { is_gap_at(layout, plan, section, gap.joint, gap.end) })
    and every id: JointId {
      if is_gap_of(layout, plan, section, id) {
        any gap in gaps { gap.joint == id }
      }
    }
}

spec fn is_at_border(layout: Layout, plan: Plan, gap: Gap) -> Bool {
  layout.joints.get(gap.joint) is some(joint)
    and is_joined_by(joint, gap.end)
    and plan.is_border(joint)
}

fn gaps_around(layout: Layout, plan: Plan, pieces: [PieceId]) -> List<Gap> {
  proved require every piece in pieces { piece < layout.pieces.size }

  claim never panics
  claim every gap: Gap {
    result.has(gap) == (pieces.has(gap.end.piece) and is_at_border(layout, plan, gap))
  }

  var gaps = List<Gap>()
  for at, piece in pieces {
    invariant every gap: Gap {
      gaps.has(gap) == (pieces[..at].has(gap.end.piece) and is_at_border(layout, plan, gap))
    }

    gaps += layout.ends_of(piece).filter_map(end => {
      joint = try layout.joint_at(end)
      if plan.is_border(layout.joints[joint]) { Gap { joint, end } } else { none }
    })
  }

  gaps
}

// It's none if the train can't bridge any two. A tie goes to the pair that comes first, and since
// every route can be driven both ways, that pair is in order too.
fn closest_gaps(layout: Layout, train: Length, gaps: [Gap]) -> Bridge? {
  proved require layout.train == train and every gap in gaps { gap.joint < layout.joints.size }

  claim never panics
  claim terminates
  claim if result is some(bridge) { is_between(layout, gaps, bridge) }
  claim every first in gaps { has_none_closer(layout, train, result, first, gaps) }

  var closest: Bridge? = none
  for at, first in gaps {
    invariant if closest is some(bridge) { is_between(layout, gaps, bridge) }
    invariant every done in gaps[..at] { has_none_closer(layout, train, closest, done, gaps) }

    limit = closest?.distance else train
    distances = distances_from(layout, first.joint, limit)
    for tried, second in gaps {
      invariant if closest is some(bridge) { is_between(layout, gaps, bridge) }
      invariant (closest?.distance else train) <= limit
      invariant every done in gaps[..at] { has_none_closer(layout, train, closest, done, gaps) }
      invariant has_none_closer(layout, train, closest, first, gaps[..tried])

      if second.joint == first.joint { continue }
      distance = distances.to(layout.joints[second.joint]) else continue
      if closest is some(best) and best.distance <= distance { continue }
      closest = Bridge { train, first: first.end, second: second.end, distance }
    }
  }

  closest
}

spec fn is_between(layout: Layout, gaps: [Gap], bridge: Bridge) -> Bool {
  layout.train == bridge.train and bridge.distance <= bridge.train and any first in gaps {
    any second in gaps {
      first.joint != second.joint
        and first.end == bridge.first
        and second.end == bridge.second
        and has_route(layout, first.joint, second.joint, bridge.distance)
    }
  }
}

spec fn has_none_closer(
  layout: Layout,
  train: Int,
  closest: Bridge?,
  first: Gap,
  others: [Gap],
) -> Bool {
  every second in others {
    every length: Int {
      if first.joint != second.joint and has_route(layout, first.joint, second.joint, length) {
        if closest is some(bridge) { length >= bridge.distance } else { length > train }
      }
    }
  }
}

pub proof fn empty_section_fits(layout: Layout, plan: Plan, section: SectionId) {
  require every piece in 0..layout.pieces.size { plan.section_of.get(piece) != section }
  claim section_fits(layout, plan, section)
}
