// Finds the sections that are too short for the longest train.
import ./layout { End, JointId, Layout, Length, PieceId }
import ./plan { Plan }
import ./routes { distances_from }

// The train can bridge these two gaps of one section. Each is named by its end in the section.
pub data Bridge { train: Length, first: End, second: End, distance: Size }

// The closest two gaps of each section that doesn't fit, in the layout's order.
pub fn find_bridges(layout: Layout, plan: Plan) -> List<Bridge> {
  train = layout.train else return []
  var bridges = List<Bridge>()
  for pieces in plan.sections(layout) {
    if closest_gaps(layout, train, gaps_around(layout, plan, pieces)) is some(bridge) {
      bridges.push(bridge)
    }
  }

  bridges.sorted_by(bridge => bridge.first.piece)
}

// A joint on the edge of a section, and its end that's inside.
data Gap { joint: JointId, end: End }

fn gaps_around(layout: Layout, plan: Plan, pieces: [PieceId]) -> List<Gap> {
  var gaps = List<Gap>()
  for piece in pieces {
    gaps += layout.ends_of(piece).filter_map(end => {
      joint = try layout.joint_at(end)
      if plan.is_border(layout.joints[joint]) { Gap { joint, end } } else { none }
    })
  }

  gaps
}

// It's none if the train can't bridge any two. A tie goes to the pair that comes first, and since
// every route can be driven both ways, that pair is in order too.
fn closest_gaps(layout: Layout, train: Length, gaps: [Gap]) -> Bridge? {
  var closest: Bridge? = none
  for first in gaps {
    distances = distances_from(layout, first.joint, closest?.distance else train)
    for second in gaps {
      if second.joint == first.joint { continue }
      distance = distances.to(layout.joints[second.joint]) else continue
      if closest is some(best) and best.distance <= distance { continue }
      closest = Bridge { train, first: first.end, second: second.end, distance }
    }
  }

  closest
}
