// Finds where the track shorts itself.
import ./clashes { choose_closed_joints }
import ./forest { Forest }
import ./layout { JointId, Layout, Rail }
import ./reversing { Polarity, Step, agrees, agrees_at, is_reversing }

// A reversing path, and the joint on it where the survey's polarity clashes.
pub data Conflict { joint: JointId, path: List<Step> }

// The polarity agrees everywhere but at the conflicts' joints. So every reversing path passes over
// one of those, though there may be far more such paths than conflicts.
pub data Survey { polarity: Polarity, conflicts: List<Conflict> }

pub fn find_conflicts(layout: Layout) -> List<Conflict> {
  claim never panics
  claim terminates

  // Every conflict is real.
  claim every conflict in result { is_reversing(layout, conflict.path) }
  claim every conflict in result { has_its_joint(conflict) }

  // No reversing path is overlooked: each shares a joint with a conflict.
  claim every path: List<Step> {
    if is_reversing(layout, path) {
      any step in path {
        any conflict in result { conflict.joint == step.joint }
      }
    }
  }

  // With the conflicts' joints cut, the track could be fed.
  claim are_clashes(layout, result.map(conflict => conflict.joint))

  found = survey(layout, List.filled(layout.joints.size, true))
  prove every path: List<Step> {
    if is_reversing(layout, path) {
      any step in path { not agrees_at(layout, found.polarity, step.joint) }
    }
  } by {
    reversing.every_polarity_clashes(layout, found.polarity, path)
  }

  found.conflicts
}

// Looks for conflicts as if only the joints marked in `is_live` carried current.
pub fn survey(layout: Layout, is_live: [Bool]) -> Survey {
  require is_live.size == layout.joints.size

  claim never panics
  claim terminates
  claim result.polarity.size == layout.pieces.size
  claim every conflict in result.conflicts { is_live_and_reversing(layout, is_live, conflict.path) }
  claim every conflict in result.conflicts { has_its_joint(conflict) }
  claim every conflict in result.conflicts {
    conflict.joint < layout.joints.size and not agrees_at(layout, result.polarity, conflict.joint)
  }

  claim every id in 0..layout.joints.size {
    if is_live[id] and not agrees_at(layout, result.polarity, id) {
      any conflict in result.conflicts { conflict.joint == id }
    }
  }

  trees = Forest.grow(layout, is_live, choose_closed_joints(layout, is_live))
  var conflicts = List<Conflict>()
  for id, joint in layout.joints {
    if not is_live[id] or agrees(trees.polarity, joint) { continue }
    conflicts.push(Conflict { joint: id, path: trees.loop_through(layout, id) })
  }

  Survey { polarity: trees.polarity, conflicts }
}

// Some polarity clashes at these joints, and at no others.
pub spec fn are_clashes(layout: Layout, ids: [JointId]) -> Bool {
  any polarity: List<Rail> { clashes_just_at(layout, polarity, ids) }
}

pub spec fn clashes_just_at(layout: Layout, polarity: [Rail], ids: [JointId]) -> Bool {
  polarity.size == layout.pieces.size
    and (every id in ids {
      id < layout.joints.size and not agrees_at(layout, polarity, id)
    })
    and every id in 0..layout.joints.size { ids.has(id) or agrees_at(layout, polarity, id) }
}

pub spec fn has_its_joint(conflict: Conflict) -> Bool {
  any step in conflict.path { step.joint == conflict.joint }
}

pub spec fn is_live_and_reversing(layout: Layout, is_live: [Bool], path: [Step]) -> Bool {
  is_reversing(layout, path)
    and every step in path { step.joint < is_live.size and is_live[step.joint] }
}
