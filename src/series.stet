// Finds the pairs of joints that can be the only two gaps of a useful section.
//
// Joints are in series if every loop through one of them passes through all of the others. They cut
// the track into a ring of blocks, with one joint between each block and the next. So any stretch
// of that ring has just two gaps. Any other section that has two is one that no loop passes
// through.
import ./forest { Forest }
import ./layout { JointId, Layout }
import ./reversing { Step, is_step }

// Each series of two or more joints, in order around its ring.
pub fn find_series(layout: Layout) -> List<List<Step>> {
  claim never panics
  claim terminates
  claim every steps in result { are_steps(layout, steps) }

  every_joint = List.filled(layout.joints.size, true)
  trees = Forest.grow(layout, every_joint, every_joint)

  // Every loop is made up of the ones that these joints close, so those are the only ones to try.
  var closers = List<JointId>()
  for id in 0..layout.joints.size {
    if not trees.has_joint(layout, id) { closers.push(id) }
  }

  labels = label_by_loops(layout, trees, closers)

  var series = Map<Label, List<Step>>()
  for closer in closers {
    invariant every _, steps in series { are_steps(layout, steps) }

    for step in trees.loop_through(layout, closer) {
      invariant every _, steps in series { are_steps(layout, steps) }

      if labels[step.joint] is some(label) and label.last_closer == closer {
        series.get_or_insert(label, []).push(step)
      }
    }
  }

  series.values().filter(steps => steps.size > 1)
}

pub spec fn are_steps(layout: Layout, steps: [Step]) -> Bool {
  every step in steps { is_step(layout, step) }
}

// Names a series by the last loop through it, and by its first joint on that loop.
data Label { last_closer: JointId, first_joint: JointId }

// Two joints get the same label just if they're on the same loops. It's none if they're on none.
fn label_by_loops(layout: Layout, trees: Forest, closers: [JointId]) -> List<Label?> {
  proved require trees.spans(layout)
  proved require every id in closers { id < trees.is_live.size and trees.is_live[id] }

  claim never panics
  claim terminates
  claim result.size == layout.joints.size

  var labels = List<Label?>.filled(layout.joints.size, none)
  for closer in closers {
    var new_by_old = Map<Label?, Label>()
    for step in trees.loop_through(layout, closer) {
      fresh = Label { last_closer: closer, first_joint: step.joint }
      labels[step.joint] = new_by_old.get_or_insert(labels[step.joint], fresh)
    }
  }

  labels
}
