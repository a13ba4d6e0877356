// Proposes sections to isolate.
import ./checking { find_faults }
import ./conflicts { find_conflicts }
import ./layout { Joint, JointId, Layout }
import ./plan { Plan, can_be_wired, is_safe }
import ./reversing { Step, is_reversing }
import ./runs { Runs }
import ./sections { drop_needless_sections }

// This joint joins a piece to itself with its rails crossed. A section needs two gaps, and that
// path has only one joint.
pub data Incurable { joint: JointId }

pub fn propose(layout: Layout) -> Plan {
  claim if succeeds { is_safe(layout, result) and can_be_wired(layout, result) }

  // A layout without conflicts gets no gaps.
  claim if every path: List<Step> { not is_reversing(layout, path) } {
    succeeds and result.gaps.is_empty() and result.section_of.is_empty()
  }

  // It gives up only if no plan would be safe.
  claim if fails {
    every plan: Plan { not is_safe(layout, plan) }
  }

  if layout.joints.find_where(joint => is_incurable(joint)) is some(joint) {
    proof one_joint_cannot_be_isolated(layout, joint)
    fail Incurable { joint }
  }

  conflicts = find_conflicts(layout)
  plan = if conflicts.is_empty() { Plan {} } else { isolate(layout, conflicts.map(c => c.joint)) }
  if not find_faults(layout, plan).is_empty() { panic("a proposal puts a border at every clash") }
  plan
}

fn is_incurable(joint: Joint) -> Bool {
  joint.is_crossed and joint.first.piece == joint.second.piece
}

// Puts the border of a section at each of the joints where the polarity clashes. The section
// is the run that ends there, or one of the joint's pieces if no run does.
fn isolate(layout: Layout, clashes: [JointId]) -> Plan {
  runs = Runs.of(layout)
  var plan = Plan {}
  for id in clashes {
    joint = layout.joints[id]
    if plan.is_border(joint) { continue }

    run = runs.ending_at(layout, joint)
    if run.is_empty() { plan.section_of[joint.first.piece] = id }
    for piece in run { plan.section_of[piece] = id }
  }

  drop_needless_sections(layout, edit plan)
  for id, joint in layout.joints {
    if plan.is_border(joint) { plan.gaps.add(id) }
  }

  plan
}

proof fn one_joint_cannot_be_isolated(layout: Layout, id: JointId) {
  require id < layout.joints.size, is_incurable(layout.joints[id])
  claim any path: List<Step> { is_reversing(layout, path) }
  claim every plan: Plan { not is_safe(layout, plan) }

  piece = layout.joints[id].first.piece
  path: List<Step> = [Step { joint: id, from: piece, to: piece }]
  prove is_reversing(layout, path)
}
