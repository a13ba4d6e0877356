// Proposes sections to isolate.
import ./checking { find_faults, find_wiring_faults }
import ./conflicts { are_clashes, find_conflicts }
import ./dropping { drop_needless_sections }
import ./fitting { Bridge, find_bridges, fits, is_real_bridge }
import ./layout { Joint, JointId, Layout, PieceId }
import ./plan { Plan, SectionId, can_be_wired, has_polarity, is_safe }
import ./reversing { Step, is_reversing }
import ./runs { Runs }
import ./stretches { plan_stretches }
import ./swapping { swap_short_sections }

// This joint joins a piece to itself with its rails crossed. A section needs two gaps, and that
// path has only one joint.
pub data Incurable { joint: JointId }

// No plan was found that fits the train. This one is safe, but has these sections that don't.
pub data TooShort { plan: Plan, bridges: List<Bridge> }

pub fn propose(layout: Layout) -> Plan {
  claim never panics
  claim terminates

  // Every proposal passes the check.
  claim if succeeds {
    is_safe(layout, result) and can_be_wired(layout, result) and fits(layout, result)
  }

  // A layout without conflicts gets no gaps.
  claim if every path: List<Step> { not is_reversing(layout, path) } {
    succeeds and result.gaps.is_empty() and result.section_of.is_empty()
  }

  // It has no plan to offer just if none would be safe.
  claim (fails Incurable(_)) == every plan: Plan { not is_safe(layout, plan) }

  // One that's too short is still safe, and what's said of it is true.
  claim if fails TooShort(error) {
    is_safe(layout, error.plan)
      and not fits(layout, error.plan)
      and not error.bridges.is_empty()
      and every bridge in error.bridges { is_real_bridge(layout, error.plan, bridge) }
  }

  plan = propose_without_train(layout)
  if find_bridges(layout, plan).is_empty() { return plan }

  // The search is only tested, so its answer has to pass the check, which is proved.
  if plan_stretches(layout, plan.gaps) is some(other) and find_faults(layout, other).is_empty() {
    return other
  }

  swapped = swap_short_sections(layout, plan)
  if find_faults(layout, swapped).is_empty() { return swapped }
  fail TooShort { plan: swapped, bridges: find_bridges(layout, swapped) }
}

fn propose_without_train(layout: Layout) -> Plan {
  claim never panics
  claim terminates
  claim if succeeds {
    is_safe(layout, result) and can_be_wired(layout, result) and has_polarity(layout, result)
  }

  // A layout without conflicts gets no gaps.
  claim if every path: List<Step> { not is_reversing(layout, path) } {
    succeeds and result.gaps.is_empty() and result.section_of.is_empty()
  }

  // It gives up only if no plan would be safe.
  claim if fails {
    every plan: Plan { not is_safe(layout, plan) }
  }

  if layout.joints.find_where(joint => is_incurable(joint)) is some(joint) {
    proof one_joint_cannot_be_isolated(layout, joint)
    fail Incurable { joint }
  }

  conflicts = find_conflicts(layout)
  plan = if conflicts.is_empty() { Plan {} } else { isolate(layout, conflicts.map(c => c.joint)) }
  if not find_wiring_faults(layout, plan).is_empty() {
    panic("a proposal puts a border at every clash")
  }

  plan
}

fn is_incurable(joint: Joint) -> Bool {
  joint.is_crossed and joint.first.piece == joint.second.piece
}

fn isolate(layout: Layout, clashes: [JointId]) -> Plan {
  proved require are_clashes(layout, clashes) and are_curable(layout, clashes)

  claim never panics
  claim terminates
  claim is_safe(layout, result)

  var plan = put_borders_at(layout, clashes)
  drop_needless_sections(layout, edit plan)
  plan.gaps = plan.borders(layout)
  proof checking.any_polarity_shows_safety(layout, plan)
  plan
}

spec fn are_curable(layout: Layout, clashes: [JointId]) -> Bool {
  every id in clashes {
    layout.joints.get(id) is some(joint) and joint.first.piece != joint.second.piece
  }
}

// Puts the border of a section at each of the joints where the polarity clashes. The section
// is the run that ends there, or one of the joint's pieces if no run does.
fn put_borders_at(layout: Layout, clashes: [JointId]) -> Plan {
  proved require are_curable(layout, clashes)

  claim never panics
  claim every id in clashes { result.is_border(layout.joints[id]) }

  runs = Runs.of(layout)
  var plan = Plan {}
  for at, id in clashes {
    invariant every done in clashes[..at] { plan.is_border(layout.joints[done]) }
    invariant every piece: PieceId {
      if plan.section_of.get(piece) is some(section) {
        any done in clashes[..at] { done == section }
      }
    }

    joint = layout.joints[id]
    if plan.is_border(joint) { continue }

    run = runs.ending_at(layout, joint)
    source = plan.section_of.get(joint.first.piece)
    carve_out(edit plan, source, if run.is_empty() { [joint.first.piece] } else { run }, id)
  }

  plan
}

// Moves those of the pieces that are in `source`, which is none for the main track, to a new
// section. Taking them from just one place is what keeps every border.
fn carve_out(edit plan: Plan, source: SectionId?, pieces: [PieceId], section: SectionId) {
  claim every piece: PieceId {
    before = (old plan).section_of.get(piece)
    plan.section_of.get(piece)
      == if pieces.has(piece) and before == source { section } else { before }
  }

  for piece in pieces {
    if plan.section_of.get(piece) == source { plan.section_of[piece] = section }
  }
}

proof fn one_joint_cannot_be_isolated(layout: Layout, id: JointId) {
  require id < layout.joints.size, is_incurable(layout.joints[id])
  claim any path: List<Step> { is_reversing(layout, path) }
  claim every plan: Plan { not is_safe(layout, plan) }

  piece = layout.joints[id].first.piece
  path: List<Step> = [Step { joint: id, from: piece, to: piece }]
  prove is_reversing(layout, path)
}
