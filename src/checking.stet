// Checks a plan.
part proofs/checking

import ./conflicts { survey }
import ./fitting { Bridge, find_bridges, fits, is_real_bridge }
import ./layout { JointId, Layout, PieceId, Rail }
import ./plan {
  Plan, can_be_wired, changes_section, cuts_off_every_section, has_polarity, is_isolated, is_safe,
  never_shorts, suits,
}
import ./reversing { Step, agrees_at, is_path, is_reversing }

pub type Fault =
  | missing_gap(JointId)    // The joint is on the edge of a section, and has no gap.
  | short(List<Step>)       // This reversing path crosses no gap.
  | unswitched(List<Step>)  // This one crosses gaps, but stays in one section or on the main track.
  | too_short(Bridge)       // The train can bridge two gaps of one section.

// Whether the sections fit the train is only asked of a plan that's safe.
pub fn find_faults(layout: Layout, plan: Plan) -> List<Fault> {
  claim never panics
  claim terminates

  // A plan passes if it's safe and the train can't bridge a section's gaps, and only then.
  claim result.is_empty() == (is_safe(layout, plan) and fits(layout, plan))
  claim if result.is_empty() { can_be_wired(layout, plan) and has_polarity(layout, plan) }

  // What each fault says is true, and it's about the train just if the plan is safe.
  claim every fault in result {
    is_real(layout, plan, fault) and (fault is :too_short(_)) == is_safe(layout, plan)
  }

  faults = find_wiring_faults(layout, plan)
  if not faults.is_empty() { return faults }
  find_bridges(layout, plan).map(bridge => Fault.too_short(bridge))
}

// Finds the faults that a plan has however short the train is.
pub fn find_wiring_faults(layout: Layout, plan: Plan) -> List<Fault> {
  claim never panics
  claim terminates

  // A plan passes if it's safe, and only then.
  claim result.is_empty() == is_safe(layout, plan)
  claim if result.is_empty() { can_be_wired(layout, plan) and has_polarity(layout, plan) }

  // What each fault says is true.
  claim every fault in result { is_real_wiring_fault(layout, plan, fault) }

  // A train's wheels bridge a gap, so one protects nothing unless a switch can match its two sides.
  // That's why the gaps inside a section, or on the main track, count as live.
  is_live = layout.joints.map(joint => not plan.is_border(joint))
  found = survey(layout, is_live)

  var faults = List<Fault>()
  for id in 0..layout.joints.size {
    invariant every fault in faults { is_real_wiring_fault(layout, plan, fault) }

    // Without this and the next loop's last invariant, the proof is only sometimes found.
    invariant if faults.is_empty() {
      every done in 0..id { is_live[done] or plan.gaps.has(done) }
    }

    if not is_live[id] and not plan.gaps.has(id) { faults.push(:missing_gap(id)) }
  }

  for at, conflict in found.conflicts {
    invariant every fault in faults { is_real_wiring_fault(layout, plan, fault) }
    invariant if faults.is_empty() { at == 0 and cuts_off_every_section(layout, plan) }

    crosses_gap = conflict.path.any(step => plan.gaps.has(step.joint))
    faults.push(if crosses_gap { :unswitched(conflict.path) } else { :short(conflict.path) })
  }

  proof if faults.is_empty() {
    polarity_shows_safety(layout, plan, found.polarity)
    prove never_shorts(layout, plan, found.polarity)
  } else {
    fault_shows_danger(layout, plan, faults[0])
  }

  faults
}

pub spec fn is_real_wiring_fault(layout: Layout, plan: Plan, fault: Fault) -> Bool {
  fault is not :too_short(_) and is_real(layout, plan, fault)
}

pub spec fn is_real(layout: Layout, plan: Plan, fault: Fault) -> Bool {
  match fault {
    :missing_gap(id) => id < layout.joints.size
      and not plan.gaps.has(id)
      and plan.section_of.get(layout.joints[id].first.piece)
        != plan.section_of.get(layout.joints[id].second.piece)
    :short(path) => is_reversing(layout, path)
      and every step in path { not plan.gaps.has(step.joint) }
    :unswitched(path) => is_reversing(layout, path)
      and (any step in path { plan.gaps.has(step.joint) })
      and every step in path { not changes_section(plan, step) }
    :too_short(bridge) => is_real_bridge(layout, plan, bridge)
  }
}
