// Puts the sections of a proposal on one switch, so that they need just one reverser.
//
// Sections that share a switch are one section, so they can't always share. The train may bridge a
// gap of each, and two that touch may have a reversing path between them.
import ./checking { find_faults }
import ./layout { Layout }
import ./plan { Plan, SectionId }
import ./proposing { propose }

// It fails just as `propose` does.
pub fn propose_shared(layout: Layout) -> Plan { share_switches(layout, propose(layout)) }

fn share_switches(layout: Layout, plan: Plan) -> Plan {
  together = on_one_switch(plan)
  if find_faults(layout, together).is_empty() { together } else { plan }
}

fn on_one_switch(plan: Plan) -> Plan {
  first = plan.section_of.values().first() else return plan
  move_to_switch(plan, _ => true, first)
}

fn move_to_switch(plan: Plan, is_moved: fn(SectionId) -> Bool, switch: SectionId) -> Plan {
  var moved = plan
  for piece, section in plan.section_of {
    if is_moved(section) { moved.section_of[piece] = switch }
  }

  moved
}
