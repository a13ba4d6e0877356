// Puts the sections of a proposal on one switch, so that they need just one reverser.
//
// Sections that share a switch are one section, so they can't always share. The train may bridge a
// gap of each, and two that touch may have a reversing path between them.
import ./checking { find_faults, find_wiring_faults }
import ./layout { Joint, Layout }
import ./plan { Plan, SectionId }
import ./proposing { propose }
import ./routes { distances_from }

// It fails just as `propose` does.
pub fn propose_shared(layout: Layout) -> Plan { share_switches(layout, propose(layout)) }

fn share_switches(layout: Layout, plan: Plan) -> Plan {
  together = on_one_switch(plan)
  if find_faults(layout, together).is_empty() { return together }

  // This search is only tested, so its answer has to pass the check, which is proved.
  grouped = share_in_turn(layout, plan)
  if find_faults(layout, grouped).is_empty() { grouped } else { plan }
}

fn on_one_switch(plan: Plan) -> Plan {
  first = plan.section_of.values().first() else return plan
  move_to_switch(plan, _ => true, first)
}

// Each section, in the layout's order, joins the first switch that it can, or keeps its own.
fn share_in_turn(layout: Layout, plan: Plan) -> Plan {
  var grouped = plan, switches = List<SectionId>()
  for section in section_ids(layout, plan) {
    if join_switch(layout, grouped, section, switches) is some(joined) {
      grouped = joined
    } else {
      switches.push(section)
    }
  }

  grouped
}

// Moves the section to the first of these switches that it can share. It's none if there's none.
fn join_switch(layout: Layout, plan: Plan, section: SectionId, switches: [SectionId]) -> Plan? {
  too_close = sections_within_reach(layout, plan, section)
  for switch in switches {
    if too_close.has(switch) { continue }
    joined = move_to_switch(plan, id => id == section, switch)
    if find_wiring_faults(layout, joined).is_empty() { return joined }
  }

  none
}

fn section_ids(layout: Layout, plan: Plan) -> List<SectionId> {
  plan.sections(layout).filter_map(pieces => plan.section_of.get(try pieces.first()))
}

// The sections that have a gap which the train can bridge together with a gap of this one.
fn sections_within_reach(layout: Layout, plan: Plan, section: SectionId) -> Set<SectionId> {
  train = layout.train else return Set()
  var found = Set<SectionId>()
  for from, gap in layout.joints {
    if not plan.gaps.has(from) or not sections_at(plan, gap).has(section) { continue }

    distances = distances_from(layout, from, train)
    for to, joint in layout.joints {
      if to != from and plan.gaps.has(to) and distances.to(joint) is not none {
        found.extend(sections_at(plan, joint))
      }
    }
  }

  found
}

fn sections_at(plan: Plan, joint: Joint) -> List<SectionId> {
  [joint.first, joint.second].filter_map(end => plan.section_of.get(end.piece))
}

fn move_to_switch(plan: Plan, is_moved: fn(SectionId) -> Bool, switch: SectionId) -> Plan {
  var moved = plan
  for piece, section in plan.section_of {
    if is_moved(section) { moved.section_of[piece] = switch }
  }

  moved
}
