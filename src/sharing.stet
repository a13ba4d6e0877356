// Puts the sections of a proposal on one switch, so that they need just one reverser.
//
// Sections that share a switch are one section, so they can't always share. The train may bridge a
// gap of each, and two that touch may have a reversing path between them.
import ./checking { find_faults, find_wiring_faults }
import ./fitting { fits }
import ./layout { Joint, Layout, PieceId }
import ./plan { Plan, SectionId, can_be_wired, is_safe }
import ./proposing { Incurable, TooShort, propose }
import ./routes { distances_from }

pub fn propose_shared(layout: Layout) -> Plan {
  claim never panics
  claim terminates

  // It fails just as `propose` does.
  claim succeeds == (propose(layout) succeeds)
  claim if fails Incurable(error) { propose(layout) fails Incurable(usual) and usual == error }
  claim if fails TooShort(error) { propose(layout) fails TooShort(usual) and usual == error }

  // It passes the check, so nothing shorts, and the train can't bridge two gaps on one switch.
  claim if succeeds { passes(layout, result) and can_be_wired(layout, result) }
  claim if succeeds { only_merges(propose(layout), result) }

  // There's just one switch, whenever that passes.
  claim if succeeds and passes(layout, on_one_switch(propose(layout))) { has_one_switch(result) }

  share_switches(layout, propose(layout))
}

spec fn passes(layout: Layout, plan: Plan) -> Bool { is_safe(layout, plan) and fits(layout, plan) }

// The gaps and the main track are the same, and no section is split.
spec fn only_merges(before: Plan, after: Plan) -> Bool {
  after.gaps == before.gaps
    and (every piece: PieceId { after.section_of.has(piece) == before.section_of.has(piece) })
    and every p: PieceId, q: PieceId {
      if before.section_of.get(p) == before.section_of.get(q) {
        after.section_of.get(p) == after.section_of.get(q)
      }
    }
}

spec fn has_one_switch(plan: Plan) -> Bool {
  every _, first in plan.section_of {
    every _, second in plan.section_of { first == second }
  }
}

fn share_switches(layout: Layout, plan: Plan) -> Plan {
  proved require passes(layout, plan) and can_be_wired(layout, plan)

  claim never panics
  claim terminates
  claim passes(layout, result) and can_be_wired(layout, result) and only_merges(plan, result)
  claim if passes(layout, on_one_switch(plan)) { has_one_switch(result) }

  together = on_one_switch(plan)
  if find_faults(layout, together).is_empty() { return together }

  // This search is only tested, so its answer has to pass the check, which is proved.
  grouped = share_in_turn(layout, plan)
  if find_faults(layout, grouped).is_empty() { grouped } else { plan }
}

fn on_one_switch(plan: Plan) -> Plan {
  claim never panics
  claim only_merges(plan, result) and has_one_switch(result)

  first = plan.section_of.values().first() else return plan
  move_to_switch(plan, _ => true, first)
}

// Each section, in the layout's order, joins the first switch that it can, or keeps its own.
fn share_in_turn(layout: Layout, plan: Plan) -> Plan {
  claim never panics
  claim terminates
  claim only_merges(plan, result)

  var grouped = plan, switches = List<SectionId>()
  for section, _ in plan.pieces_by_section(layout) {
    invariant only_merges(plan, grouped)

    if join_switch(layout, grouped, section, switches) is some(joined) {
      grouped = joined
    } else {
      switches.push(section)
    }
  }

  grouped
}

// Moves the section to the first of these switches that it can share. It's none if there's none.
fn join_switch(layout: Layout, plan: Plan, section: SectionId, switches: [SectionId]) -> Plan? {
  claim never panics
  claim terminates
  claim if result is some(joined) { only_merges(plan, joined) }

  too_close = sections_within_reach(layout, plan, section)
  for switch in switches {
    if too_close.has(switch) { continue }
    joined = move_to_switch(plan, id => id == section, switch)
    if find_wiring_faults(layout, joined).is_empty() { return joined }
  }

  none
}

// The sections that have a gap which the train can bridge together with a gap of this one.
fn sections_within_reach(layout: Layout, plan: Plan, section: SectionId) -> Set<SectionId> {
  claim never panics
  claim terminates

  train = layout.train else return Set()
  var found = Set<SectionId>()
  for from, gap in layout.joints {
    if not plan.gaps.has(from) or not sections_at(plan, gap).has(section) { continue }

    distances = distances_from(layout, from, train)
    for to, joint in layout.joints {
      if to != from and plan.gaps.has(to) and distances.to(joint) is not none {
        found.extend(sections_at(plan, joint))
      }
    }
  }

  found
}

fn sections_at(plan: Plan, joint: Joint) -> List<SectionId> {
  [joint.first, joint.second].filter_map(end => plan.section_of.get(end.piece))
}

fn move_to_switch(plan: Plan, is_moved: fn(SectionId) -> Bool, switch: SectionId) -> Plan {
  claim identical(result.gaps, plan.gaps)
  claim every piece: PieceId {
    before = plan.section_of.get(piece)
    result.section_of.get(piece)
      == if before is some(id) and is_moved(id) { switch } else { before }
  }

  var moved = plan
  for _, edit section in moved.section_of {
    if is_moved(section) { section = switch }
  }

  moved
}
