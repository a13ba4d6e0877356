part of checking

pub proof fn any_polarity_shows_safety(layout: Layout, plan: Plan) {
  require cuts_off_every_section(layout, plan), has_polarity(layout, plan)
  claim is_safe(layout, plan)

  prove every polarity: List<Rail> {
    if suits(layout, plan, polarity) { is_safe(layout, plan) }
  } by {
    polarity_shows_safety(layout, plan, polarity)
  }
}

// If one polarity suits each section and the main track, a reversing path can clash only at a
// border. It's a closed path, so having crossed a border one way, it has to cross back.
proof fn polarity_shows_safety(layout: Layout, plan: Plan, polarity: [Rail]) {
  require cuts_off_every_section(layout, plan), suits(layout, plan, polarity)
  claim is_safe(layout, plan)

  prove every path: List<Step> {
    if is_reversing(layout, path) {
      is_isolated(plan, path) and any step in path { plan.gaps.has(step.joint) }
    }
  } by {
    reversing.every_polarity_clashes(layout, polarity, path)
    closed_path_crosses_back(layout, plan, path)
  }
}

proof fn closed_path_crosses_back(layout: Layout, plan: Plan, path: [Step]) {
  require is_reversing(layout, path)
  require any step in path { changes_section(plan, step) }
  require every step in path {
    if changes_section(plan, step) { plan.gaps.has(step.joint) }
  }

  claim is_isolated(plan, path)

  if path.find_where(step => changes_section(plan, step)) is some(at) {
    section = plan.section_of.get(path[at].to) else plan.section_of.get(path[at].from) else 0
    entries_match_exits(layout, plan, path, section, path.size)
  }
}

spec fn is_in(plan: Plan, section: Int, piece: PieceId) -> Bool {
  plan.section_of.get(piece) == section
}

spec fn enters(plan: Plan, section: Int, step: Step) -> Bool {
  is_in(plan, section, step.to) and not is_in(plan, section, step.from)
}

spec fn leaves(plan: Plan, section: Int, step: Step) -> Bool {
  is_in(plan, section, step.from) and not is_in(plan, section, step.to)
}

proof fn entries_match_exits(layout: Layout, plan: Plan, path: [Step], section: Int, count: Int) {
  require is_path(layout, path), 0 < count <= path.size
  claim path[..count].count(step => enters(plan, section, step))
      + (if is_in(plan, section, path[0].from) { 1 } else { 0 })
    == path[..count].count(step => leaves(plan, section, step))
      + (if is_in(plan, section, path[count - 1].to) { 1 } else { 0 })

  if count > 1 { entries_match_exits(layout, plan, path, section, count - 1) }
}

proof fn fault_shows_danger(layout: Layout, plan: Plan, fault: Fault) {
  require is_real_wiring_fault(layout, plan, fault)
  claim not is_safe(layout, plan)
}
