part of dropping

spec fn is_wiring_of(layout: Layout, plan: Plan, wiring: Wiring) -> Bool {
  every polarity: List<Rail> {
    if polarity.size == layout.pieces.size {
      wiring.allows(polarity) == suits(layout, plan, polarity)
    }
  }
}

// The pieces are all of one section, or else they've already gone back to the main track.
spec fn is_whole(layout: Layout, plan: Plan, pieces: [PieceId]) -> Bool {
  every piece in pieces {
    piece < layout.pieces.size and every other in 0..layout.pieces.size {
      is_alike = plan.section_of.get(other) == plan.section_of.get(piece)
      if pieces.has(other) { is_alike } else { not is_alike or not plan.section_of.has(piece) }
    }
  }
}

spec fn is_exit(layout: Layout, plan: Plan, pieces: [PieceId], step: Step) -> Bool {
  is_step(layout, step) and pieces.has(step.from) and not plan.section_of.has(step.to)
}

spec fn are_exits(layout: Layout, plan: Plan, pieces: [PieceId], exits: [Step]) -> Bool {
  every step: Step { exits.has(step) == is_exit(layout, plan, pieces, step) }
}

spec fn agrees_at_all(layout: Layout, polarity: [Rail], exits: [Step]) -> Bool {
  every exit in exits { agrees_at(layout, polarity, exit.joint) }
}

spec fn has_connected(layout: Layout, before: Wiring, exits: [Step], after: Wiring) -> Bool {
  every polarity: List<Rail> {
    if polarity.size == layout.pieces.size {
      after.allows(polarity) == (before.allows(polarity) and agrees_at_all(layout, polarity, exits))
    }
  }
}

spec fn has_dropped(before: Plan, pieces: [PieceId], after: Plan) -> Bool {
  every piece: PieceId {
    after.section_of.get(piece)
      == if pieces.has(piece) { none } else { before.section_of.get(piece) }
  }
}

proof fn dropping_is_harmless(
  layout: Layout,
  plan: Plan,
  wiring: Wiring,
  pieces: [PieceId],
  exits: [Step],
  new_plan: Plan,
  new_wiring: Wiring,
) {
  require has_polarity(layout, plan), is_wiring_of(layout, plan, wiring)
  require is_whole(layout, plan, pieces), are_exits(layout, plan, pieces, exits)
  require every inside: List<Rail> {
    if inside.size == layout.pieces.size and wiring.allows(inside) {
      wiring.can_match(layout, exits, inside)
    }
  }

  require has_connected(layout, wiring, exits, new_wiring), has_dropped(plan, pieces, new_plan)

  claim has_no_new_border(layout, plan, new_plan)
  claim is_wiring_of(layout, new_plan, new_wiring)
  claim has_polarity(layout, new_plan)

  prove every polarity: List<Rail> {
    suits(layout, new_plan, polarity)
      == (suits(layout, plan, polarity) and agrees_at_all(layout, polarity, exits))
  } by {
    just_exits_stop_being_borders(layout, plan, pieces, exits, new_plan, polarity)
  }

  prove every inside: List<Rail>, outside: List<Rail> {
    if suits(layout, plan, inside)
        and suits(layout, plan, outside)
        and are_matched(layout, exits, inside, outside) {
      has_polarity(layout, new_plan)
    }
  } by {
    // The sections keep the polarity `inside`, and the main track takes the one that matches it.
    mixed = List.filled_by(inside.size, piece => if plan.section_of.has(piece) {
      inside[piece]
    } else {
      outside[piece]
    })

    prove suits(layout, plan, mixed)
    prove agrees_at_all(layout, mixed, exits)
    prove suits(layout, new_plan, mixed)
  }
}

proof fn just_exits_stop_being_borders(
  layout: Layout,
  plan: Plan,
  pieces: [PieceId],
  exits: [Step],
  new_plan: Plan,
  polarity: [Rail],
) {
  require is_whole(layout, plan, pieces), are_exits(layout, plan, pieces, exits)
  require has_dropped(plan, pieces, new_plan)
  claim suits(layout, new_plan, polarity)
    == (suits(layout, plan, polarity) and agrees_at_all(layout, polarity, exits))

  prove every exit in exits { not new_plan.is_border(layout.joints[exit.joint]) }
  prove every id, joint in layout.joints {
    across = Step { joint: id, from: joint.first.piece, to: joint.second.piece }
    plan.is_border(joint) == new_plan.is_border(joint)
      or exits.has(across)
      or exits.has(across.backward())
  }
}

proof fn dropping_keeps_whole_sections(
  layout: Layout,
  first: Plan,
  before: Plan,
  pieces: [PieceId],
  after: Plan,
) {
  require keeps_whole_sections(layout, first, before), is_whole(layout, before, pieces)
  require has_dropped(before, pieces, after), identical(after.gaps, before.gaps)
  claim keeps_whole_sections(layout, first, after)
}
