// Makes plans for the tests, and helps them to read answers.
import ./layout { JointId, Layout, PieceId }
import ./plan { Plan }

pub const no_train: Str = "No train is given, so a section's gaps may be too close together.\n"

// The plan with just these gaps, in which each list of pieces is a section.
pub fn plan_with(gaps: Set<JointId>, sections: [List<PieceId>]) -> Plan {
  var plan = Plan { gaps }
  for section, pieces in sections {
    for piece in pieces { plan.section_of[piece] = section }
  }

  plan
}

// The plan with these sections, and a gap at each of their borders.
pub fn isolating(layout: Layout, sections: [List<PieceId>]) -> Plan {
  var plan = plan_with(Set(), sections)
  plan.gaps = Set.of(layout.joint_ids().filter(id => plan.is_border(layout.joints[id])))
  plan
}

pub fn section_names(layout: Layout, plan: Plan) -> List<Text> {
  plan.sections(layout).map(pieces => pieces.map(piece => layout.pieces[piece].name).join(" "))
}
