// Returns the sections that a plan doesn't need to the main track.
part proofs/dropping

import ./forest { steps_from }
import ./layout { Layout, PieceId, Rail }
import ./plan { Plan, SectionId, has_no_new_border, has_polarity, splits_no_section, suits }
import ./reversing { Step, agrees_at, is_step }
import ./wiring { Wiring, are_matched }

// Returns each section to the main track if that causes no short, and leaves the gaps alone. It
// begins with those that are too short, and otherwise with the busiest, since trains should cross a
// switched section one at a time.
//
// A section that isn't one connected block may be kept though it isn't needed.
pub fn drop_needless_sections(layout: Layout, edit plan: Plan, too_short: Set<SectionId> = Set()) {
  proved require has_polarity(layout, plan)

  claim never panics
  claim terminates
  claim identical(plan.gaps, old plan.gaps)
  claim has_polarity(layout, plan) and has_no_new_border(layout, old plan, plan)
  claim keeps_whole_sections(layout, old plan, plan)

  var sections = plan.pieces_by_section(layout).entry_list()
  sections.sort_by((MapEntry { key: id, value: pieces }) => {
    (not too_short.has(id), -turnout_count(layout, pieces), -pieces.size)
  })

  var wiring = wire_up(layout, plan)
  for section in sections {
    invariant identical(plan.gaps, old plan.gaps)
    invariant has_polarity(layout, plan) and has_no_new_border(layout, old plan, plan)
    invariant keeps_whole_sections(layout, old plan, plan)
    invariant is_wiring_of(layout, plan, wiring)
    invariant every other in sections { is_whole(layout, plan, other.value) }

    pieces = section.value
    exits = exits_to_main(layout, plan, pieces)
    if wiring.would_short(layout, exits) { continue }

    spec before = plan
    spec wiring_before = wiring
    connect_exits(layout, edit wiring, exits)
    return_to_main(edit plan, pieces)
    proof dropping_is_harmless(layout, before, wiring_before, pieces, exits, plan, wiring)
    proof dropping_keeps_whole_sections(layout, old plan, before, pieces, plan)
  }
}

// Each section is just as it was, or else all of it has gone back to the main track.
pub spec fn keeps_whole_sections(layout: Layout, before: Plan, after: Plan) -> Bool {
  identical(after.gaps, before.gaps)
    and splits_no_section(layout, before, after)
    and every piece in 0..layout.pieces.size {
      not after.section_of.has(piece) or after.section_of.get(piece) == before.section_of.get(piece)
    }
}

// Connects the joints within each section, and within the main track.
fn wire_up(layout: Layout, plan: Plan) -> Wiring {
  claim never panics
  claim is_wiring_of(layout, plan, result)

  var wiring = Wiring.new()
  for at, joint in layout.joints {
    invariant every polarity: List<Rail> {
      if polarity.size == layout.pieces.size {
        wiring.allows(polarity) == every id in 0..at {
          plan.is_border(layout.joints[id]) or agrees_at(layout, polarity, id)
        }
      }
    }

    if not plan.is_border(joint) { wiring.connect(joint) }
  }

  wiring
}

fn exits_to_main(layout: Layout, plan: Plan, pieces: [PieceId]) -> List<Step> {
  proved require every piece in pieces { piece < layout.pieces.size }

  claim never panics
  claim are_exits(layout, plan, pieces, result)

  var exits = List<Step>()
  for at, piece in pieces {
    invariant are_exits(layout, plan, pieces[..at], exits)

    exits += steps_from(layout, piece).filter(step => not plan.section_of.has(step.to))
  }

  exits
}

fn connect_exits(layout: Layout, edit wiring: Wiring, exits: [Step]) {
  proved require every exit in exits { is_step(layout, exit) }

  claim never panics
  claim has_connected(layout, old wiring, exits, wiring)

  for exit in exits { wiring.connect(layout.joints[exit.joint]) }
}

fn return_to_main(edit plan: Plan, pieces: [PieceId]) {
  claim identical(plan.gaps, old plan.gaps) and has_dropped(old plan, pieces, plan)

  for piece in pieces { plan.section_of.swap_remove(piece) }
}

fn turnout_count(layout: Layout, pieces: [PieceId]) -> Int {
  pieces.count(piece => layout.pieces[piece].kind.has_branches())
}
