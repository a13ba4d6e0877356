// Decides which blocks of track need a switch for their polarity.
part proofs/sections

import graph { UnionFind }
import ./checking { Fault, find_wiring_faults, is_real_wiring_fault }
import ./fitting { fits, section_fits, short_sections }
import ./forest { steps_from }
import ./layout { Joint, JointId, Layout, PieceId, Rail }
import ./plan { Plan, SectionId, cuts_off_every_section, has_polarity, is_isolated, is_safe, suits }
import ./reversing { Step, agrees_at, is_reversing, is_step }
import ./wiring { Wiring, are_matched }

// Makes a plan of gaps alone, by choosing sections among the blocks that they cut the track into.
// If no choice is safe, every block is a section. If none that's safe fits, a block that's too
// short is a section only if those that fit can't do its job.
pub fn choose_sections(layout: Layout, gaps: Set<JointId>) -> Plan {
  claim never panics
  claim terminates
  claim result.gaps == gaps

  // The plan is safe if any with these gaps is.
  claim every other: Plan {
    if other.gaps == gaps and is_safe(layout, other) { is_safe(layout, result) }
  }

  // Each section is one block, and they fit if those of any such plan that's safe do.
  claim has_block_sections(layout, result)
  claim if has_passing_choice(layout, gaps) { fits(layout, result) }

  // The sections are never to blame for a short: each fault in the plan's wiring is one that only
  // more gaps can cure.
  claim every fault: Fault {
    if is_real_wiring_fault(layout, result, fault) { needs_more_gaps(layout, gaps, fault) }
  }

  var plan = section_per_block(layout, gaps)
  if find_wiring_faults(layout, plan).is_empty() {
    spec blocks = plan
    too_short = short_sections(layout, plan)
    drop_short_sections(layout, edit plan, too_short)
    spec longer = plan
    drop_needless_sections(layout, edit plan, too_short)
    proof keeping_whole_sections(layout, blocks, longer)
    proof keeping_whole_sections(layout, longer, plan)
    proof checking.any_polarity_shows_safety(layout, plan)
  } else {
    proof blocks_are_best(layout, plan)
  }

  plan
}

// Some plan with these gaps, in which each section is one block, is safe and fits.
pub spec fn has_passing_choice(layout: Layout, gaps: Set<JointId>) -> Bool {
  any plan: Plan { is_passing_choice(layout, gaps, plan) }
}

pub spec fn is_passing_choice(layout: Layout, gaps: Set<JointId>, plan: Plan) -> Bool {
  plan.gaps == gaps
    and has_block_sections(layout, plan)
    and is_safe(layout, plan)
    and fits(layout, plan)
}

// No section could be split in two without another gap.
pub spec fn has_block_sections(layout: Layout, plan: Plan) -> Bool {
  every other: Plan {
    if other.gaps == plan.gaps and cuts_off_every_section(layout, other) {
      splits_no_section(layout, plan, other)
    }
  }
}

spec fn splits_no_section(layout: Layout, plan: Plan, other: Plan) -> Bool {
  every p in 0..layout.pieces.size {
    every q in 0..layout.pieces.size {
      if plan.section_of.has(p) and plan.section_of.get(p) == plan.section_of.get(q) {
        other.section_of.get(p) == other.section_of.get(q)
      }
    }
  }
}

// The fault is a reversing path that no plan with these gaps isolates, if it cuts off its sections.
pub spec fn needs_more_gaps(layout: Layout, gaps: Set<JointId>, fault: Fault) -> Bool {
  match fault {
    :missing_gap(_) | :too_short(_) => false
    :short(path) | :unswitched(path) => every other: Plan {
      if other.gaps == gaps and cuts_off_every_section(layout, other) {
        not is_isolated(other, path)
      }
    }
  }
}

pub fn section_per_block(layout: Layout, gaps: Set<JointId>) -> Plan {
  claim never panics
  claim identical(result.gaps, gaps) and cuts_off_every_section(layout, result)
  claim is_finest(layout, result) and are_all_blocks(layout, result)

  var blocks = UnionFind.new()
  for id, joint in layout.joints {
    invariant every done in 0..id {
      gaps.has(done) or is_in_one_block(blocks, layout.joints[done])
    }

    invariant every other: Plan {
      if other.gaps == gaps and cuts_off_every_section(layout, other) {
        splits_no_block(other, blocks)
      }
    }

    if not gaps.has(id) { _ = blocks.union(joint.first.piece, joint.second.piece) }
  }

  var plan = Plan { gaps }
  for piece, block in blocks.labels(layout.pieces.size) {
    invariant every done in 0..piece { plan.section_of.get(done) == blocks.smallest_in_set(done) }

    plan.section_of[piece] = block
  }

  plan
}

// Returns all of the sections that don't fit to the main track, unless that causes a short. A
// section's gaps are the same whether its neighbors are sections or not, so the others still fit.
fn drop_short_sections(layout: Layout, edit plan: Plan, too_short: Set<SectionId>) {
  proved require has_polarity(layout, plan) and are_all_blocks(layout, plan)
  proved require every id: SectionId { too_short.has(id) != section_fits(layout, plan, id) }

  claim never panics
  claim terminates
  claim has_polarity(layout, plan) and keeps_whole_sections(layout, old plan, plan)
  claim if has_passing_choice(layout, (old plan).gaps) { fits(layout, plan) }

  if too_short.is_empty() { return }

  rest = Plan { ..plan, section_of: plan.section_of.filter((_, id) => not too_short.has(id)) }
  faults = find_wiring_faults(layout, rest)
  proof fitting_sections_fit(layout, plan, rest)
  proof if faults.first() is some(fault) { fitting_blocks_are_best(layout, plan, rest, fault) }
  if faults.is_empty() { plan = rest }
}

// Returns each section to the main track if that causes no short, and leaves the gaps alone. It
// begins with those that are too short, and otherwise with the busiest, since trains should cross a
// switched section one at a time.
//
// A section that isn't one connected block may be kept though it isn't needed.
pub fn drop_needless_sections(layout: Layout, edit plan: Plan, too_short: Set<SectionId> = Set()) {
  proved require has_polarity(layout, plan)

  claim never panics
  claim terminates
  claim identical(plan.gaps, old plan.gaps)
  claim has_polarity(layout, plan) and has_no_new_border(layout, old plan, plan)
  claim keeps_whole_sections(layout, old plan, plan)

  var sections = plan.pieces_by_section(layout).entry_list()
  sections.sort_by((MapEntry { key: id, value: pieces }) => {
    (not too_short.has(id), -turnout_count(layout, pieces), -pieces.size)
  })

  var wiring = wire_up(layout, plan)
  for section in sections {
    invariant identical(plan.gaps, old plan.gaps)
    invariant has_polarity(layout, plan) and has_no_new_border(layout, old plan, plan)
    invariant keeps_whole_sections(layout, old plan, plan)
    invariant is_wiring_of(layout, plan, wiring)
    invariant every other in sections { is_whole(layout, plan, other.value) }

    pieces = section.value
    exits = exits_to_main(layout, plan, pieces)
    if wiring.would_short(layout, exits) { continue }

    spec before = plan
    spec wiring_before = wiring
    connect_exits(layout, edit wiring, exits)
    return_to_main(edit plan, pieces)
    proof dropping_is_harmless(layout, before, wiring_before, pieces, exits, plan, wiring)
    proof dropping_keeps_whole_sections(layout, old plan, before, pieces, plan)
  }
}

pub spec fn has_no_new_border(layout: Layout, before: Plan, after: Plan) -> Bool {
  every joint in layout.joints { before.is_border(joint) or not after.is_border(joint) }
}

// Connects the joints within each section, and within the main track.
fn wire_up(layout: Layout, plan: Plan) -> Wiring {
  claim never panics
  claim is_wiring_of(layout, plan, result)

  var wiring = Wiring.new()
  for at, joint in layout.joints {
    invariant every polarity: List<Rail> {
      if polarity.size == layout.pieces.size {
        wiring.allows(polarity) == every id in 0..at {
          plan.is_border(layout.joints[id]) or agrees_at(layout, polarity, id)
        }
      }
    }

    if not plan.is_border(joint) { wiring.connect(joint) }
  }

  wiring
}

fn exits_to_main(layout: Layout, plan: Plan, pieces: [PieceId]) -> List<Step> {
  proved require every piece in pieces { piece < layout.pieces.size }

  claim never panics
  claim are_exits(layout, plan, pieces, result)

  var exits = List<Step>()
  for at, piece in pieces {
    invariant are_exits(layout, plan, pieces[..at], exits)

    exits += steps_from(layout, piece).filter(step => not plan.section_of.has(step.to))
  }

  exits
}

fn connect_exits(layout: Layout, edit wiring: Wiring, exits: [Step]) {
  proved require every exit in exits { is_step(layout, exit) }

  claim never panics
  claim has_connected(layout, old wiring, exits, wiring)

  for exit in exits { wiring.connect(layout.joints[exit.joint]) }
}

fn return_to_main(edit plan: Plan, pieces: [PieceId]) {
  claim identical(plan.gaps, old plan.gaps) and has_dropped(old plan, pieces, plan)

  for piece in pieces { plan.section_of.swap_remove(piece) }
}

fn turnout_count(layout: Layout, pieces: [PieceId]) -> Int {
  pieces.count(piece => layout.pieces[piece].kind.has_branches())
}
