// For a plan of gaps alone, decides which blocks of track need a switch for their polarity.
part proofs/choosing

import ./blocks { find_blocks, switch_blocks }
import ./checking { Fault, find_wiring_faults, is_real_wiring_fault }
import ./dropping { drop_needless_sections, keeps_whole_sections }
import ./fitting { fits, section_fits, short_sections }
import ./layout { JointId, Layout }
import ./plan {
  Plan, SectionId, cuts_off_every_section, has_no_new_border, has_polarity, is_isolated, is_safe,
  splits_no_section,
}

// Makes a plan of gaps alone, by choosing sections among the blocks that they cut the track into.
// If no choice is safe, every block is a section. If none that's safe fits, a block that's too
// short is a section only if those that fit can't do its job.
pub fn choose_sections(layout: Layout, gaps: Set<JointId>) -> Plan {
  claim never panics
  claim terminates
  claim result.gaps == gaps

  // The plan is safe if any with these gaps is.
  claim every other: Plan {
    if other.gaps == gaps and is_safe(layout, other) { is_safe(layout, result) }
  }

  // Each section is one block, and they fit if those of any such plan that's safe do.
  claim has_block_sections(layout, result)
  claim if has_passing_choice(layout, gaps) { fits(layout, result) }

  // The sections are never to blame for a short: each fault in the plan's wiring is one that only
  // more gaps can cure.
  claim every fault: Fault {
    if is_real_wiring_fault(layout, result, fault) { needs_more_gaps(layout, gaps, fault) }
  }

  var plan = section_per_block(layout, gaps)
  if find_wiring_faults(layout, plan).is_empty() {
    spec blocks = plan
    too_short = short_sections(layout, plan)
    drop_short_sections(layout, edit plan, too_short)
    spec longer = plan
    drop_needless_sections(layout, edit plan, too_short)

    // Each step drops only whole sections, so the others are still blocks, and fit if they did.
    proof keeping_whole_sections(layout, blocks, longer)
    proof keeping_whole_sections(layout, longer, plan)
    proof checking.any_polarity_shows_safety(layout, plan)
  } else {
    proof blocks_are_best(layout, plan)
  }

  plan
}

// Some plan with these gaps, in which each section is one block, is safe and fits.
pub spec fn has_passing_choice(layout: Layout, gaps: Set<JointId>) -> Bool {
  any plan: Plan { is_passing_choice(layout, gaps, plan) }
}

pub spec fn is_passing_choice(layout: Layout, gaps: Set<JointId>, plan: Plan) -> Bool {
  plan.gaps == gaps
    and has_block_sections(layout, plan)
    and is_safe(layout, plan)
    and fits(layout, plan)
}

// No section could be split in two without another gap.
pub spec fn has_block_sections(layout: Layout, plan: Plan) -> Bool {
  every other: Plan {
    if other.gaps == plan.gaps and cuts_off_every_section(layout, other) {
      splits_no_section(layout, plan, other)
    }
  }
}

// The fault is a reversing path that no plan with these gaps isolates, if it cuts off its sections.
pub spec fn needs_more_gaps(layout: Layout, gaps: Set<JointId>, fault: Fault) -> Bool {
  match fault {
    :missing_gap(_) | :too_short(_) => false
    :short(path) | :unswitched(path) => every other: Plan {
      if other.gaps == gaps and cuts_off_every_section(layout, other) {
        not is_isolated(other, path)
      }
    }
  }
}

fn section_per_block(layout: Layout, gaps: Set<JointId>) -> Plan {
  claim never panics
  claim identical(result.gaps, gaps) and cuts_off_every_section(layout, result)
  claim is_finest(layout, result) and are_all_blocks(layout, result)

  switch_blocks(gaps, find_blocks(layout, gaps), _ => true)
}

// Returns all of the sections that don't fit to the main track, unless that causes a short. A
// section's gaps are the same whether its neighbors are sections or not, so the others still fit.
//
// `drop_needless_sections` also begins with the short ones, one at a time, which settles the blame
// when they can't all go. It would drop them all here too, but it's only proved to do no harm, and
// not to drop all that it can. This step is what proves that gaps pass whenever some choice does.
fn drop_short_sections(layout: Layout, edit plan: Plan, too_short: Set<SectionId>) {
  proved require has_polarity(layout, plan) and are_all_blocks(layout, plan)
  proved require every id: SectionId { too_short.has(id) != section_fits(layout, plan, id) }

  claim never panics
  claim terminates
  claim has_polarity(layout, plan) and keeps_whole_sections(layout, old plan, plan)
  claim if has_passing_choice(layout, (old plan).gaps) { fits(layout, plan) }

  if too_short.is_empty() { return }

  rest = Plan { ..plan, section_of: plan.section_of.filter((_, id) => not too_short.has(id)) }
  faults = find_wiring_faults(layout, rest)
  proof fitting_sections_fit(layout, plan, rest)
  proof if faults.first() is some(fault) { fitting_blocks_are_best(layout, plan, rest, fault) }
  if faults.is_empty() { plan = rest }
}
