part of choosing

// Wherever a plan with the same gaps has a border, and cuts off its sections, this one has one too.
spec fn is_finest(layout: Layout, plan: Plan) -> Bool {
  every other: Plan {
    if other.gaps == plan.gaps and cuts_off_every_section(layout, other) {
      has_no_new_border(layout, plan, other)
    }
  }
}

proof fn blocks_are_best(layout: Layout, plan: Plan) {
  require is_finest(layout, plan), cuts_off_every_section(layout, plan)
  claim every fault: Fault {
    if is_real_wiring_fault(layout, plan, fault) { needs_more_gaps(layout, plan.gaps, fault) }
  }
}

// Every block is a section of its own.
spec fn are_all_blocks(layout: Layout, plan: Plan) -> Bool {
  cuts_off_every_section(layout, plan)
    and has_block_sections(layout, plan)
    and every piece in 0..layout.pieces.size { plan.section_of.has(piece) }
}

spec fn keeps_fitting_sections(layout: Layout, before: Plan, after: Plan) -> Bool {
  identical(after.gaps, before.gaps) and every piece in 0..layout.pieces.size {
    is_kept =
      before.section_of.get(piece) is some(section) and section_fits(layout, before, section)
    after.section_of.get(piece) == if is_kept { before.section_of.get(piece) } else { none }
  }
}

// Whether a section fits depends only on its own pieces.
proof fn same_pieces_fit_alike(
  layout: Layout,
  plan: Plan,
  section: SectionId,
  other: Plan,
  twin: SectionId,
) {
  require every piece in 0..layout.pieces.size {
    (plan.section_of.get(piece) == section) == (other.section_of.get(piece) == twin)
  }

  claim section_fits(layout, plan, section) == section_fits(layout, other, twin)
}

proof fn kept_sections_fit(layout: Layout, before: Plan, after: Plan) {
  require keeps_whole_sections(layout, before, after)
  require every piece in 0..layout.pieces.size {
    if after.section_of.get(piece) is some(section) { section_fits(layout, before, section) }
  }

  claim fits(layout, after)

  prove every section: SectionId { section_fits(layout, after, section) } by {
    if any piece in 0..layout.pieces.size { after.section_of.get(piece) == section } {
      same_pieces_fit_alike(layout, before, section, after, section)
    } else {
      fitting.empty_section_fits(layout, after, section)
    }
  }
}

proof fn keeping_whole_sections(layout: Layout, before: Plan, after: Plan) {
  require keeps_whole_sections(layout, before, after)
  claim has_no_new_border(layout, before, after)
  claim if has_block_sections(layout, before) { has_block_sections(layout, after) }
  claim if fits(layout, before) { fits(layout, after) }

  if fits(layout, before) { kept_sections_fit(layout, before, after) }
}

proof fn fitting_sections_fit(layout: Layout, before: Plan, after: Plan) {
  require keeps_fitting_sections(layout, before, after)
  claim keeps_whole_sections(layout, before, after) and fits(layout, after)

  kept_sections_fit(layout, before, after)
}

// Each section of a choice that passes is one of the blocks that fit. So if those leave a short
// when they're all sections, every choice does.
proof fn fitting_blocks_are_best(layout: Layout, blocks: Plan, fitting: Plan, fault: Fault) {
  require are_all_blocks(layout, blocks), keeps_fitting_sections(layout, blocks, fitting)
  require is_real_wiring_fault(layout, fitting, fault)
  claim not has_passing_choice(layout, blocks.gaps)

  prove every other: Plan { not is_passing_choice(layout, blocks.gaps, other) } by {
    if is_passing_choice(layout, blocks.gaps, other) {
      choice_is_among_fitting_blocks(layout, blocks, fitting, other)
      prove cuts_off_every_section(layout, fitting)
      fewer_borders_keep_fault(layout, fitting, other, fault)
    }
  }
}

proof fn choice_is_among_fitting_blocks(layout: Layout, blocks: Plan, fitting: Plan, other: Plan) {
  require are_all_blocks(layout, blocks), keeps_fitting_sections(layout, blocks, fitting)
  require other.gaps == blocks.gaps, has_block_sections(layout, other)
  require cuts_off_every_section(layout, other), fits(layout, other)
  claim has_no_new_border(layout, fitting, other)

  prove splits_no_section(layout, blocks, other) and splits_no_section(layout, other, blocks)
  prove every piece in 0..layout.pieces.size {
    if other.section_of.has(piece) { fitting.section_of.has(piece) }
  } by {
    if other.section_of.get(piece) is some(section)
        and blocks.section_of.get(piece) is some(block) {
      same_pieces_fit_alike(layout, other, section, blocks, block)
    }
  }
}

proof fn fewer_borders_keep_fault(layout: Layout, plan: Plan, other: Plan, fault: Fault) {
  require cuts_off_every_section(layout, plan), is_real_wiring_fault(layout, plan, fault)
  require other.gaps == plan.gaps, has_no_new_border(layout, plan, other)
  claim not is_safe(layout, other)
}
