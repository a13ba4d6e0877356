// Mends a plan one section at a time, where the search can't find a whole new one.
import ./checking { find_wiring_faults }
import ./dropping { drop_needless_sections }
import ./fitting { short_sections }
import ./forest { Forest }
import ./layout { JointId, Layout, PieceId }
import ./plan { Plan, SectionId, cuts_off_every_section, has_polarity, is_safe }
import ./reversing { agrees }
import ./stretches { Stretch, find_stretches, plan_of }

// Swaps each section that's too short for the best stretch that can take its place, if there is
// one, and drops the sections that this makes needless.
//
// One swap can make way for another, or for a better one than was made. So it goes round until
// nothing changes.
pub fn swap_short_sections(layout: Layout, first: Plan) -> Plan {
  proved require is_safe(layout, first) and has_polarity(layout, first)

  claim never panics
  claim terminates
  claim is_safe(layout, result)

  stretches = find_stretches(layout, first.gaps).flat_map(series => series)
  var options = Options { best_first: stretches.sorted_by(stretch => stretch.rank) }
  var plan = first, too_short = short_sections(layout, first)

  // For each of these sections, how many of the options are better than what it has now.
  sections = too_short.keys()
  var better_counts = List<Size>.filled(sections.size, stretches.size), has_changed = true
  while has_changed {
    decreases better_counts.sum() + Int(has_changed)
    invariant has_polarity(layout, plan) and cuts_off_every_section(layout, plan)

    spec total = better_counts.sum()
    has_changed = false
    for at, section in sections {
      invariant has_polarity(layout, plan) and cuts_off_every_section(layout, plan)
      invariant better_counts.sum() + Int(has_changed) <= total

      (place, swapped) = options.best_swap(layout, plan, section, better_counts[at]) else continue
      plan = swapped
      too_short.swap_remove(section)
      drop_needless_sections(layout, edit plan, too_short)
      better_counts[at] = place
      has_changed = true
    }
  }

  plan.gaps = plan.borders(layout)
  proof checking.any_polarity_shows_safety(layout, plan)
  plan
}

// A stretch's pieces take a while to find, so they're found when they're first needed, and kept.
type Options { best_first: List<Stretch>, pieces_by_place: Map<Int, List<PieceId>> = Map() }

// The first option, before the one at `limit`, that can replace the section, and the plan it makes.
// It's none for a section that has been dropped, since that leaves nothing to cure.
fn Options.best_swap(
  edit self,
  layout: Layout,
  plan: Plan,
  section: SectionId,
  limit: Size,
) -> (Size, Plan)? {
  claim never panics
  claim terminates
  claim if result is some((place, swapped)) {
    place < limit and is_safe(layout, swapped) and has_polarity(layout, swapped)
  }

  rest = Plan { ..plan, section_of: plan.section_of.filter((_, id) => id != section) }
  cures = find_cures(layout, rest)
  for place, stretch in @best_first.first_items(limit) {
    if not cures.has(stretch.exit) { continue }
    pieces =
      @pieces_by_place.get_or_insert_by(place, () => plan_of(layout, [stretch]).section_of.keys())
    if pieces.any(piece => rest.section_of.has(piece)) { continue }

    var swapped = rest
    swapped.gaps.extend([stretch.entry.joint, stretch.exit])
    for piece in pieces { swapped.section_of[piece] = section }

    // The search is only tested, so its answer has to pass the check, which is proved.
    if find_wiring_faults(layout, swapped).is_empty() { return (place, swapped) }
  }

  none
}

// The joints that are on all of the reversing paths that the plan leaves, if it leaves any.
//
// Every closed path is made up of the loops that a tree leaves open. So those are the joints that
// are on each such loop that reverses, and on none that doesn't.
fn find_cures(layout: Layout, plan: Plan) -> Set<JointId> {
  claim never panics
  claim terminates

  is_live = layout.joints.map(joint => not plan.is_border(joint))
  trees = Forest.grow(layout, is_live, is_live)
  var on_every: Set<JointId>? = none, bypassed = Set<JointId>()
  for id, joint in layout.joints {
    if not is_live[id] or trees.has_joint(layout, id) { continue }
    path = trees.loop_through(layout, id).map(step => step.joint)
    if agrees(trees.polarity, joint) {
      bypassed.extend(path)
    } else {
      on_every = Set.of(path.filter(passed => on_every?.has(passed) else true))
    }
  }

  (on_every else Set()).difference(bypassed)
}
