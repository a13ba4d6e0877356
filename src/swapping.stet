// Mends a plan one section at a time, where the search can't find a whole new one.
import ./checking { find_wiring_faults }
import ./dropping { drop_needless_sections }
import ./fitting { short_sections }
import ./forest { Forest }
import ./layout { JointId, Layout, PieceId }
import ./plan { Plan, SectionId, cuts_off_every_section, has_polarity, is_safe }
import ./reversing { agrees }
import ./stretches { Stretch, find_stretches }

// Swaps each section that's too short for the best stretch that can take its place, if there is
// one, and drops the sections that this makes needless.
//
// One swap can make way for another, or for a better one than was made. So it goes round until
// nothing changes.
pub fn swap_short_sections(layout: Layout, first: Plan) -> Plan {
  proved require is_safe(layout, first) and has_polarity(layout, first)

  claim never panics
  claim terminates
  claim is_safe(layout, result)

  var candidates = find_candidates(layout, first.gaps)
  var plan = first, too_short = short_sections(layout, first)

  // Each of these sections has a position among the candidates, and only those before it are
  // better. It begins past the last one, and each swap moves it up.
  sections = too_short.keys()
  var positions = List<Size>.filled(sections.size, candidates.size), has_changed = true
  while has_changed {
    decreases positions.sum() + Int(has_changed)
    invariant has_polarity(layout, plan) and cuts_off_every_section(layout, plan)
    invariant are_candidates(layout, candidates)
    invariant every position in positions { position <= candidates.size }

    spec total = positions.sum()
    has_changed = false
    for at, section in sections {
      invariant has_polarity(layout, plan) and cuts_off_every_section(layout, plan)
      invariant are_candidates(layout, candidates)
      invariant every position in positions { position <= candidates.size }
      invariant positions.sum() + Int(has_changed) <= total

      best = best_swap(layout, plan, section, edit candidates[..positions[at]]) else continue
      positions[at] = best.position
      plan = best.plan
      too_short.swap_remove(section)
      drop_needless_sections(layout, edit plan, too_short)
      has_changed = true
    }
  }

  plan.gaps = plan.borders(layout)
  proof checking.any_polarity_shows_safety(layout, plan)
  plan
}

// A stretch that may take a section's place. Its pieces take a while to find, so that list is empty
// until it's first needed.
type Candidate { stretch: Stretch, pieces: List<PieceId> = [] }

// The best comes first.
fn find_candidates(layout: Layout, usual_gaps: Set<JointId>) -> List<Candidate> {
  claim never panics
  claim terminates
  claim are_candidates(layout, result)

  find_stretches(layout, usual_gaps)
    .flat_map(series => series)
    .sorted_by(stretch => stretch.cost)
    .map(stretch => Candidate { stretch })
}

spec fn are_candidates(layout: Layout, candidates: [Candidate]) -> Bool {
  every candidate in candidates { candidate.stretch.is_in(layout) }
}

// The plan in which the candidate at this position has taken a section's place.
data Swap { position: Size, plan: Plan }

// Uses the first of the candidates that can replace the section. It's none for a section that has
// been dropped, since that leaves nothing to cure.
fn best_swap(
  layout: Layout,
  plan: Plan,
  section: SectionId,
  edit candidates: [Candidate],
) -> Swap? {
  proved require are_candidates(layout, candidates)

  claim never panics
  claim terminates
  claim are_candidates(layout, candidates)
  claim if result is some(best) {
    best.position < candidates.size
      and is_safe(layout, best.plan)
      and has_polarity(layout, best.plan)
  }

  rest = Plan { ..plan, section_of: plan.section_of.filter((_, id) => id != section) }
  cures = find_cures(layout, rest)
  for position, edit candidate in candidates {
    stretch = candidate.stretch
    if not cures.has(stretch.exit) { continue }
    if candidate.pieces.is_empty() { candidate.pieces = stretch.find_pieces(layout) }
    if candidate.pieces.any(piece => rest.section_of.has(piece)) { continue }

    var swapped = rest
    swapped.gaps.extend([stretch.entry.joint, stretch.exit])
    for piece in candidate.pieces { swapped.section_of[piece] = section }

    // The search is only tested, so its answer has to pass the check, which is proved.
    if find_wiring_faults(layout, swapped).is_empty() { return Swap { position, plan: swapped } }
  }

  none
}

// The joints that are on all of the reversing paths that the plan leaves, if it leaves any.
//
// Every closed path is made up of the loops that a tree leaves open. So those are the joints that
// are on each such loop that reverses, and on none that doesn't.
fn find_cures(layout: Layout, plan: Plan) -> Set<JointId> {
  claim never panics
  claim terminates

  is_live = layout.joints.map(joint => not plan.is_border(joint))
  trees = Forest.grow(layout, is_live, is_live)
  var on_every: Set<JointId>? = none, bypassed = Set<JointId>()
  for id, joint in layout.joints {
    if not is_live[id] or trees.has_joint(layout, id) { continue }
    path = trees.loop_through(layout, id).map(step => step.joint)
    if agrees(trees.polarity, joint) {
      bypassed.extend(path)
    } else {
      on_every = Set.of(path.filter(passed => on_every?.has(passed) else true))
    }
  }

  (on_every else Set()).difference(bypassed)
}
