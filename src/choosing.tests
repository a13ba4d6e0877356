import ./checking { find_faults }
import ./generators { random_gaps, random_layout, with_lengths }
import ./helpers { plan_with, section_names }
import ./layout { PieceId }
import ./models {
  bridges_by_model, is_safe_by_model, is_short_by_model, label_blocks, needs_every_section,
  passes_by_model, subset,
}
import ./reading { read_layout, read_plan }
import ./samples { balloon, oval, wye }

// The sections that are chosen for these gaps, or none if the plan isn't safe.
fn chosen(layout: Layout, gaps: Str) -> List<Text>? {
  plan = choose_sections(layout, read_plan(layout, "gap {gaps}").gaps)
  if find_faults(layout, plan).is_empty() { section_names(layout, plan) } else { none }
}

test "only the blocks that need a switch become sections" {
  expect chosen(oval(), "main.1 main.2 back.1") == []
  expect chosen(balloon(), "fork.1 fork.2 fork.3") == ["north bend south"]
  expect chosen(wye(), "apex.2 apex.3") == ["apex tail stop"]
}

test "the block with the most turnouts stays on the main track, and then the one with most pieces" {
  (kind, sections) = each(("turnout", "a b"), ("three_way", "a b"), ("slip", "a b"), ("track", "x"))
  ring = read_layout("{kind} x\ntrack a b\njoin x.1 a.1 A-A\njoin a.2 b.1 A-A\njoin b.2 x.2 A-B")
  expect chosen(ring, "x.1 x.2") == [sections]
}

test "a buffer doesn't count as a turnout" {
  layout = read_layout("""
    turnout short long
    buffer stop
    track a b
    join short.1 stop.1 A-A
    join long.1  a.1    A-A
    join a.2     b.1    A-A
    join short.2 long.2 A-A
    join short.3 long.3 A-B
    """)
  expect chosen(layout, "short.2 short.3") == ["short stop"]
}

test "one gap in a loop isn't enough, though it stops the dead short" {
  expect chosen(balloon(), "bend.1") is none
  expect chosen(balloon(), "bend.1 stem.1") is none
}

test "a siding that gets around a gap spoils the section" {
  layout = read_layout("""
    turnout fork in out
    track lead near far
    join fork.2 lead.1 A-A
    join lead.2 in.1   A-A
    join in.2   near.1 A-A
    join in.3   far.1  A-A
    join near.2 out.2  A-B
    join far.2  out.3  A-B
    join out.1  fork.3 A-A
    """)
  expect chosen(layout, "lead.1 near.2") is none
  expect chosen(layout, "lead.1 near.2 far.1") == ["in lead near"]
}

// Tries every way to share out the pieces from `piece` on among the sections.
fn has_safe_sections(layout: Layout, edit plan: Plan, piece: Int) -> Bool {
  if piece == layout.pieces.size { return is_safe_by_model(layout, plan) }
  for section in 0..=piece {
    plan.section_of[piece] = section
    if has_safe_sections(layout, edit plan, piece + 1) { return true }
  }

  false
}

test "gaps pass just if some choice of sections makes them safe" {
  for seed in 0..1000 {
    layout = random_layout(seed, 5)
    var trial = Plan { gaps: random_gaps(layout, seed) }
    plan = choose_sections(layout, trial.gaps)
    expect is_safe_by_model(layout, plan) == has_safe_sections(layout, edit trial, 0)
  }
}

test "every section that's chosen is needed" {
  for seed in 0..500 {
    layout = random_layout(seed, 14)
    plan = choose_sections(layout, random_gaps(layout, seed))
    if is_safe_by_model(layout, plan) { expect needs_every_section(layout, plan) }
  }
}

// The blocks that the gaps cut the track into, with the busiest first.
fn blocks_by_model(layout: Layout, gaps: Set<JointId>) -> List<List<PieceId>> {
  pieces = List<PieceId>.filled_by(layout.pieces.size, piece => piece)
  lowest = label_blocks(layout, gaps)
  pieces
    .map(block => pieces.filter(piece => lowest[piece] == block))
    .filter(block => not block.is_empty())
    .sorted_by(block => {
      (-block.count(piece => layout.pieces[piece].kind.end_count > 2), -block.size)
    })
}

// Tries every choice of blocks, starting with those that keep the busiest on the main track.
fn best_passing_choice(layout: Layout, gaps: Set<JointId>) -> Plan? {
  busiest_last = blocks_by_model(layout, gaps).reversed()
  for bits in 0..1 << busiest_last.size {
    plan = plan_with(gaps, subset(busiest_last, bits))
    if passes_by_model(layout, plan) { return plan }
  }

  none
}

fn short_blocks(layout: Layout, gaps: Set<JointId>) -> List<List<PieceId>> {
  blocks_by_model(layout, gaps).filter(block => is_short_by_model(layout, block))
}

// Switches every block, and returns each short one in turn to the main track if that's safe.
fn blamed_by_model(layout: Layout, gaps: Set<JointId>) -> List<Fault> {
  var switched = blocks_by_model(layout, gaps)
  for block in short_blocks(layout, gaps) {
    rest = switched.filter(other => other != block)
    if is_safe_by_model(layout, plan_with(gaps, rest)) { switched = rest }
  }

  bridges_by_model(layout, plan_with(gaps, switched)).map(bridge => Fault.too_short(bridge))
}

test "with a train, gaps get the best choice that passes, or else the slow model's blame" {
  var changed_count = 0, too_short_count = 0
  for seed in 0..3000 {
    unmeasured = random_layout(seed, 7)
    layout = with_lengths(unmeasured, seed)
    gaps = random_gaps(layout, seed)
    plan = choose_sections(layout, gaps)
    faults = find_faults(layout, plan)
    without_train = choose_sections(unmeasured, gaps)
    if best_passing_choice(layout, gaps) is some(best) {
      expect plan.sections(layout) == best.sections(layout) and faults.is_empty()
      if plan != without_train { changed_count += 1 }
    } else if is_safe_by_model(layout, without_train) {
      expect faults == blamed_by_model(layout, gaps) and not faults.is_empty()
      expect needs_every_section(layout, plan)
      too_short_count += 1
    } else {
      expect plan == without_train and not faults.is_empty()
    }
  }

  expect changed_count > 20 and too_short_count > 200
}

test "no block is blamed if switching the blocks that fit would make it needless" {
  var blamed_count = 0
  for seed in 0..4000 {
    layout = with_lengths(random_layout(seed, 16), seed)
    gaps = random_gaps(layout, seed)
    short = short_blocks(layout, gaps)
    fitting = blocks_by_model(layout, gaps).filter(block => not short.has(block))
    faults = find_faults(layout, choose_sections(layout, gaps))
    blamed = short.filter(block => {
      faults.any(fault => fault is :too_short(bridge) and block.has(bridge.first.piece))
    })

    for block in blamed {
      others = blamed.filter(other => other != block)
      expect not is_safe_by_model(layout, plan_with(gaps, fitting + others))
    }

    blamed_count += blamed.size
  }

  expect blamed_count > 1000
}
