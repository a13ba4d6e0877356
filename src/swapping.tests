import ./generators { random_layout, with_lengths }
import ./helpers { isolating, section_names }
import ./models {
  fitting_two_gap_sections, is_safe_by_model, is_short_by_model, needs_every_section, stand_ins,
  junctions_in,
}
import ./proposing { TooShort, propose }
import ./reading { read_layout }
import ./stretches { plan_stretches }

// The sections that are left after the swaps, if each of these pieces begins as one.
fn swapped(text: Str, names: Str) -> List<Text> {
  layout = read_layout(text)
  sections =
    names.words().map(name => List.filled(1, layout.find_piece(name) else panic("no piece")))
  first = isolating(layout, sections)
  if not find_wiring_faults(layout, first).is_empty() { panic("the first plan isn't safe") }
  section_names(layout, swap_short_sections(layout, first))
}

test "a swap that makes either of two sections needless drops the one that's too short" {
  layout = """
    slip x y
    track short long
    turnout roomy tight
    join x.1     short.1 A-A
    join short.2 y.1     A-B
    join x.2     long.1  A-A
    join long.2  y.2     A-A
    join x.3     roomy.2 A-A
    join roomy.3 y.3     A-B
    join x.4     tight.2 A-A
    join tight.3 y.4     A-B
    join roomy.1 tight.1 A-B
    length 200 x y roomy long
    length 20 tight short
    train 100
    """
  expect swapped(layout, "short roomy tight") == ["long", "roomy"]
}

// At first only `yard`, with its two open ends, can replace `near`, since `far` is in the way.
test "a swap is bettered once a section that was in its way has gone" {
  layout = """
    turnout in out
    three_way yard
    track near far
    join yard.1 in.1   A-A
    join in.2   near.1 A-A
    join near.2 out.2  A-B
    join in.3   far.1  A-A
    join far.2  out.3  A-B
    join out.1  yard.2 A-A
    length 40 in out near far
    length 200 yard
    train 100
    """
  expect swapped(layout, "near far") == ["in out near far"]
}

// A random search found this tangle, where `a` can only replace `c` once `f` has replaced `h`.
test "a section that couldn't be swapped gets another try after a later swap" {
  layout = """
    turnout a c d e g h i l m
    three_way j k
    track b f
    join m.2 j.2 A-B
    join m.1 i.2 A-B
    join h.3 i.1 A-B
    join h.2 j.3 A-A
    join e.2 h.1 A-A
    join k.2 l.3 A-B
    join k.3 b.2 A-A
    join j.1 d.2 A-B
    join f.1 e.3 A-B
    join l.1 j.4 A-B
    join m.3 a.2 A-B
    join k.4 g.2 A-B
    join f.2 g.3 A-B
    join l.2 k.1 A-B
    join c.3 e.1 A-B
    join c.1 d.3 A-A
    join i.3 g.1 A-A
    join b.1 d.1 A-A
    join c.2 a.3 A-A
    length 1 b c d i m
    length 2 l
    length 3 e h
    length 4 j
    length 5 a f g k
    train 3
    """
  expect swapped(layout, "b c h i") == ["a", "i", "b", "f"]
}

test "a section stays too short only if no two-gap section that fits could take its place" {
  var unchanged_count = 0, cured_count = 0, partly_cured_count = 0
  for seed in 0..20_000 {
    unmeasured = random_layout(seed, 10)
    layout = with_lengths(unmeasured, seed)
    usual = propose(unmeasured) catch _incurable { continue }
    were_short = usual.sections(layout).filter(section => is_short_by_model(layout, section))
    if were_short.is_empty() or plan_stretches(layout, usual.gaps) is not none { continue }

    options = fitting_two_gap_sections(layout)
    plan = propose(layout) catch TooShort(error) { error.plan }
    if were_short.all(section => stand_ins(layout, usual, section, options).is_empty()) {
      expect plan == usual
      unchanged_count += 1
      continue
    }

    sections = plan.sections(layout)
    expect plan.gaps == isolating(layout, sections).gaps
    expect is_safe_by_model(layout, plan) and needs_every_section(layout, plan)

    still_short = sections.filter(section => is_short_by_model(layout, section))
    for section in still_short { expect stand_ins(layout, plan, section, options).is_empty() }

    // Each new section took the place of a short one, and has as few turnouts as it could.
    added = sections.filter(section => not usual.sections(layout).has(section))
    expect added.size + still_short.size <= were_short.size
    for section in added {
      rivals = stand_ins(layout, plan, section, options)
      expect rivals.has(section)
      expect rivals.map(rival => junctions_in(layout, rival)).min() == junctions_in(layout, section)
    }

    if still_short.is_empty() { cured_count += 1 } else { partly_cured_count += 1 }
  }

  expect unchanged_count > 1000 and cured_count > 10 and partly_cured_count > 100
}
