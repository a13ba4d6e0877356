import ./generators { random_layout, with_lengths }
import ./helpers { isolating, section_names }
import ./models {
  fitting_two_gap_sections, is_safe_by_model, needs_every_section, overlaps, shorts, stand_ins,
  junctions_in,
}
import ./reading { read_layout }

fn planned(text: Str) -> List<Text>? {
  layout = read_layout(text)
  section_names(layout, try plan_stretches(layout, Set()))
}

test "a section leaves enough of a ring outside it, as well as inside" {
  ring = """
    track a b c d
    join a.2 b.1 A-A
    join b.2 c.1 A-A
    join c.2 d.1 A-A
    join d.2 a.1 A-B
    length 10 a b
    length 15 c d
    """
  expect planned("{ring}\ntrain 24") is some(["a d" | "b c"])
  expect planned("{ring}\ntrain 25") is none
}

test "an open end counts as a turnout" {
  (stopped, section) = each(("east", "east stop"), ("west", "west stop"))
  expect planned("""
    turnout east west
    buffer stop
    join east.2 west.2 A-A
    join east.3 west.3 A-B
    join {stopped}.1 stop.1 A-A
    length 20 east west
    train 100
    """)
    == [section]
}

// Small layouts that have a conflict.
fn trial_layouts() -> List<Layout> {
  List
    .filled_by(20_000, seed => with_lengths(random_layout(seed, 9), seed))
    .filter(layout => shorts(layout, _ => true))
}

test "if one section would do, the plan has just one, with as few turnouts as can be" {
  var found_count = 0
  for layout in trial_layouts() {
    enough = fitting_two_gap_sections(layout)
      .filter(section => is_safe_by_model(layout, isolating(layout, [section])))
    fewest = enough.map(section => junctions_in(layout, section)).min() else continue
    plan = try plan_stretches(layout, Set())
    expect plan.sections(layout) is [section]
      and enough.has(section)
      and junctions_in(layout, section) == fewest
      and plan.gaps == isolating(layout, [section]).gaps
    found_count += 1
  }

  expect found_count > 1000
}

// Tries every way to add some of the options to the sections that are chosen so far.
fn can_be_cured(layout: Layout, chosen: [List<PieceId>], options: [List<PieceId>]) -> Bool {
  if is_safe_by_model(layout, isolating(layout, chosen)) { return true }
  for at, option in options {
    if not overlaps(chosen, option) and can_be_cured(layout, chosen + [option], options[at + 1..]) {
      return true
    }
  }

  false
}

test "there's a plan just if two-gap sections would do, and none of its sections can be bettered" {
  var several_count = 0, none_count = 0
  for layout in trial_layouts() {
    options = fitting_two_gap_sections(layout)
    found = plan_stretches(layout, Set())
    expect (found is not none) == can_be_cured(layout, [], options)
    plan = found else {
      none_count += 1
      continue
    }

    sections = plan.sections(layout)
    expect plan.gaps == isolating(layout, sections).gaps
    expect is_safe_by_model(layout, plan) and needs_every_section(layout, plan)
    for section in sections {
      expect options.has(section)
      for rival in stand_ins(layout, plan, section, options) {
        expect junctions_in(layout, rival) >= junctions_in(layout, section)
      }
    }

    if sections.size > 1 { several_count += 1 }
  }

  expect several_count > 100 and none_count > 1000
}
