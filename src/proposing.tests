import random
import ./choosing { choose_sections }
import ./generators { add_run, random_layout, with_lengths }
import ./helpers { section_names }
import ./layout { End }
import ./models { bridges_by_model, is_safe_by_model, needs_every_section, passes_by_model, shorts }
import ./reading { read_layout }
import ./samples { balloon, dogbone, oval, staging, wye }

fn proposed(layout: Layout) -> List<Text> { section_names(layout, propose(layout)) }

test "a layout without conflicts gets no gaps" {
  expect propose(oval()) == Plan {}
  expect propose(Layout.new()) == Plan {}
}

test "a section is the longest run of plain track on the reversing path" {
  expect proposed(balloon()) == ["north bend south"]
  expect proposed(wye()) == ["east-leg1 east-leg2"]
}

test "two tracks side by side in a loop share one section" {
  expect proposed(staging()) == ["lead1 lead2"]
}

// The number of pieces in the longest run of plain track that would be enough by itself.
fn longest_sufficient_run(layout: Layout) -> Int? {
  var lengths = List<Int>()
  for start in 0..layout.pieces.size {
    if layout.pieces[start].kind != :track { continue }
    var run = Set<Int>()
    run.add(start)
    for _ in layout.joints {
      for joint in layout.joints {
        sides = [joint.first.piece, joint.second.piece]
        is_plain = sides.all(piece => layout.pieces[piece].kind == :track)
        if is_plain and sides.any(piece => run.has(piece)) {
          for piece in sides { run.add(piece) }
        }
      }
    }

    is_inner = layout.joints.map(joint => run.has(joint.first.piece) == run.has(joint.second.piece))
    if not shorts(layout, id => is_inner[id]) { lengths.push(run.size) }
  }

  lengths.max()
}

test "if one run would cure the whole layout, the longest such run is the only section" {
  var tried = 0
  for seed in 0..1500 {
    layout = random_layout(seed, 14)
    if not shorts(layout, _ => true) { continue }
    length = longest_sufficient_run(layout) else continue
    expect propose(layout).sections(layout).map(pieces => pieces.size) == [length]
    tried += 1
  }

  expect tried > 200
}

test "a dogbone's two ends are isolated, since its crossover has no track to spare" {
  expect proposed(dogbone()) == ["west1 west2 west3", "east1 east2 east3"]
}

test "a dogbone takes two sections, however many crossovers it has, and however long they are" {
  for seed in 0..300 {
    var rng = random.new(seed), layout = Layout.new()
    count = 2 + rng.below(5)
    for number in 0..2 * count { layout.add_piece("t{number}", :turnout) }
    for piece in 0..2 * count {
      next = End { piece: (piece + 1) % (2 * count), number: 1 }
      add_run(edit layout, End { piece, number: 2 }, next, 1 + rng.below(1 + seed % 3), false)
    }

    for piece in 0..count {
      opposite = End { piece: 2 * count - 1 - piece, number: 3 }
      add_run(edit layout, End { piece, number: 3 }, opposite, rng.below(5), true)
    }

    expect propose(layout).sections(layout).size == 2
  }
}

test "a wye of turnouts alone has one of them isolated, with a gap on each branch" {
  layout = read_layout("""
    turnout a b c
    track tail-a tail-b tail-c
    join a.2 b.3 A-B
    join b.2 c.3 A-B
    join c.2 a.3 A-B
    join a.1 tail-a.1 A-A
    join b.1 tail-b.1 A-A
    join c.1 tail-c.1 A-A
    """)
  expect proposed(layout) == ["c"]
  expect propose(layout).gaps == Set.of([1, 2, 5])
}

test "a piece that shorts itself can't be cured" {
  expect propose(
    read_layout("turnout t\nbuffer b\njoin b.1 t.1 A-A\njoin t.2 t.3 A-B")
  ) fails Incurable { joint: 1 }
}

test "every proposal is safe, and has no section or gap to spare" {
  var cured = 0
  for seed in 0..1500 {
    layout = random_layout(seed, 16)
    plan = propose(layout) catch Incurable(e) {
      expect shorts(layout, id => id == e.joint)
      continue
    }

    expect is_safe_by_model(layout, plan)
    expect needs_every_section(layout, plan)
    for gap in plan.gaps {
      expect not is_safe_by_model(layout, Plan { ..plan, gaps: plan.gaps.filter(id => id != gap) })
    }

    expect plan.gaps.is_empty() == not shorts(layout, _ => true)
    if not plan.gaps.is_empty() { cured += 1 }
  }

  expect cured > 500
}

// A turnout is isolated by itself, so a section that took in its dead end would need a gap fewer.
test "if a proposal's sections are all plain track, no other sections would spare one of its gaps" {
  var tried = 0
  for seed in 0..1500 {
    layout = random_layout(seed, 16)
    plan = propose(layout) catch _incurable { continue }
    if plan.section_of.any((piece, _) => layout.pieces[piece].kind != :track) { continue }
    for gap in plan.gaps {
      expect not is_safe_by_model(
        layout,
        choose_sections(layout, plan.gaps.filter(id => id != gap)),
      )
      tried += 1
    }
  }

  expect tried > 500
}

test "with a train, the usual plan stands if it fits, and no other is given unless that fits" {
  var kept_count = 0, changed_count = 0, too_short_count = 0
  for seed in 0..4000 {
    unmeasured = random_layout(seed, 14)
    layout = with_lengths(unmeasured, seed)
    usual = propose(unmeasured) catch Incurable(error) {
      expect propose(layout) fails Incurable(again) and again == error
      continue
    }

    bridges = bridges_by_model(layout, usual)
    plan = propose(layout) catch TooShort(error) {
      expect not bridges.is_empty() and not error.bridges.is_empty()
      expect error.bridges == bridges_by_model(layout, error.plan)
      expect plan_stretches(layout, usual.gaps) is none
      too_short_count += 1
      continue
    }

    expect passes_by_model(layout, plan)
    expect (plan == usual) == bridges.is_empty()
    if plan != usual { changed_count += 1 } else if plan != Plan {} { kept_count += 1 }
  }

  expect kept_count > 100 and changed_count > 50 and too_short_count > 500
}

test "a short loop elsewhere doesn't move a dogbone's sections from its ends to its crossovers" {
  var text = """
    turnout left right
    track west east
    buffer stop
    join left.1 stop.1 A-A
    join left.2 right.2 A-A
    join left.3 right.3 A-B
    turnout beyond
    join right.1 beyond.1 A-A
    join up0.1 west.1 A-A
    join west.2 down0.1 A-A
    join up2.2 east.1 A-A
    join east.2 down2.2 A-A
    length 100 west east
    length 10 left right beyond
    train 50

    """
  for at in 0..3 {
    text += "turnout up{at} down{at}\ntrack a{at} b{at}\nlength 60 up{at} down{at} a{at} b{at}\n"
    text += "join up{at}.3 a{at}.1 A-A\njoin a{at}.2 b{at}.1 A-A\njoin b{at}.2 down{at}.3 A-B\n"
    if at > 0 {
      text += "join up{at - 1}.2 up{at}.1 A-A\njoin down{at - 1}.2 down{at}.1 A-A\n"
    }
  }

  expect proposed(read_layout(text)) == ["left stop", "west", "east"]
}
