import random
import ./generators { random_layout, random_layout_of, with_lengths }
import ./helpers { section_names }
import ./layout { End, Kind, PieceId }
import ./models { passes_by_model }
import ./proposing { Incurable, TooShort }
import ./reading { read_layout }
import ./samples { balloon, dogbone, dumbbell_track, dumbbell_with_train, oval }

fn switched(layout: Layout) -> List<Text> { section_names(layout, propose_shared(layout)) }

test "a proposal with one section or none stays as it is" {
  layout = each(Layout.new(), oval(), balloon())
  expect propose_shared(layout) == propose(layout)
}

test "a dogbone's two ends share a switch" {
  expect switched(dogbone()) == ["west1 west2 west3 east1 east2 east3"]
}

test "two sections share only if they're further apart than the train is long" {
  expect switched(read_layout(dumbbell_with_train(101, 150))) == ["w1 w2 e1 e2"]
  expect switched(read_layout(dumbbell_with_train(100, 150))) == ["w1 w2", "e1 e2"]
}

const knot_text: Str = """
  slip a b c
  join a.3 b.2 A-B
  join a.4 c.4 A-A
  join c.3 a.2 A-B
  join c.1 b.3 A-B
  join a.1 b.4 A-A
  join c.2 b.1 A-A
  """

test "two sections that touch don't share, if a reversing path would lie within them" {
  expect switched(read_layout(knot_text)) == ["a", "c"]
}

test "if two sections can't share, each of the others joins the first that it can" {
  expect switched(read_layout("{knot_text}\n{dumbbell_track()}")) == ["a w1 w2 e1 e2", "c"]

  far_loop = "turnout fork\ntrack loop\njoin fork.2 loop.1 A-A\njoin loop.2 fork.3 A-B\n"
  layout = read_layout("{dumbbell_with_train(100, 150)}{far_loop}length 200 fork loop")
  expect switched(layout) == ["w1 w2 loop", "e1 e2"]
}

// The plan with all of these pieces in one new section.
fn with_section(plan: Plan, pieces: [PieceId]) -> Plan {
  var changed = plan
  for piece in pieces { changed.section_of[piece] = -1 }
  changed
}

// Every other layout has no plain track, so its sections are turnouts, and may touch.
fn trial_layout(seed: Int, has_train: Bool) -> Layout {
  layout = if seed % 2 == 0 {
    random_layout(seed, 18)
  } else {
    random_layout_of([Kind.turnout, Kind.slip, Kind.slip, Kind.slip], seed, 18)
  }

  if has_train { with_lengths(layout, seed) } else { layout }
}

test "sharing keeps the gaps and the main track, passes the check, and uses one switch if it can" {
  has_train = each(false, true)
  var together_count = 0, apart_count = 0
  for seed in 0..6000 {
    layout = trial_layout(seed, has_train)
    usual = propose(layout) catch e {
      match e {
        Incurable(error) => expect propose_shared(layout) fails Incurable(again) and again == error
        TooShort(error) => expect propose_shared(layout) fails TooShort(again) and again == error
      }

      continue
    }

    plan = propose_shared(layout)
    expect plan.gaps == usual.gaps
    expect plan.section_of.keys().sorted() == usual.section_of.keys().sorted()
    expect passes_by_model(layout, plan)

    sections = usual.sections(layout)
    for pieces in sections {
      expect Set.of(pieces.map(piece => plan.section_of[piece])).size == 1
    }

    if sections.size < 2 { continue }

    can_all_share = passes_by_model(layout, with_section(usual, usual.section_of.keys()))
    expect (plan.sections(layout).size == 1) == can_all_share
    if can_all_share { together_count += 1 } else { apart_count += 1 }
  }

  expect together_count > 100 and apart_count > 10
}

// Balloon loops that each fit the train, off a tangle of short slips. Some are within its reach of
// others, and some aren't.
fn crowded_loops(seed: Int) -> Layout {
  var rng = random.new(seed), layout = Layout.new(), ends = List<End>()
  for number in 0..3 + rng.below(5) {
    fork = layout.add_piece("fork{number}", :turnout, length: 1 + rng.below(3))
    balloon = layout.add_piece("loop{number}", :track, length: 20)
    layout.join(End { piece: fork, number: 2 }, :a, End { piece: balloon, number: 1 }, :a)
    layout.join(End { piece: fork, number: 3 }, :a, End { piece: balloon, number: 2 }, :b)
    slip = layout.add_piece("slip{number}", :slip, length: 1 + rng.below(3))
    layout.join(End { piece: fork, number: 1 }, :a, End { piece: slip, number: 1 }, :a)
    ends += layout.ends_of(slip)[1..]
  }

  rng.shuffle(edit ends)
  for pair in ends.chunks(2) {
    if pair is [first, second] { layout.join(first, :a, second, :a) }
  }

  layout.set_train(5 + rng.below(8))
  layout
}

// Tries each section with each switch so far, and judges the whole plan.
fn switches_by_model(layout: Layout, plan: Plan) -> List<List<PieceId>> {
  var switches = List<List<PieceId>>()
  for pieces in plan.sections(layout) {
    found = switches.find_where(others => {
      passes_by_model(layout, with_section(plan, others + pieces))
    })

    if found is some(at) { switches[at] += pieces } else { switches.push(pieces) }
  }

  switches.map(pieces => pieces.sorted())
}

test "the switches are those of the slow model, and no two of them could be one" {
  var partly_shared_count = 0
  for seed in 0..1500 {
    for layout in [trial_layout(seed, false), trial_layout(seed, true), crowded_loops(seed)] {
      usual = propose(layout) catch _no_plan { continue }
      plan = propose_shared(layout)
      switches = plan.sections(layout)
      expect switches == switches_by_model(layout, usual)
      expect passes_by_model(layout, plan)
      for at, pieces in switches {
        for others in switches[..at] {
          expect not passes_by_model(layout, with_section(plan, others + pieces))
        }
      }

      if 1 < switches.size < usual.sections(layout).size { partly_shared_count += 1 }
    }
  }

  expect partly_shared_count > 500
}
