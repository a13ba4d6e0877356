// Layouts for the tests, and slow models of the current in their rails and of a train on them.
import random
import ./fitting { Bridge }
import ./layout { End, JointId, Kind, Layout, PieceId, Rail }
import ./plan { Plan }
import ./reading { read_layout }

pub const oval_text: Str = embed "../layouts/oval.txt"
pub const balloon_text: Str = embed "../layouts/balloon.txt"
pub const wye_text: Str = embed "../layouts/wye.txt"
const dogbone_text: Str = embed "../layouts/dogbone.txt"
const staging_text: Str = embed "../layouts/staging.txt"

pub const no_train: Str = "No train is given, so a section's gaps may be too close together.\n"

// The balloon's loop is 90 long.
pub fn balloon_with_train(train: Int) -> Text {
  "{balloon_text}length 30 north bend south\nlength 100 stem\nlength 20 fork\ntrain {train}\n"
}

// A dogbone whose west end is only long enough for the train if its siding is counted in.
pub const siding_text: Str = """
  turnout upper lower in out
  track lead1 near far lead2 east
  join upper.3 lower.3 A-B
  join upper.1 lead1.1 A-A
  join lead1.2 in.1    A-A
  join in.2    near.1  A-A
  join near.2  out.2   A-B
  join in.3    far.1   A-A
  join far.2   out.3   A-B
  join out.1   lead2.1 B-A
  join lead2.2 lower.2 A-A
  join lower.1 east.1  A-A
  join east.2  upper.2 A-A
  length 20 upper in out
  length 25 lower
  length 30 lead1 lead2
  length 60 near
  length 90 far
  length 300 east
  train 150
  """

// A main line with a balloon loop at each end.
pub const dumbbell_text: Str = """
  turnout west east
  track main w1 w2 e1 e2
  join west.1 main.1 A-A
  join main.2 east.1 A-A
  join west.2 w1.1   A-A
  join w1.2   w2.1   A-A
  join w2.2   west.3 A-B
  join east.2 e1.1   A-A
  join e1.2   e2.1   A-A
  join e2.2   east.3 A-B
  """

// Each loop is 180 long, and the two are 50 further apart than the main line is long.
pub fn dumbbell_with_train(main: Int, train: Int) -> Text {
  "{dumbbell_text}\nlength 25 west east\nlength {main} main\nlength 90 w1 w2 e1 e2\ntrain {train}\n"
}

pub fn oval() -> Layout { read_layout(oval_text) }
pub fn balloon() -> Layout { read_layout(balloon_text) }
pub fn wye() -> Layout { read_layout(wye_text) }
pub fn dogbone() -> Layout { read_layout(dogbone_text) }
pub fn staging() -> Layout { read_layout(staging_text) }

// Mostly track and turnouts.
pub fn random_layout(seed: Int, max_pieces: Int) -> Layout {
  random_layout_of(
    Kind.all[..] + [Kind.track, Kind.track, Kind.track, Kind.turnout],
    seed,
    max_pieces,
  )
}

// Up to `max_pieces` pieces of these kinds, with nearly all of their ends paired off at random. It
// may be empty or in several parts, and a piece may be joined to itself.
pub fn random_layout_of(kinds: [Kind], seed: Int, max_pieces: Int) -> Layout {
  var rng = random.new(seed), layout = Layout.new()
  for number in 0..rng.below(max_pieces + 1) {
    layout.add_piece("p{number}", kinds[rng.below(kinds.size)])
  }

  var ends = layout.open_ends()
  rng.shuffle(edit ends)
  for pair in ends.chunks(2) {
    [first, second] = pair else continue
    if rng.chance(0.95) {
      layout.join(first, :a, second, if rng.chance(0.3) { :b } else { :a })
    }
  }

  layout
}

// The same layout with short random lengths, so that many distances tie, and a train.
pub fn with_lengths(take layout: Layout, seed: Int) -> Layout {
  var rng = random.new(seed + 1_000_000), measured = layout
  for piece in 0..measured.pieces.size { measured.set_length(piece, 1 + rng.below(5)) }
  measured.set_train(1 + rng.below(10))
  measured
}

pub fn random_gaps(layout: Layout, seed: Int) -> Set<JointId> {
  var rng = random.new(-seed), gaps = Set<JointId>()
  for id in 0..layout.joints.size {
    if rng.chance(0.7) { gaps.add(id) }
  }

  gaps
}

// Joins two ends by a run of plain track. Only its last joint may be crossed.
pub fn add_run(edit layout: Layout, from: End, to: End, length: Int, is_crossed: Bool) {
  var end = from
  for _ in 0..length {
    piece = layout.add_piece("p{layout.pieces.size}", :track)
    layout.join(end, :a, End { piece, number: 1 }, :a)
    end = End { piece, number: 2 }
  }

  layout.join(end, :a, to, if is_crossed { :b } else { :a })
}

// Whether current that's fed to some piece's rail A reaches its rail B, over these joints alone.
pub fn shorts(layout: Layout, conducts: fn(JointId) -> Bool) -> Bool {
  for piece in 0..layout.pieces.size {
    var live = Set<(PieceId, Rail)>(), known = 0
    live.add((piece, :a))
    while live.size > known {
      known = live.size
      for id, joint in layout.joints {
        if not conducts(id) { continue }
        for rail in Rail.all {
          met: Rail = if joint.is_crossed == (rail == :a) { :b } else { :a }
          sides = [(joint.first.piece, rail), (joint.second.piece, met)]
          if sides.any(side => live.has(side)) { live.extend(sides) }
        }
      }
    }

    if live.has((piece, Rail.b)) { return true }
  }

  false
}

// Whether each section is cut off by gaps, and nothing shorts while trains bridge all other gaps.
pub fn is_safe_by_model(layout: Layout, plan: Plan) -> Bool {
  is_inner = layout.joints.map(joint => {
    plan.section_of.get(joint.first.piece) == plan.section_of.get(joint.second.piece)
  })

  for id, inner in is_inner {
    if not inner and not plan.gaps.has(id) { return false }
  }

  not shorts(layout, id => is_inner[id])
}

// Whether the plan would be unsafe if any one of its sections were part of the main track.
pub fn needs_every_section(layout: Layout, plan: Plan) -> Bool {
  plan.section_of.values().all(dropped => {
    section_of = plan.section_of.filter((_, section) => section != dropped)
    not is_safe_by_model(layout, Plan { gaps: plan.gaps, section_of })
  })
}

// For each piece, the first piece of the block that it's in, once the gaps are cut.
pub fn label_blocks(layout: Layout, gaps: Set<JointId>) -> List<PieceId> {
  var lowest = List<PieceId>.filled_by(layout.pieces.size, piece => piece)
  for _ in layout.pieces {
    for id, joint in layout.joints {
      if gaps.has(id) { continue }
      lower = min(lowest[joint.first.piece], lowest[joint.second.piece])
      lowest[joint.first.piece] = lower
      lowest[joint.second.piece] = lower
    }
  }

  lowest
}

pub fn section_names(layout: Layout, plan: Plan) -> List<Text> {
  plan.sections(layout).map(pieces => pieces.map(piece => layout.pieces[piece].name).join(" "))
}

fn can_drive(kind: Kind, from: Int, to: Int) -> Bool {
  if kind == :slip { (from <= 2) != (to <= 2) } else { (from == 1) != (to == 1) }
}

// The distance from each joint to each other, found by adding pieces until no route gets shorter.
pub fn distances_by_model(layout: Layout) -> List<List<Int?>> {
  // The two ends of a joint are at 2 * id and 2 * id + 1.
  ends = layout.joints.flat_map(joint => [joint.first, joint.second])
  var ways = List<(Int, Int, Int)>()
  for from, entry in ends {
    piece = layout.pieces[entry.piece]
    for to, exit in ends {
      if exit.piece == entry.piece and can_drive(piece.kind, entry.number, exit.number) {
        ways.push((from, to ^ 1, piece.length else panic("the piece has no length")))
      }
    }
  }

  layout.joint_ids().map(start => {
    var best = List<Int?>.filled_by(ends.size, at => if at / 2 == start { 0 } else { none })
    var before = List<Int?>()
    while best != before {
      before = best
      for (from, to, length) in ways {
        so_far = best[from] else continue
        best[to] = min(so_far + length, best[to] else Int.max_value())
      }
    }

    best.chunks(2).map(pair => pair.filter_map(distance => distance).min())
  })
}

// Tries every two gaps of every section.
pub fn bridges_by_model(layout: Layout, distances: [List<Int?>], plan: Plan) -> List<Bridge> {
  train = layout.train else return []
  var bridges = List<Bridge>()
  for section in Set.of(plan.section_of.values()) {
    var gaps = List<(JointId, End)>(), pairs = List<Bridge>()
    for id, joint in layout.joints {
      inside = [joint.first, joint.second].filter(end => plan.section_of.get(end.piece) == section)
      if inside is [end] { gaps.push((id, end)) }
    }

    for (from, first) in gaps {
      for (to, second) in gaps {
        distance = distances[from][to] else continue
        if place(first) < place(second) and distance <= train {
          pairs.push(Bridge { train, first, second, distance })
        }
      }
    }

    if pairs.min_by(pair => (pair.distance, place(pair.first), place(pair.second))) is some(pair) {
      bridges.push(pair)
    }
  }

  bridges.sorted_by(bridge => place(bridge.first))
}

fn place(end: End) -> Int { 10 * end.piece + end.number }

pub fn plan_with(layout: Layout, sections: [List<PieceId>]) -> Plan {
  var plan = Plan {}
  for section, pieces in sections {
    for piece in pieces { plan.section_of[piece] = section }
  }

  plan.gaps = Set.of(layout.joint_ids().filter(id => plan.is_border(layout.joints[id])))
  plan
}

// Tries every set of pieces, whether they touch or not.
pub fn fitting_two_gap_sections(layout: Layout) -> List<List<PieceId>> {
  pieces = List<PieceId>.filled_by(layout.pieces.size, piece => piece)
  distances = distances_by_model(layout)
  List
    .filled_by(1 << pieces.size, bits => pieces.filter(piece => ((bits >> piece) & 1) == 1))
    .filter(section => {
      plan = plan_with(layout, [section])
      plan.gaps.size == 2 and bridges_by_model(layout, distances, plan).is_empty()
    })
}

pub fn turnouts_in(layout: Layout, pieces: [PieceId]) -> Int {
  pieces.count(piece => layout.pieces[piece].kind.end_count > 2)
    + layout.open_ends().count(end => pieces.has(end.piece))
}

pub fn overlaps(sections: [List<PieceId>], pieces: [PieceId]) -> Bool {
  sections.any(section => section.any(piece => pieces.has(piece)))
}
