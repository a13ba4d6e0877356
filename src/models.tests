// Slow models of the current in the rails, and of a train on them. They repeat what the program
// does on purpose: if they shared its code, one slip would change both.
import ./fitting { Bridge }
import ./helpers { isolating }
import ./layout { End, JointId, Kind, Layout, PieceId, Rail }
import ./plan { Plan }

// Whether current that's fed to some piece's rail A reaches its rail B, over these joints alone.
pub fn shorts(layout: Layout, conducts: fn(JointId) -> Bool) -> Bool {
  for piece in 0..layout.pieces.size {
    var live = Set<(PieceId, Rail)>(), known = 0
    live.add((piece, :a))
    while live.size > known {
      known = live.size
      for id, joint in layout.joints {
        if not conducts(id) { continue }
        for rail in Rail.all {
          met: Rail = if joint.is_crossed == (rail == :a) { :b } else { :a }
          sides = [(joint.first.piece, rail), (joint.second.piece, met)]
          if sides.any(side => live.has(side)) { live.extend(sides) }
        }
      }
    }

    if live.has((piece, Rail.b)) { return true }
  }

  false
}

// Whether each section is cut off by gaps, and nothing shorts while trains bridge all other gaps.
pub fn is_safe_by_model(layout: Layout, plan: Plan) -> Bool {
  is_inner = layout.joints.map(joint => {
    plan.section_of.get(joint.first.piece) == plan.section_of.get(joint.second.piece)
  })

  for id, inner in is_inner {
    if not inner and not plan.gaps.has(id) { return false }
  }

  not shorts(layout, id => is_inner[id])
}

// Whether the plan would be unsafe if any one of its sections were part of the main track.
pub fn needs_every_section(layout: Layout, plan: Plan) -> Bool {
  plan.section_of.values().all(dropped => {
    section_of = plan.section_of.filter((_, section) => section != dropped)
    not is_safe_by_model(layout, Plan { gaps: plan.gaps, section_of })
  })
}

// For each piece, the first piece of the block that it's in, once the gaps are cut.
pub fn label_blocks(layout: Layout, gaps: Set<JointId>) -> List<PieceId> {
  var lowest = List<PieceId>.filled_by(layout.pieces.size, piece => piece)
  for _ in layout.pieces {
    for id, joint in layout.joints {
      if gaps.has(id) { continue }
      lower = min(lowest[joint.first.piece], lowest[joint.second.piece])
      lowest[joint.first.piece] = lower
      lowest[joint.second.piece] = lower
    }
  }

  lowest
}

fn can_drive(kind: Kind, from: Int, to: Int) -> Bool {
  if kind == :slip { (from <= 2) != (to <= 2) } else { (from == 1) != (to == 1) }
}

// The distance from each joint to each other, found by adding pieces until no route gets shorter.
pub fn distances_by_model(layout: Layout) -> List<List<Int?>> {
  // The two ends of a joint are at 2 * id and 2 * id + 1.
  ends = layout.joints.flat_map(joint => [joint.first, joint.second])
  var ways = List<(Int, Int, Int)>()
  for from, entry in ends {
    piece = layout.pieces[entry.piece]
    for to, exit in ends {
      if exit.piece == entry.piece and can_drive(piece.kind, entry.number, exit.number) {
        ways.push((from, to ^ 1, piece.length else panic("the piece has no length")))
      }
    }
  }

  layout.joint_ids().map(start => {
    var best = List<Int?>.filled_by(ends.size, at => if at / 2 == start { 0 } else { none })
    var before = List<Int?>()
    while best != before {
      before = best
      for (from, to, length) in ways {
        so_far = best[from] else continue
        best[to] = min(so_far + length, best[to] else Int.max_value())
      }
    }

    best.chunks(2).map(pair => pair.filter_map(distance => distance).min())
  })
}

// Tries every two gaps of every section.
pub fn bridges_by_model(layout: Layout, plan: Plan) -> List<Bridge> {
  train = layout.train else return []
  distances = distances_by_model(layout)
  var bridges = List<Bridge>()
  for section in Set.of(plan.section_of.values()) {
    var gaps = List<(JointId, End)>(), pairs = List<Bridge>()
    for id, joint in layout.joints {
      inside = [joint.first, joint.second].filter(end => plan.section_of.get(end.piece) == section)
      if inside is [end] { gaps.push((id, end)) }
    }

    for (from, first) in gaps {
      for (to, second) in gaps {
        distance = distances[from][to] else continue
        if place(first) < place(second) and distance <= train {
          pairs.push(Bridge { train, first, second, distance })
        }
      }
    }

    if pairs.min_by(pair => (pair.distance, place(pair.first), place(pair.second))) is some(pair) {
      bridges.push(pair)
    }
  }

  bridges.sorted_by(bridge => place(bridge.first))
}

fn place(end: End) -> Int { 10 * end.piece + end.number }

pub fn fits_by_model(layout: Layout, plan: Plan) -> Bool {
  bridges_by_model(layout, plan).is_empty()
}

pub fn is_short_by_model(layout: Layout, section: [PieceId]) -> Bool {
  not fits_by_model(layout, isolating(layout, [section]))
}

pub fn passes_by_model(layout: Layout, plan: Plan) -> Bool {
  is_safe_by_model(layout, plan) and fits_by_model(layout, plan)
}

// The items whose bits are set, where the lowest bit stands for the first item.
pub fn subset<T: Copy>(items: [T], bits: Int) -> List<T> {
  var chosen = List<T>()
  for at, item in items {
    if ((bits >> at) & 1) == 1 { chosen.push(item) }
  }

  chosen
}

// Tries every set of pieces, whether they touch or not.
pub fn fitting_two_gap_sections(layout: Layout) -> List<List<PieceId>> {
  pieces = List<PieceId>.filled_by(layout.pieces.size, piece => piece)
  List.filled_by(1 << pieces.size, bits => subset(pieces, bits)).filter(section => {
    plan = isolating(layout, [section])
    plan.gaps.size == 2 and fits_by_model(layout, plan)
  })
}

// The turnouts and the open ends.
pub fn junctions_in(layout: Layout, pieces: [PieceId]) -> Int {
  pieces.count(piece => layout.pieces[piece].kind.end_count > 2)
    + layout.open_ends().count(end => pieces.has(end.piece))
}

// Those of the options that could take the section's place, with the plan's others as they are.
pub fn stand_ins(
  layout: Layout,
  plan: Plan,
  section: [PieceId],
  options: [List<PieceId>],
) -> List<List<PieceId>> {
  others = plan.sections(layout).filter(other => other != section)
  options.filter(option => {
    not overlaps(others, option) and is_safe_by_model(layout, isolating(layout, others + [option]))
  })
}

pub fn overlaps(sections: [List<PieceId>], pieces: [PieceId]) -> Bool {
  sections.any(section => section.any(piece => pieces.has(piece)))
}
