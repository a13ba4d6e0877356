// Random layouts and gaps for the tests. A seed always gives the same one.
import random
import ./layout { End, JointId, Kind, Layout }

// Mostly track and turnouts.
pub fn random_layout(seed: Int, max_pieces: Int) -> Layout {
  random_layout_of(
    Kind.all[..] + [Kind.track, Kind.track, Kind.track, Kind.turnout],
    seed,
    max_pieces,
  )
}

// Up to `max_pieces` pieces of these kinds, with nearly all of their ends paired off at random. It
// may be empty or in several parts, and a piece may be joined to itself.
pub fn random_layout_of(kinds: [Kind], seed: Int, max_pieces: Int) -> Layout {
  var rng = random.new(seed), layout = Layout.new()
  for number in 0..rng.below(max_pieces + 1) {
    layout.add_piece("p{number}", kinds[rng.below(kinds.size)])
  }

  var ends = layout.open_ends()
  rng.shuffle(edit ends)
  for pair in ends.chunks(2) {
    [first, second] = pair else continue
    if rng.chance(0.95) {
      layout.join(first, :a, second, if rng.chance(0.3) { :b } else { :a })
    }
  }

  layout
}

// The same layout with short random lengths, so that many distances tie, and a train.
pub fn with_lengths(take layout: Layout, seed: Int) -> Layout {
  var rng = random.new(seed + 1_000_000), measured = layout
  for piece in 0..measured.pieces.size { measured.set_length(piece, 1 + rng.below(5)) }
  measured.set_train(1 + rng.below(10))
  measured
}

pub fn random_gaps(layout: Layout, seed: Int) -> Set<JointId> {
  var rng = random.new(-seed), gaps = Set<JointId>()
  for id in 0..layout.joints.size {
    if rng.chance(0.7) { gaps.add(id) }
  }

  gaps
}

// Joins two ends by a run of plain track. Only its last joint may be crossed.
pub fn add_run(edit layout: Layout, from: End, to: End, length: Int, is_crossed: Bool) {
  var end = from
  for _ in 0..length {
    piece = layout.add_piece("p{layout.pieces.size}", :track)
    layout.join(end, :a, End { piece, number: 1 }, :a)
    end = End { piece, number: 2 }
  }

  layout.join(end, :a, to, if is_crossed { :b } else { :a })
}
