// A run is all the plain track in a row, as from one turnout to the next. A run makes the best
// section: it takes just two gaps, and has room for as long a train as can be.
import graph { UnionFind }
import ./layout { Joint, Kind, Layout, PieceId }

pub type Runs { run_of: List<Size>, members: List<List<PieceId>> }

pub spec fn Runs.covers(self, layout: Layout) -> Bool {
  @run_of.size == layout.pieces.size
    and are_grouped(@run_of, @members)
    and every piece, run in @run_of { is_track(layout, piece) == is_track(layout, run) }
}

spec fn are_grouped(run_of: [Size], members: [List<PieceId>]) -> Bool {
  (every run in run_of { run < members.size }) and every run, pieces in members {
    every piece: PieceId { pieces.has(piece) == (run_of.get(piece) == run) }
  }
}

spec fn is_track(layout: Layout, piece: Int) -> Bool {
  layout.pieces.get(piece)?.kind == Kind.track
}

pub fn Runs.of(layout: Layout) -> Runs {
  claim never panics
  claim result.covers(layout)

  var runs = UnionFind.new()
  for joint in layout.joints {
    invariant every k: Int {
      is_track(layout, k) == is_track(layout, runs.smallest_in_set(k))
    }

    if is_plain(layout, joint.first.piece) and is_plain(layout, joint.second.piece) {
      _ = runs.union(joint.first.piece, joint.second.piece)
    }
  }

  run_of = runs.labels(layout.pieces.size)
  var members = List.filled(run_of.size, List<PieceId>())
  for piece, run in run_of {
    invariant members.size == run_of.size and are_grouped(run_of[..piece], members)

    members[run].push(piece)
  }

  Runs { run_of, members }
}

// The pieces of the run that ends at this joint. It's empty if none does.
pub fn Runs.ending_at(self, layout: Layout, joint: Joint) -> [PieceId] {
  proved require @covers(layout) and layout.joints.has(joint)

  claim result.is_empty() or result.has(joint.first.piece) != result.has(joint.second.piece)

  (first, second) = (joint.first.piece, joint.second.piece)
  match (is_plain(layout, first), is_plain(layout, second)) {
    (true, false) => @members[@run_of[first]]
    (false, true) => @members[@run_of[second]]
    else => []
  }
}

fn is_plain(layout: Layout, piece: PieceId) -> Bool { layout.pieces[piece].kind == :track }
