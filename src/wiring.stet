// Keeps track of which rails are connected, as joints are closed one at a time.
import graph { UnionFind }
import ./layout { Joint, Layout, PieceId, Rail }
import ./reversing { Step }

pub type Wiring { rails: UnionFind }

pub fn Wiring.new() -> Wiring { Wiring { rails: UnionFind.new() } }

pub fn Wiring.connect(edit self, joint: Joint) {
  for rail in Rail.all {
    first = rail_number(joint.first.piece, rail)
    _ = @rails.union(first, rail_number(joint.second.piece, joint.rail_across(rail)))
  }
}

// Whether closing this joint would cause a short.
pub fn Wiring.clashes_at(edit self, joint: Joint) -> Bool {
  rail_a = @rails.find(rail_number(joint.first.piece, :a))
  rail_a == @rails.find(rail_number(joint.second.piece, joint.rail_across(:b)))
}

// Whether closing all of these joints would cause a short. They have to lead out of one connected
// block of track.
pub fn Wiring.would_short(edit self, layout: Layout, exits: [Step]) -> Bool {
  var inner_by_outer = Map<Int, Int>()
  for exit in exits {
    for rail in Rail.all {
      inner = @rails.find(rail_number(exit.from, rail))
      outer = @rails.find(rail_number(exit.to, layout.joints[exit.joint].rail_across(rail)))
      if inner_by_outer.get_or_insert(outer, inner) != inner { return true }
    }
  }

  false
}

fn rail_number(piece: PieceId, rail: Rail) -> Size { 2 * piece + Int(rail) }
