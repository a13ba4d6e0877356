// Keeps track of which rails are connected, as joints are closed one at a time.
part proofs/wiring

import graph { UnionFind }
import ./layout { Joint, Layout, PieceId, Rail }
import ./reversing { Step, agrees_at, is_step }

pub type Wiring { rails: UnionFind }
  claim is_symmetric(@rails)

// With this polarity, no positive rail is connected to a negative one.
pub spec fn Wiring.allows(self, polarity: [Rail]) -> Bool {
  every p in 0..polarity.size {
    every q in 0..polarity.size { are_allowed(@rails, polarity, p, q) }
  }
}

// The track beyond these exits can be fed so that it matches the polarity `inside` at all of them.
pub spec fn Wiring.can_match(self, layout: Layout, exits: [Step], inside: [Rail]) -> Bool {
  any outside: List<Rail> {
    @allows(outside) and are_matched(layout, exits, inside, outside)
  }
}

pub spec fn are_matched(layout: Layout, exits: [Step], inside: [Rail], outside: [Rail]) -> Bool {
  outside.size == inside.size and every exit in exits {
    layout.joints.get(exit.joint)?.is_crossed == (inside.get(exit.from) != outside.get(exit.to))
  }
}

pub fn Wiring.new() -> Wiring {
  claim every polarity: List<Rail> { result.allows(polarity) }

  Wiring { rails: UnionFind.new() }
}

pub fn Wiring.connect(edit self, joint: Joint) {
  claim every polarity: List<Rail> {
    if joint.first.piece < polarity.size and joint.second.piece < polarity.size {
      @allows(polarity) == ((old self).allows(polarity) and is_matched(polarity, joint))
    }
  } by {
    connection_limits_polarity(old self, joint, self, polarity)
  }

  (first, second) = (joint.first.piece, joint.second.piece)
  _ = @rails.union(rail_number(first, :a), rail_number(second, joint.rail_across(:a)))
  _ = @rails.union(rail_number(first, :b), rail_number(second, joint.rail_across(:b)))

  prove is_connection(old @rails, joint, @rails)
  prove every p: PieceId, q: PieceId { are_symmetric(@rails, p, q) } by {
    symmetry_is_kept(old @rails, joint, @rails, p, q)
  }
}

pub spec fn is_matched(polarity: [Rail], joint: Joint) -> Bool {
  joint.is_crossed == (polarity.get(joint.first.piece) != polarity.get(joint.second.piece))
}

// Closes the joint unless that would cause a short, and returns whether it did.
pub fn Wiring.try_connect(edit self, joint: Joint) -> Bool {
  clashes = @net_of(joint.first.piece, :a) == @net_of(joint.second.piece, joint.rail_across(:b))
  if not clashes { @connect(joint) }
  not clashes
}

// Whether closing all of these joints would cause a short. They have to lead out of one connected
// block of track, or else it may see a short where there's none.
pub fn Wiring.would_short(edit self, layout: Layout, exits: [Step]) -> Bool {
  proved require every exit in exits { is_step(layout, exit) }

  claim never panics
  claim every polarity: List<Rail> { @allows(polarity) == (old self).allows(polarity) }
  claim every inside: List<Rail> {
    if not result and inside.size == layout.pieces.size and @allows(inside) {
      @can_match(layout, exits, inside)
    }
  }

  var inner_by_outer = Map<Int, Int>()
  for at, exit in exits {
    invariant has_same_nets(@rails, old @rails)
    invariant every i in 0..at { is_recorded(inner_by_outer, old @rails, layout, exits[i]) }

    joint = layout.joints[exit.joint]
    (inner_a, inner_b) = (@net_of(exit.from, :a), @net_of(exit.from, :b))
    outer_a = @net_of(exit.to, joint.rail_across(:a))
    outer_b = @net_of(exit.to, joint.rail_across(:b))
    if inner_by_outer.get_or_insert(outer_a, inner_a) != inner_a { return true }
    if inner_by_outer.get_or_insert(outer_b, inner_b) != inner_b { return true }
  }

  prove every inside: List<Rail> {
    if inside.size == layout.pieces.size and @allows(inside) { @can_match(layout, exits, inside) }
  } by {
    outside_can_be_matched(self, layout, exits, inner_by_outer, inside)
  }

  false
}

// A number that's the same for two rails just if they're connected.
fn Wiring.net_of(edit self, piece: PieceId, rail: Rail) -> Size {
  claim result == net(@rails, piece, rail) and has_same_nets(@rails, old @rails)

  @rails.find(rail_number(piece, rail))
}

fn rail_number(piece: PieceId, rail: Rail) -> Size { 2 * piece + Int(rail) }
