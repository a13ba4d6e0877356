part of wiring

// Two rails have the same net just if they're connected.
spec fn net(rails: UnionFind, piece: Int, rail: Rail) -> Int {
  rails.smallest_in_set(2 * piece + if rail == :a { 0 } else { 1 })
}

// If two rails are connected, so are the two that lie opposite them.
spec fn is_symmetric(rails: UnionFind) -> Bool {
  every p: PieceId, q: PieceId { are_symmetric(rails, p, q) }
}

spec fn are_symmetric(rails: UnionFind, p: Int, q: Int) -> Bool {
  (net(rails, p, :a) == net(rails, q, :a)) == (net(rails, p, :b) == net(rails, q, :b))
    and (net(rails, p, :a) == net(rails, q, :b)) == (net(rails, p, :b) == net(rails, q, :a))
}

// Neither piece's positive rail is connected to the other's negative one.
spec fn are_allowed(rails: UnionFind, polarity: [Rail], p: Int, q: Int) -> Bool {
  if polarity.get(p) == polarity.get(q) {
    net(rails, p, :a) != net(rails, q, :b) and net(rails, p, :b) != net(rails, q, :a)
  } else {
    net(rails, p, :a) != net(rails, q, :a) and net(rails, p, :b) != net(rails, q, :b)
  }
}

spec fn has_same_nets(rails: UnionFind, other: UnionFind) -> Bool {
  every piece: PieceId {
    net(rails, piece, :a) == net(other, piece, :a)
      and net(rails, piece, :b) == net(other, piece, :b)
  }
}

// Two pieces have the same block just if they're connected, by whichever rails.
spec fn block(rails: UnionFind, piece: Int) -> Int {
  min(net(rails, piece, :a), net(rails, piece, :b))
}

spec fn outer_net(rails: UnionFind, layout: Layout, exit: Step, rail: Rail) -> Int {
  is_crossed = layout.joints.get(exit.joint)?.is_crossed == true
  net(rails, exit.to, if is_crossed == (rail == :a) { :b } else { :a })
}

spec fn is_recorded(
  inner_by_outer: Map<Int, Int>,
  rails: UnionFind,
  layout: Layout,
  exit: Step,
) -> Bool {
  inner_by_outer.get(outer_net(rails, layout, exit, :a)) == net(rails, exit.from, :a)
    and inner_by_outer.get(outer_net(rails, layout, exit, :b)) == net(rails, exit.from, :b)
}

// Swaps the polarity of each block that an exit clashes with. Any other exit to that block meets
// it the same way round, so it clashed too, and now they all match.
proof fn outside_can_be_matched(
  wiring: Wiring,
  layout: Layout,
  exits: [Step],
  inner_by_outer: Map<Int, Int>,
  inside: [Rail],
) {
  require inside.size == layout.pieces.size and wiring.allows(inside)
  require every exit in exits {
    is_step(layout, exit) and is_recorded(inner_by_outer, wiring.rails, layout, exit)
  }

  claim wiring.can_match(layout, exits, inside)

  outside = List.filled_by(inside.size, piece => {
    is_swapped = meets_clash(wiring.rails, layout, exits, inside, block(wiring.rails, piece))
    if (inside[piece] == :a) != is_swapped { Rail.a } else { Rail.b }
  })

  prove wiring.allows(outside)
  prove every exit in exits {
    meets_clash(wiring.rails, layout, exits, inside, block(wiring.rails, exit.to))
      != agrees_at(layout, inside, exit.joint)
  }

  prove are_matched(layout, exits, inside, outside)
}

spec fn meets_clash(
  rails: UnionFind,
  layout: Layout,
  exits: [Step],
  inside: [Rail],
  outer_block: Int,
) -> Bool {
  any exit in exits {
    block(rails, exit.to) == outer_block and not agrees_at(layout, inside, exit.joint)
  }
}

// What becomes of a net when two nets are merged.
spec fn merged(net: Int, first: Int, second: Int) -> Int {
  if net == first or net == second { min(first, second) } else { net }
}

// What becomes of a net when both rails of a joint are connected.
spec fn net_after(rails: UnionFind, joint: Joint, before: Int) -> Int {
  first_a = net(rails, joint.first.piece, :a)
  first_b = net(rails, joint.first.piece, :b)
  meets_a = net(rails, joint.second.piece, if joint.is_crossed { :b } else { :a })
  meets_b = net(rails, joint.second.piece, if joint.is_crossed { :a } else { :b })
  merged(
    merged(before, first_a, meets_a),
    merged(first_b, first_a, meets_a),
    merged(meets_b, first_a, meets_a),
  )
}

spec fn is_connection(before: UnionFind, joint: Joint, after: UnionFind) -> Bool {
  every piece: PieceId {
    net(after, piece, :a) == net_after(before, joint, net(before, piece, :a))
      and net(after, piece, :b) == net_after(before, joint, net(before, piece, :b))
  }
}

proof fn symmetry_is_kept(
  before: UnionFind,
  joint: Joint,
  after: UnionFind,
  p: PieceId,
  q: PieceId,
) {
  require is_symmetric(before), is_connection(before, joint, after)
  claim are_symmetric(after, p, q)

  (first, second) = (joint.first.piece, joint.second.piece)
  prove are_symmetric(before, p, q) and are_symmetric(before, first, second)
  prove are_symmetric(before, p, first) and are_symmetric(before, p, second)
  prove are_symmetric(before, q, first) and are_symmetric(before, q, second)
}

proof fn connection_limits_polarity(before: Wiring, joint: Joint, after: Wiring, polarity: [Rail]) {
  require is_connection(before.rails, joint, after.rails)
  require joint.first.piece < polarity.size, joint.second.piece < polarity.size
  claim after.allows(polarity) == (before.allows(polarity) and is_matched(polarity, joint))

  (first, second) = (joint.first.piece, joint.second.piece)
  if after.allows(polarity) {
    prove are_allowed(after.rails, polarity, first, second)
    prove every p in 0..polarity.size {
      every q in 0..polarity.size { are_allowed(before.rails, polarity, p, q) }
    } by {
      prove are_allowed(after.rails, polarity, p, q)
    }
  } else if before.allows(polarity) and is_matched(polarity, joint) {
    prove every p in 0..polarity.size {
      every q in 0..polarity.size { are_allowed(after.rails, polarity, p, q) }
    } by {
      prove are_allowed(before.rails, polarity, p, q)
        and are_allowed(before.rails, polarity, first, second)
      prove are_allowed(before.rails, polarity, p, first)
        and are_allowed(before.rails, polarity, p, second)
      prove are_allowed(before.rails, polarity, q, first)
        and are_allowed(before.rails, polarity, q, second)
    }
  }
}
