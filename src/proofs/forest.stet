part of forest

spec fn root_of(forest: Forest, piece: Int) -> PieceId? {
  if 0 <= piece < forest.roots.size { forest.roots[piece] } else { none }
}

spec fn is_live_step(layout: Layout, is_live: [Bool], step: Step) -> Bool {
  is_step(layout, step) and step.joint < is_live.size and is_live[step.joint]
}

// What has grown so far is a set of trees.
spec fn is_sound(forest: Forest, layout: Layout) -> Bool {
  forest.polarity.size == layout.pieces.size
    and forest.roots.size == layout.pieces.size
    and forest.toward_root.size == layout.pieces.size
    and forest.depth.size == layout.pieces.size
    and forest.is_live.size == layout.joints.size
    and every piece in 0..layout.pieces.size { is_well_placed(forest, layout, piece) }
}

// The piece is a root, or else it's one live step deeper than its parent, and agrees with it.
spec fn is_well_placed(forest: Forest, layout: Layout, piece: Int) -> Bool {
  depth = forest.depth.get(piece) else return false
  some(some(step)) = forest.toward_root.get(piece)
    else return depth == 0 and (root_of(forest, piece) else piece) == piece

  step.from == piece
    and is_live_step(layout, forest.is_live, step)
    and agrees_at(layout, forest.polarity, step.joint)
    and root_of(forest, piece) is not none
    and root_of(forest, piece) == root_of(forest, step.to)
    and forest.depth.get(step.to) == depth - 1
    and 0 < depth < forest.roots.count(each => each is not none)
}

// No live joint leads out of a tree.
spec fn is_finished(forest: Forest, layout: Layout) -> Bool {
  every step: Step {
    if is_live_step(layout, forest.is_live, step) {
      root_of(forest, step.from) == root_of(forest, step.to)
    }
  }
}

// The frontier has only live steps from this root's tree, and all of those that lead out of a tree.
spec fn is_frontier_of(forest: Forest, layout: Layout, root: PieceId, frontier: Frontier) -> Bool {
  every step: Step {
    if frontier.has(step) {
      is_live_step(layout, forest.is_live, step) and root_of(forest, step.from) == root
    } else if is_live_step(layout, forest.is_live, step)
        and root_of(forest, step.from) is not none {
      root_of(forest, step.to) == root_of(forest, step.from)
    } else {
      true
    }
  }
}

spec fn Frontier.has(self, step: Step) -> Bool {
  @preferred.items().has(step) or @others.items().has(step)
}

spec fn Frontier.size(self) -> Int { @preferred.items().size + @others.items().size }

proof fn empty_frontier_finishes(
  forest: Forest,
  layout: Layout,
  root: PieceId,
  frontier: Frontier,
) {
  require is_frontier_of(forest, layout, root, frontier)
  require every step: Step { not frontier.has(step) }
  claim is_finished(forest, layout)

  prove every step: Step {
    if is_live_step(layout, forest.is_live, step) {
      root_of(forest, step.from) == root_of(forest, step.to)
    }
  } by {
    prove is_live_step(layout, forest.is_live, step.backward())
  }
}

// The steps lead from one piece to another along the trees. There may be none.
spec fn is_tree_walk(
  forest: Forest,
  layout: Layout,
  from: PieceId,
  steps: [Step],
  to: PieceId,
) -> Bool {
  (if steps.is_empty() {
    from == to
  } else {
    steps[0].from == from and steps[steps.size - 1].to == to
  })
    and (every i in 1..steps.size { steps[i - 1].to == steps[i].from })
    and every step in steps {
      is_live_step(layout, forest.is_live, step) and agrees_at(layout, forest.polarity, step.joint)
    }
}

// A walk along the trees is closed by one more step. If the polarity clashes there, it reverses.
proof fn clash_closes_reversal(
  forest: Forest,
  layout: Layout,
  fork: PieceId,
  way_out: [Step],
  across: Step,
  way_back: [Step],
) {
  require forest.polarity.size == layout.pieces.size, is_step(layout, across)
  require is_tree_walk(forest, layout, fork, way_out, across.from)
  require is_tree_walk(forest, layout, across.to, way_back, fork)
  claim if not agrees_at(layout, forest.polarity, across.joint) {
    is_reversing(layout, way_out + [across] + way_back)
  }

  path = way_out + [across] + way_back
  if not agrees_at(layout, forest.polarity, across.joint) {
    reversing.one_clash_flips_sign(layout, forest.polarity, path, way_out.size, path.size)
  }
}
