// Spreads a polarity outward over the track, and remembers the way back from each piece.
part proofs/forest

import ./layout { JointId, Layout, PieceId, Rail }
import ./reversing { Polarity, Step, agrees_at, is_path, is_reversing, is_step }

// A tree for each connected part of the live track. The polarity agrees at every joint of a tree.
pub type Forest {
  pub readonly is_live: List<Bool>,
  pub readonly polarity: Polarity,
  roots: List<PieceId?>,  // A piece has none until a tree reaches it.
  toward_root: List<Step?>,
  depth: List<Int>,
}

// The trees are made of live joints, and the two pieces of every live joint are in the same tree.
pub spec fn Forest.spans(self, layout: Layout) -> Bool {
  is_sound(self, layout)
    and (every piece in 0..layout.pieces.size { root_of(self, piece) is not none })
    and is_finished(self, layout)
}

// Grows the trees breadth first. They take a joint that isn't preferred only when there's no other
// way on, so they span the live track whichever are preferred.
pub fn Forest.grow(layout: Layout, is_live: [Bool], is_preferred: [Bool]) -> Forest {
  require is_live.size == layout.joints.size, is_preferred.size == layout.joints.size

  claim never panics
  claim terminates
  claim result.polarity.size == layout.pieces.size
  claim result.is_live == is_live and result.spans(layout)

  count = layout.pieces.size
  var forest = Forest {
    is_live,
    polarity: List.filled(count, Rail.a),
    roots: List.filled(count, none),
    toward_root: List.filled(count, none),
    depth: List.filled(count, 0),
  }

  // Turnouts get to be roots first, so that each loop is told from a turnout, if it has one.
  pieces = List.filled_by(count, id => id)
  starts = pieces.filter(id => layout.pieces[id].kind.has_branches()) + pieces
  for at, root in starts {
    // Each tree is finished before the next begins, so a live joint never leads from one to
    // another.
    invariant forest.is_live == is_live and is_sound(forest, layout) and is_finished(forest, layout)
    invariant every i in 0..at { root_of(forest, starts[i]) is not none }

    if forest.roots[root] is none { forest.grow_tree(layout, is_preferred, root) }
  }

  forest
}

fn Forest.grow_tree(edit self, layout: Layout, is_preferred: [Bool], root: PieceId) {
  require is_preferred.size == layout.joints.size, root < layout.pieces.size
  proved require is_sound(self, layout) and is_finished(self, layout)
  proved require root_of(self, root) is none

  claim never panics
  claim terminates
  claim is_sound(self, layout) and is_finished(self, layout)
  claim root_of(self, root) is not none
  claim every piece in 0..layout.pieces.size {
    if root_of(old self, piece) is not none { root_of(self, piece) is not none }
  }

  var frontier = Frontier {}
  @roots[root] = root
  frontier.add_steps_from(layout, @is_live, is_preferred, root)
  while frontier.next() is some(step) {
    decreases (@roots.count(each => each is none), frontier.size())
    invariant is_sound(self, layout)
    invariant root_of(self, root) is not none
    invariant every piece in 0..layout.pieces.size {
      if root_of(old self, piece) is not none { root_of(self, piece) is not none }
    }

    invariant is_frontier_of(self, layout, root, frontier)

    if @roots[step.to] is not none { continue }
    @attach(layout, step)
    frontier.add_steps_from(layout, @is_live, is_preferred, step.to)
  }

  proof empty_frontier_finishes(self, layout, root, frontier)
}

// Adds the piece that this step leads to.
fn Forest.attach(edit self, layout: Layout, step: Step) {
  proved require is_sound(self, layout) and is_live_step(layout, @is_live, step)
  proved require root_of(self, step.from) is not none and root_of(self, step.to) is none

  claim never panics
  claim is_sound(self, layout)
  claim root_of(self, step.to) == root_of(old self, step.from)
  claim every piece in 0..layout.pieces.size {
    piece == step.to or root_of(self, piece) == root_of(old self, piece)
  }

  claim @roots.count(each => each is none) < (old @roots).count(each => each is none)

  @polarity[step.to] = layout.joints[step.joint].rail_across(@polarity[step.from])
  @roots[step.to] = @roots[step.from]
  @toward_root[step.to] = step.backward()
  @depth[step.to] = @depth[step.from] + 1
}

// The steps that a growing tree has yet to try.
type Frontier { preferred: Deque<Step> = Deque(), others: Deque<Step> = Deque() }

fn Frontier.add_steps_from(
  edit self,
  layout: Layout,
  is_live: [Bool],
  is_preferred: [Bool],
  piece: PieceId,
) {
  require is_live.size == layout.joints.size, is_preferred.size == layout.joints.size
  require piece < layout.pieces.size

  claim never panics
  claim every step: Step {
    @has(step)
      == ((old self).has(step) or (step.from == piece and is_live_step(layout, is_live, step)))
  }

  steps = steps_from(layout, piece)
  for at, step in steps {
    invariant every other: Step {
      @has(other) == ((old self).has(other) or (steps[..at].has(other) and is_live[other.joint]))
    }

    if not is_live[step.joint] { continue }
    if is_preferred[step.joint] { @preferred.push_back(step) } else { @others.push_back(step) }
  }
}

fn Frontier.next(edit self) -> Step? {
  claim every step: Step { (old self).has(step) == (@has(step) or result == step) }
  claim if result is none {
    every step: Step { not @has(step) }
  } else {
    @size() < (old self).size()
  }

  @preferred.pop_front() else @others.pop_front()
}

pub fn Forest.has_joint(self, layout: Layout, id: JointId) -> Bool {
  require id < layout.joints.size
  proved require @spans(layout)

  claim never panics

  joint = layout.joints[id]
  @toward_root[joint.first.piece]?.joint == id or @toward_root[joint.second.piece]?.joint == id
}

// The closed path that a joint makes with the tree that has both of its pieces. It begins at the
// piece where the path forks off toward the root.
pub fn Forest.loop_through(self, layout: Layout, id: JointId) -> List<Step> {
  require id < @is_live.size and @is_live[id]
  proved require @spans(layout)

  claim never panics
  claim terminates
  claim result.size < 2 * layout.pieces.size
  claim any step in result { step.joint == id }
  claim every step in result { is_step(layout, step) }
  claim every step in result { step.joint < @is_live.size and @is_live[step.joint] }
  claim if not agrees_at(layout, @polarity, id) { is_reversing(layout, result) }

  joint = layout.joints[id]
  across = Step { joint: id, from: joint.first.piece, to: joint.second.piece }
  var way_out = List<Step>(), way_back = List<Step>()
  var near = across.from, far = across.to
  while near != far {
    decreases @depth[near] + @depth[far]
    invariant root_of(self, near) is not none and root_of(self, near) == root_of(self, far)
    invariant way_out.size + @depth[near] < layout.pieces.size
    invariant way_back.size + @depth[far] < layout.pieces.size
    invariant is_tree_walk(self, layout, near, way_out.reversed(), across.from)
    invariant is_tree_walk(self, layout, across.to, way_back, far)

    prove is_well_placed(self, layout, near) and is_well_placed(self, layout, far)
    if @depth[near] >= @depth[far] {
      step = @climb(near)
      way_out.push(step.backward())
      near = step.to
    } else {
      step = @climb(far)
      way_back.push(step)
      far = step.to
    }
  }

  way_out.reverse()
  proof clash_closes_reversal(self, layout, near, way_out, across, way_back)
  way_out + [across] + way_back
}

fn Forest.climb(self, piece: PieceId) -> Step {
  @toward_root[piece] else panic("a joint's two pieces are in the same tree")
}

pub fn steps_from(layout: Layout, piece: PieceId) -> List<Step> {
  require piece < layout.pieces.size

  claim never panics
  claim every step in result { step.from == piece and is_step(layout, step) }
  claim every step: Step {
    if step.from == piece and is_step(layout, step) { result.has(step) }
  }

  layout.ends_of(piece).filter_map(end => {
    joint = try layout.joint_at(end)
    Step { joint, from: piece, to: layout.joints[joint].end_across(end).piece }
  })
}
