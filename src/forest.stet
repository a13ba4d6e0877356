// Spreads a polarity outward over the track, and remembers the way back from each piece.
import ./layout { JointId, Layout, PieceId, Rail }
import ./reversing { Polarity, Step }

// A breadth-first tree for each connected part. The polarity agrees at every joint of a tree.
pub type Forest { pub readonly polarity: Polarity, toward_root: List<Step?>, depth: List<Int> }

// `is_usable` says, for each joint, whether a tree may grow over it.
pub fn Forest.grow(layout: Layout, is_usable: [Bool]) -> Forest {
  claim result.polarity.size == layout.pieces.size

  count = layout.pieces.size
  var polarity = List.filled(count, Rail.a), depth = List.filled(count, 0)
  var toward_root: List<Step?> = List.filled(count, none)
  var is_reached = List.filled(count, false), waiting = Deque<PieceId>()

  // Turnouts get to be roots first, so that each loop is told from a turnout, if it has one.
  roots = List.filled_by(count, id => id).sorted_by(id => not layout.pieces[id].kind.has_branches())
  for root in roots {
    if is_reached[root] { continue }
    is_reached[root] = true
    waiting.push_back(root)

    while waiting.pop_front() is some(piece) {
      for step in steps_from(layout, piece) {
        if not is_usable[step.joint] or is_reached[step.to] { continue }
        is_reached[step.to] = true
        polarity[step.to] = layout.joints[step.joint].rail_across(polarity[piece])
        toward_root[step.to] = step.backward()
        depth[step.to] = depth[piece] + 1
        waiting.push_back(step.to)
      }
    }
  }

  Forest { polarity, toward_root, depth }
}

pub fn Forest.has_joint(self, layout: Layout, id: JointId) -> Bool {
  joint = layout.joints[id]
  @toward_root[joint.first.piece]?.joint == id or @toward_root[joint.second.piece]?.joint == id
}

// The closed path that a joint makes with the tree that has both of its pieces. It begins at the
// piece where the path forks off toward the root.
pub fn Forest.loop_through(self, layout: Layout, id: JointId) -> List<Step> {
  claim any step in result { step.joint == id }

  joint = layout.joints[id]
  across = Step { joint: id, from: joint.first.piece, to: joint.second.piece }
  var way_out = List<Step>(), way_back = List<Step>()
  var near = across.from, far = across.to
  while near != far {
    if @depth[near] >= @depth[far] {
      step = @climb(near)
      way_out.push(step.backward())
      near = step.to
    } else {
      step = @climb(far)
      way_back.push(step)
      far = step.to
    }
  }

  way_out.reverse()
  way_out + [across] + way_back
}

fn Forest.climb(self, piece: PieceId) -> Step {
  @toward_root[piece] else panic("a joint's two pieces are in the same tree")
}

pub fn steps_from(layout: Layout, piece: PieceId) -> List<Step> {
  layout.ends_of(piece).filter_map(end => {
    joint = try layout.joint_at(end)
    Step { joint, from: piece, to: layout.joints[joint].end_across(end).piece }
  })
}
