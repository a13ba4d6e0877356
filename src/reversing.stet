// What a reversing path is, and why track whose rails can be given a polarity has none.
import ./layout { Joint, JointId, Layout, PieceId, Rail }

// A move over a joint, from one of its pieces to the other. A path is a list of these.
pub data Step { joint: JointId, from: PieceId, to: PieceId }

pub fn Step.backward(self) -> Step { Step { joint: @joint, from: @to, to: @from } }

pub spec fn is_step(layout: Layout, step: Step) -> Bool {
  if step.joint >= layout.joints.size { return false }
  joint = layout.joints[step.joint]
  (step.from == joint.first.piece and step.to == joint.second.piece)
    or (step.from == joint.second.piece and step.to == joint.first.piece)
}

pub spec fn is_path(layout: Layout, path: [Step]) -> Bool {
  path.size > 0
    and (every step in path { is_step(layout, step) })
    and (every i in 1..path.size { path[i - 1].to == path[i].from })
}

// The rail that you're on after `count` steps, if you set out on rail A and never leave the metal.
pub spec fn rail_after(layout: Layout, path: [Step], count: Int) -> Rail {
  if not 0 < count <= path.size { return :a }
  rail = rail_after(layout, path, count - 1)
  joint = layout.joints.get(path[count - 1].joint) else return rail
  if joint.is_crossed == (rail == :a) { :b } else { :a }
}

// A reversing path leads from rail A of a piece to rail B of the same piece. It may take any
// branch, and may visit a piece more than once.
pub spec fn is_reversing(layout: Layout, path: [Step]) -> Bool {
  is_path(layout, path)
    and path[path.size - 1].to == path[0].from
    and rail_after(layout, path, path.size) == :b
}

// Only the tests call this. They can't run `is_reversing`, which the proofs rest on, so they try it
// on examples through this function, which is proved to agree with it.
pub fn confirm_reversing(layout: Layout, path: [Step]) -> Bool {
  claim result == is_reversing(layout, path)

  start = path.first() else return false
  var piece = start.from, rail = Rail.a
  for at, step in path {
    invariant rail == rail_after(layout, path, at)
    invariant piece == if at == 0 { start.from } else { path[at - 1].to }
    invariant every i in 0..at { is_step(layout, path[i]) }
    invariant every i in 1..at { path[i - 1].to == path[i].from }

    joint = layout.joints.get(step.joint) else return false
    sides = (joint.first.piece, joint.second.piece)
    if step.from != piece or (sides != (piece, step.to) and sides != (step.to, piece)) {
      return false
    }

    piece = step.to
    rail = joint.rail_across(rail)
  }

  piece == start.from and rail == :b
}

// A polarity says, for each piece, which of its rails is the positive one.
pub type Polarity = List<Rail>

// Whether positive meets positive at this joint.
pub fn agrees(polarity: [Rail], joint: Joint) -> Bool {
  joint.rail_across(polarity[joint.first.piece]) == polarity[joint.second.piece]
}

pub spec fn agrees_at(layout: Layout, polarity: [Rail], id: Int) -> Bool {
  if not 0 <= id < layout.joints.size or polarity.size != layout.pieces.size { return false }
  joint = layout.joints[id]
  joint.is_crossed == (polarity[joint.first.piece] != polarity[joint.second.piece])
}

pub proof fn every_polarity_clashes(layout: Layout, polarity: [Rail], path: [Step]) {
  require is_reversing(layout, path)

  // Whatever the polarity, positive meets negative somewhere on a reversing path.
  claim any step in path { not agrees_at(layout, polarity, step.joint) }

  if every step in path { agrees_at(layout, polarity, step.joint) } {
    sign_is_kept(layout, polarity, path, path.size)
  }
}

proof fn sign_is_kept(layout: Layout, polarity: [Rail], path: [Step], count: Int) {
  require is_path(layout, path), 0 < count <= path.size
  require every step in path { agrees_at(layout, polarity, step.joint) }
  claim (rail_after(layout, path, count) == polarity[path[count - 1].to])
    == (polarity[path[0].from] == :a)

  if count > 1 { sign_is_kept(layout, polarity, path, count - 1) }
}

// If the polarity clashes at just one step, the path changes sign there and nowhere else.
pub proof fn one_clash_flips_sign(
  layout: Layout,
  polarity: [Rail],
  path: [Step],
  clash: Int,
  count: Int,
) {
  require is_path(layout, path), 0 < count <= path.size, 0 <= clash
  require polarity.size == layout.pieces.size
  require every i, step in path { agrees_at(layout, polarity, step.joint) == (i != clash) }
  claim (rail_after(layout, path, count) == polarity[path[count - 1].to])
    == ((polarity[path[0].from] == :a) == (count <= clash))

  if count > 1 {
    one_clash_flips_sign(layout, polarity, path, clash, count - 1)
  }
}
