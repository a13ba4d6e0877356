// A layout: pieces of track, and which rail meets which at each joint.
//
// Every piece has two rails, A and B, and each of them reaches all of the piece's ends.

pub table Kind | end_count: Int {
  buffer       | 1
  track        | 2
  turnout      | 3
  three_way    | 4
  slip         | 4
}

pub fn Kind.has_branches(self) -> Bool { @end_count > 2 }

pub type Rail = a | b

// Positions in a Layout's `pieces` and `joints`.
pub type PieceId = Size
pub type JointId = Size

pub data Piece { name: Text, kind: Kind }

// One end of a piece. A piece's ends are numbered from 1.
pub data End { piece: PieceId, number: Int }

// If `is_crossed`, rail A of each piece meets rail B of the other. If not, A meets A and B meets B.
pub data Joint { first: End, second: End, is_crossed: Bool }

pub fn Rail.other(self) -> Rail {
  if self == :a { :b } else { :a }
}

// The rail that this one touches, on the other side of the joint.
pub fn Joint.rail_across(self, rail: Rail) -> Rail {
  if @is_crossed { rail.other() } else { rail }
}

pub fn Joint.end_across(self, end: End) -> End {
  if end == @first { @second } else { @first }
}

pub type Layout {
  pub readonly pieces: List<Piece> = [],
  pub readonly joints: List<Joint> = [],
  piece_by_name: Map<Text, PieceId> = Map(),
  joint_by_end: Map<End, JointId> = Map(),
}
  claim every joint in @joints {
    joint.first.piece < @pieces.size and joint.second.piece < @pieces.size
  }

pub data NameTaken {}
pub type JoinError = no_such_end(End) | end_taken(End)

pub fn Layout.new() -> Layout { Layout {} }

pub fn Layout.add_piece(edit self, name: Str, kind: Kind) -> ignorable PieceId {
  if @piece_by_name.has(name) { fail NameTaken {} }

  piece = @pieces.size
  @pieces.push(Piece { name, kind })
  @piece_by_name[name] = piece
  piece
}

// Joins two free ends, so that `first_rail` meets `second_rail`, and the other two rails meet too.
pub fn Layout.join(
  edit self,
  first: End,
  first_rail: Rail,
  second: End,
  second_rail: Rail,
) -> ignorable JointId {
  @check_free(first)
  @check_free(second)
  if first == second { fail JoinError.end_taken(second) }

  joint = @joints.size
  @joints.push(Joint { first, second, is_crossed: first_rail != second_rail })
  @joint_by_end[first] = joint
  @joint_by_end[second] = joint
  joint
}

fn Layout.check_free(self, end: End) {
  if not @has_end(end) { fail JoinError.no_such_end(end) }
  if @joint_by_end.has(end) { fail JoinError.end_taken(end) }
}

pub fn Layout.joint_ids(self) -> List<JointId> { List.filled_by(@joints.size, id => id) }

pub fn Layout.has_end(self, end: End) -> Bool {
  end.piece < @pieces.size and 1 <= end.number <= @pieces[end.piece].kind.end_count
}

pub fn Layout.find_piece(self, name: Str) -> PieceId? { @piece_by_name.get(name) }

pub fn Layout.joint_at(self, end: End) -> JointId? { @joint_by_end.get(end) }

pub fn Layout.end_name(self, end: End) -> Text { "{@pieces[end.piece].name}.{end.number}" }

pub fn Layout.ends_of(self, piece: PieceId) -> List<End> {
  List.filled_by(@pieces[piece].kind.end_count, index => End { piece, number: index + 1 })
}

// The ends that nothing is joined to. One that's open by mistake can hide a conflict.
pub fn Layout.open_ends(self) -> List<End> {
  var ends = List<End>()
  for piece in 0..@pieces.size {
    ends += @ends_of(piece).filter(end => @joint_at(end) is none)
  }

  ends
}
