// A layout: pieces of track, which rail meets which at each joint, and perhaps the longest train.
//
// Every piece has two rails, A and B, and each of them reaches all of the piece's ends.

pub table Kind | end_count: Int {
  buffer       | 1
  track        | 2
  turnout      | 3
  three_way    | 4
  slip         | 4
}

pub fn Kind.has_branches(self) -> Bool { @end_count > 2 }

pub type Rail = a | b

// Positions in a Layout's `pieces` and `joints`.
pub type PieceId = Size
pub type JointId = Size

// The unit is the user's own.
pub type Length = Int where 1 <= it <= 1_000_000

pub data Piece { name: Text, kind: Kind, length: Length? = none }

// No train drives through a buffer, so it needs no length.
fn Piece.lacks_length(self) -> Bool { @kind != :buffer and @length is none }

// One end of a piece. A piece's ends are numbered from 1.
pub data End { piece: PieceId, number: Int }

// If `is_crossed`, rail A of each piece meets rail B of the other. If not, A meets A and B meets B.
pub data Joint { first: End, second: End, is_crossed: Bool }

pub fn Rail.other(self) -> Rail {
  if self == :a { :b } else { :a }
}

// The rail that this one touches, on the other side of the joint.
pub fn Joint.rail_across(self, rail: Rail) -> Rail {
  if @is_crossed { rail.other() } else { rail }
}

pub fn Joint.end_across(self, end: End) -> End {
  if end == @first { @second } else { @first }
}

// The searches give each rail a 32-bit number.
const max_pieces = 1 << 31

pub type Layout {
  pub readonly pieces: List<Piece> = [],
  pub readonly joints: List<Joint> = [],
  pub readonly train: Length? = none,
  piece_by_name: Map<Text, PieceId> = Map(),
  joint_by_end: Map<End, JointId> = Map(),
}
  claim @pieces.size <= max_pieces and 2 * @joints.size == @joint_by_end.size
  claim every joint in @joints {
    is_end_of(@pieces, joint.first)
      and is_end_of(@pieces, joint.second)
      and joint.first != joint.second
  }
  claim @train is none or is_measured(@pieces)
  // Each Map is an index to its List, with nothing missing and nothing extra.
  claim every id, piece in @pieces { @piece_by_name.get(piece.name) == id }
  claim every name, id in @piece_by_name { id < @pieces.size and @pieces[id].name == name }
  claim every id, joint in @joints {
    @joint_by_end.get(joint.first) == id and @joint_by_end.get(joint.second) == id
  }
  claim every end, id in @joint_by_end { id < @joints.size and is_joined_by(@joints[id], end) }

pub spec fn is_measured(pieces: [Piece]) -> Bool {
  every piece in pieces { piece.kind == :buffer or piece.length is not none }
}

pub spec fn is_end_of(pieces: [Piece], end: End) -> Bool {
  end.piece < pieces.size and 1 <= end.number <= pieces[end.piece].kind.end_count
}

pub spec fn is_joined_by(joint: Joint, end: End) -> Bool {
  end == joint.first or end == joint.second
}

pub spec fn is_open(layout: Layout, end: End) -> Bool {
  is_end_of(layout.pieces, end) and every joint in layout.joints { not is_joined_by(joint, end) }
}

pub data NameTaken {}
pub type JoinError = no_such_end(End) | end_taken(End)

pub type LengthError =
  | no_such_piece(PieceId)
  | second_length(PieceId)
  | second_train
  | no_length(name: Text)  // With a train, every piece but a buffer needs one.

pub fn Layout.new() -> Layout {
  claim result.pieces.is_empty() and result.joints.is_empty() and result.train is none

  Layout {}
}

pub fn Layout.add_piece(
  edit self,
  name: Str,
  kind: Kind,
  length: Length? = none,
) -> ignorable PieceId fails NameTaken | LengthError {
  spec needs_length = (old @train) is not none and kind != :buffer and length is none

  claim fails == (needs_length or any piece in old @pieces { piece.name == name })
  claim if fails {
    identical(self, old self)
  } else {
    result == old @pieces.size and @pieces == old @pieces + [Piece { name, kind, length }]
  }

  claim @joints == old @joints and @train == old @train

  added = Piece { name, kind, length }
  if @piece_by_name.has(name) { fail NameTaken {} }
  if @train is not none and added.lacks_length() { fail LengthError.no_length(name) }
  if @pieces.size == max_pieces { panic("a layout has room for 2^31 pieces") }

  piece = @pieces.size
  @pieces.push(added)
  @piece_by_name[name] = piece
  piece
}

pub fn Layout.set_length(edit self, piece: PieceId, length: Length) fails LengthError {
  claim succeeds == (piece < old @pieces.size and (old @pieces)[piece].length is none)
  claim if fails { identical(self, old self) }
  claim @pieces.size == old @pieces.size and every id, before in old @pieces {
    @pieces[id] == if succeeds and id == piece { Piece { ..before, length } } else { before }
  }

  claim @joints == old @joints and @train == old @train

  if piece >= @pieces.size { fail LengthError.no_such_piece(piece) }
  if @pieces[piece].length is not none { fail LengthError.second_length(piece) }
  @pieces[piece].length = length
}

// Gives the length of the longest train. The pieces need their lengths first.
pub fn Layout.set_train(edit self, length: Length) fails LengthError {
  claim succeeds == (old @train is none and is_measured(@pieces))
  claim if fails { identical(self, old self) } else { @train == length }
  claim @pieces == old @pieces and @joints == old @joints

  if @train is not none { fail LengthError.second_train }
  if @pieces.first_where(piece => piece.lacks_length()) is some(piece) {
    fail LengthError.no_length(piece.name)
  }

  @train = length
}

// Joins two free ends, so that `first_rail` meets `second_rail`, and the other two rails meet too.
pub fn Layout.join(
  edit self,
  first: End,
  first_rail: Rail,
  second: End,
  second_rail: Rail,
) -> ignorable JointId fails JoinError {
  claim succeeds == (is_open(old self, first) and is_open(old self, second) and first != second)
  claim if fails { identical(self, old self) }

  // It adds one joint, at which just those rails meet, and changes nothing else.
  claim if succeeds {
    added = @joints[result]
    result == old @joints.size
      and @joints == old @joints + [added]
      and added.first == first
      and added.second == second
      and every rail: Rail {
        (added.rail_across(rail) == second_rail) == (rail == first_rail)
      }
  }

  claim @pieces == old @pieces and @train == old @train

  @check_free(first)
  @check_free(second)
  if first == second { fail JoinError.end_taken(second) }

  joint = @joints.size
  @joints.push(Joint { first, second, is_crossed: first_rail != second_rail })
  @joint_by_end[first] = joint
  @joint_by_end[second] = joint
  joint
}

fn Layout.check_free(self, end: End) {
  if not @has_end(end) { fail JoinError.no_such_end(end) }
  if @joint_by_end.has(end) { fail JoinError.end_taken(end) }
}

pub fn Layout.joint_ids(self) -> List<JointId> { List.filled_by(@joints.size, id => id) }

pub fn Layout.has_end(self, end: End) -> Bool {
  end.piece < @pieces.size and 1 <= end.number <= @pieces[end.piece].kind.end_count
}

pub fn Layout.find_piece(self, name: Str) -> PieceId? {
  claim every id, piece in @pieces { (result == id) == (piece.name == name) }
  claim if result is some(id) { id < @pieces.size }

  @piece_by_name.get(name)
}

pub fn Layout.joint_at(self, end: End) -> JointId? {
  claim every id, joint in @joints { (result == id) == is_joined_by(joint, end) }
  claim if result is some(id) { id < @joints.size }

  @joint_by_end.get(end)
}

pub fn Layout.end_name(self, end: End) -> Text { "{@pieces[end.piece].name}.{end.number}" }

pub fn Layout.ends_of(self, piece: PieceId) -> List<End> {
  claim every end in result { end.piece == piece and is_end_of(@pieces, end) }
  claim every end: End {
    if end.piece == piece and is_end_of(@pieces, end) { result.has(end) }
  }

  List.filled_by(@pieces[piece].kind.end_count, index => End { piece, number: index + 1 })
}

// The ends that nothing is joined to. One that's open by mistake can hide a conflict.
pub fn Layout.open_ends(self) -> List<End> {
  claim every end: End { result.has(end) == is_open(self, end) }

  var ends = List<End>()
  for piece in 0..@pieces.size {
    invariant every end: End { ends.has(end) == (end.piece < piece and is_open(self, end)) }

    ends += @ends_of(piece).filter(end => @joint_at(end) is none)
  }

  ends
}
