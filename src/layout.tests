test "a layout is built a piece and a joint at a time" {
  var layout = Layout.new()
  toe = End { piece: layout.add_piece("fork", :turnout), number: 1 }
  stop = End { piece: layout.add_piece("stop", :buffer), number: 1 }
  joint = layout.join(toe, :b, stop, :a)

  expect layout.joints == [Joint { first: toe, second: stop, is_crossed: true }]
  expect layout.joint_at(toe) == joint and layout.joint_at(stop) == joint
  expect layout.find_piece("stop") == stop.piece and layout.find_piece("Stop") is none
  expect layout.open_ends() == [End { ..toe, number: 2 }, End { ..toe, number: 3 }]
}

test "what's refused leaves the layout as it was" {
  var layout = Layout.new()
  piece = layout.add_piece("slip", :slip)
  _ = layout.join(End { piece, number: 1 }, :a, End { piece, number: 2 }, :a)
  before = layout
  free = End { piece, number: 3 }

  expect layout.add_piece("slip", :track) fails NameTaken {}
  expect layout.join(free, :a, End { piece, number: each(1, 2, 3) }, :a) fails :end_taken(_)
  expect layout.join(End { piece, number: each(0, 5) }, :a, free, :a) fails :no_such_end(_)
  expect layout.join(free, :a, End { piece: 1, number: 1 }, :a) fails :no_such_end(_)
  expect layout == before
}

test "a layout never has a train while a piece other than a buffer has no length" {
  var layout = Layout.new()
  layout.add_piece("stop", :buffer)
  fork = layout.add_piece("fork", :turnout)
  expect layout.set_train(90) fails :no_length("fork")

  layout.set_length(fork, 20)
  layout.set_train(90)
  before = layout
  expect layout.add_piece("spur", :track) fails LengthError.no_length("spur")
  expect layout.set_length(fork, 20) fails :second_length(1)
  expect layout.set_length(2, 20) fails :no_such_piece(2)
  expect layout.set_train(90) fails :second_train
  expect layout == before

  layout.add_piece("spur", :track, length: 30)
  layout.add_piece("end", :buffer)
  expect layout.pieces.map(piece => piece.length) == [none, 20, 30, none] and layout.train == 90
}
