import ./generators { random_layout }
import ./layout { Joint, Piece }
import ./samples { wye }

fn layout_error(text: Str) -> Text {
  _ = read_layout(text) catch e { return "{e.line_number}: {e.problem.message()}" }
  "accepted"
}

test "reads pieces and joints in any order, among comments and blank lines" {
  layout = read_layout("\u{feff}join Süd.2 t-1.3 B-A # a joint\r\n\n  track\tSüd a\nturnout t-1")
  expect layout.pieces == [
    Piece { name: "Süd", kind: :track },
    Piece { name: "a", kind: :track },
    Piece { name: "t-1", kind: :turnout },
  ]

  (first, second) = (End { piece: 0, number: 2 }, End { piece: 2, number: 3 })
  expect layout.joints == [Joint { first, second, is_crossed: true }]
}

test "a comment stops at the end of its line, however lines end" {
  newline = each("\n", "\r\n", "\r", "\u{2028}")
  text = ["# A balloon.", "turnout t", "join t.2 t.3 A-B", ""].join(newline)
  expect read_layout(text).joints.size == 1
  expect layout_error("{text}bridge a") == "4: a line here can't begin with 'bridge'"
}

// This has all of Unicode's white space, and nearly all of the scripts that are in use.
fn first_plane() -> List<Char> {
  List.filled_by(0x10000, code => code).filter_map(code => Char.of(u32(code)))
}

// White space that doesn't just move along the line may be shown as a new line.
fn may_begin_a_line(c: Char) -> Bool {
  c.is_space() and c != '\t' and unicode.category(c) != :space_separator
}

test "a comment hides all that looks like the rest of its line, and nothing else" {
  chars = first_plane()
  end_a_comment = chars.filter(c => read_layout("# note{c}track a").pieces.size == 1)
  expect end_a_comment == chars.filter(may_begin_a_line)
}

test "a joint is crossed if its two rails have different letters" {
  (rails, is_crossed) = each(("A-A", false), ("B-B", false), ("A-B", true), ("B-A", true))
  expect read_layout("track a b\njoin a.1 b.1 {rails}").joints[0].is_crossed == is_crossed
}

test "each kind of piece has the ends that README.md gives it, and no others" {
  (kind, count) = each(("buffer", 1), ("track", 2), ("turnout", 3), ("three_way", 4), ("slip", 4))
  expect read_layout("{kind} p").open_ends().size == count

  number = each(0..=5)
  expect layout_error("{kind} p\nbuffer b\njoin b.1 p.{number} A-A")
    == if 1 <= number <= count { "accepted" } else { "3: there's no end p.{number}" }
}

test "a layout that's written out reads back the same" {
  for seed in 0..300 {
    layout = random_layout(seed, 16)
    var lines = layout.joints.map(joint => {
      ends = [joint.first, joint.second].map(end => "p{end.piece}.{end.number}")
      "join {ends.join(" ")} {if joint.is_crossed { "B-A" } else { "B-B" }}"
    })

    lines += layout.pieces.map(piece => "{piece.kind.name} {piece.name}")
    expect read_layout(lines.join("\n")) == layout
  }
}

test "a mistake in a layout is reported with its line" {
  expect layout_error("") == "accepted"
  expect layout_error("\nbridge a") == "2: a line here can't begin with 'bridge'"
  expect layout_error("track") == "1: expected track NAME..."
  expect layout_error("track a.b") == "1: 'a.b' can't be a name: use letters, digits, _ and -"
  expect layout_error("track a\nslip a") == "2: there's already a piece named a"
  expect layout_error("track a\njoin a.1 a.2") == "2: expected join END END RAIL-RAIL"
  expect layout_error("track a\njoin a.1 a.2 A-C") == "2: expected A-A, A-B, B-A or B-B"
  expect layout_error("track a\njoin a a.2 A-A") == "2: expected PIECE.NUMBER, not 'a'"
  expect layout_error("track a\njoin a.1 b.2 A-A") == "2: there's no piece named 'b'"
  expect layout_error("track a\njoin a.1 a.3 A-A") == "2: there's no end a.3"
  expect layout_error("track a\njoin a.1 a.1 A-A") == "2: a.1 is joined twice"
  expect layout_error("track a b\njoin a.1 b.1 A-A\njoin a.2 b.1 A-A") == "3: b.1 is joined twice"
  expect layout_error("track a\njoin a.1 a.99999999999999999999 A-A")
    == "2: expected PIECE.NUMBER, not 'a.99999999999999999999'"
}

test "lengths and the train may come before the pieces, and a buffer needs no length" {
  layout = read_layout("train 1000000\nlength 1 a train\nlength 030 c\ntrack a train\nbuffer b c")
  expect layout.pieces.map(piece => piece.length) == [1, 1, none, 30] and layout.train == 1_000_000
  expect read_layout("track a b\nlength 5 a").train is none
}

test "a length is a whole number from 1 to 1000000" {
  word = each("0", "1000001", "-5", "+5", "2.5", "1e3", "1_000", "５", "a", "99999999999999999999")
  line = each("length {word} a", "train {word}")
  expect layout_error("buffer a\n{line}")
    == "2: '{word}' can't be a length: use a whole number from 1 to 1000000"
}

test "a mistake in the lengths or the train is reported with its line" {
  expect layout_error(each("length", "length 5")) == "1: expected length NUMBER NAME..."
  expect layout_error(each("train", "train 5 6")) == "1: expected train NUMBER"
  expect layout_error("track a\nlength 5 a b") == "2: there's no piece named 'b'"
  expect layout_error("track a\nlength 5 a a") == "2: a already has a length"
  expect layout_error("track a\nlength 5 a\nlength 6 a") == "3: a already has a length"
  expect layout_error("train 5\ntrain 5") == "2: there's already a train"
  expect layout_error("buffer s\ntrain 5\ntrack a z\nslip b\nlength 5 a")
    == "2: z has no length, and with a train it needs one"
}

test "a damaged layout is read or refused, with no panic" (position: u8, new_byte: u8?) {
  var bytes = copy "track a b\nturnout t # c\njoin a.1 t.3 A-B\njoin b.2 a.2 B-B\n".bytes
  index = Int(position) % bytes.size
  if new_byte is some(byte) { bytes[index] = byte } else { bytes.truncate(index) }
  _ = layout_error(bytes.utf8_lossy())
}

fn plan_error(text: Str) -> Text {
  _ = read_plan(wye(), text) catch e { return "{e.line_number}: {e.problem.message()}" }
  "accepted"
}

test "a gap is named by either end of its joint, and each section by its pieces" {
  expect read_plan(wye(), "gap west.2 main.1 main.2 # twice\nsection main\nsection apex tail apex")
    == Plan { gaps: Set.of([0, 1]), section_of: Map.of_pairs([(3, 1), (2, 2), (7, 2)]) }
}

test "a line can list any number of gaps" {
  plan = read_plan(wye(), "gap main.1 main.2 west.3 apex.2 east.3 east-leg1.2 apex.3 apex.1 stop.1")
  expect plan.gaps == Set.of(wye().joint_ids())
}

test "a name can have an underscore, and its case matters" {
  expect read_layout("track up_1 Up_1\njoin Up_1.1 up_1.1 A-A").joints[0].first.piece == 1
  expect plan_error("section Main") == "1: there's no piece named 'Main'"
}

test "a name can be written with accents, vowel signs and digits, in any script" {
  name = each("Su\u{308}d", "स्टेशन", "ที่จอด", "線路１")
  expect layout_error("track {name}\njoin {name}.1 {name}.2 A-A") == "accepted"
}

test "a name can't begin with an accent" { expect not is_name("\u{308}u") }

test "any letter or digit makes a name, however its accents are stored" {
  refused = first_plane().filter(c => {
    (unicode.is_letter(c) or unicode.digit_value(c) is not none)
      and [unicode.nfc("{c}"), unicode.nfd("{c}")].any(name => not is_name(name))
  })

  expect refused.size == 0
}

test "a name has no spaces, control characters or symbols, and no punctuation but _ and -" {
  odd = first_plane().filter(c => {
    c.is_space() or not unicode.is_printable(c) or unicode.is_punctuation_or_symbol(c)
  })

  expect odd.filter(c => is_name("a{c}")) == ['-', '_']
}

test "a mistake in a plan is reported with its line" {
  expect plan_error("") == "accepted"
  expect plan_error("track a") == "1: a line here can't begin with 'track'"
  expect plan_error("gap") == "1: expected gap END..."
  expect plan_error("section") == "1: expected section NAME..."
  expect plan_error("gap main.3") == "1: there's no end main.3"
  expect plan_error("gap west.1") == "1: nothing is joined to west.1, so it can't have a gap"
  expect plan_error("section yard") == "1: there's no piece named 'yard'"
  expect plan_error("section main\nsection tail main") == "2: main is in two sections"
}
