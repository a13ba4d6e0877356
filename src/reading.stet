// Reads the text forms of a layout and of a plan, which README.md describes.
import unicode
import ./layout { End, Kind, Layout, Length, PieceId, Rail }
import ./plan { Plan, SectionId }

pub data BadLine { line_number: Int, problem: Problem }

pub type Problem =
  | unknown_word(Text)
  | expected(form: Text)
  | bad_name(Text)
  | name_taken(Text)
  | unknown_piece(Text)
  | no_such_end(Text)
  | end_taken(Text)
  | not_joined(Text)
  | in_two_sections(Text)
  | bad_length(Text)
  | second_length(Text)
  | second_train
  | no_length(Text)

pub fn Problem.message(self) -> Text {
  match self {
    :unknown_word(word) => "a line here can't begin with '{word}'"
    :expected(form) => "expected {form}"
    :bad_name(name) => "'{name}' can't be a name: use letters, digits, _ and -"
    :name_taken(name) => "there's already a piece named {name}"
    :unknown_piece(name) => "there's no piece named '{name}'"
    :no_such_end(end) => "there's no end {end}"
    :end_taken(end) => "{end} is joined twice"
    :not_joined(end) => "nothing is joined to {end}, so it can't have a gap"
    :in_two_sections(name) => "{name} is in two sections"
    :bad_length(word) => "'{word}' can't be a length: use a whole number from 1 to 1000000"
    :second_length(name) => "{name} already has a length"
    :second_train => "there's already a train"
    :no_length(name) => "{name} has no length, and with a train it needs one"
  }
}

// Pieces are read first, so that a line can name one that comes after it. The train is read last,
// since it needs all of their lengths.
pub fn read_layout(text: Str) -> Layout {
  var layout = Layout.new()
  for_each_statement(text, (keyword, words) => {
    if keyword is not "join" | "length" | "train" { read_pieces(edit layout, keyword, words) }
  })

  for_each_statement(text, (keyword, words) => {
    if keyword == "join" { read_joint(edit layout, words) }
    if keyword == "length" { read_lengths(edit layout, words) }
  })

  for_each_statement(text, (keyword, words) => {
    if keyword == "train" { read_train(edit layout, words) }
  })

  layout
}

pub fn read_plan(layout: Layout, text: Str) -> Plan {
  var plan = Plan {}, section_count = 0
  for_each_statement(text, (keyword, words) => match keyword {
    "gap" => read_gaps(layout, edit plan, words)
    "section" => {
      section_count += 1
      read_section(layout, edit plan, section_count, words)
    }
    else => fail Problem.unknown_word(keyword)
  })

  plan
}

// All that an editor may show as a new line, besides LF. If one were missing, a comment would hide
// the track that follows it. CR LF comes first, so that it counts as one.
const line_breaks: List<Text> = ["\r\n", "\r", "\u{b}", "\u{c}", "\u{85}", "\u{2028}", "\u{2029}"]

// Passes on each line's first word and its other words, and adds the line's number to a Problem.
fn for_each_statement(text: Str, handle: fn(Str, [Str]) fails Problem) {
  var plain = copy text.trim_prefix("\u{feff}")
  for line_break in line_breaks { plain = plain.replace(line_break, "\n") }

  for index, line in plain.lines() {
    (statement, _comment) = line.cut('#')
    words = statement.words().list()
    if words.is_empty() { continue }

    handle(words[0], words[1..]) catch problem { fail BadLine { line_number: index + 1, problem } }
  }
}

fn read_pieces(edit layout: Layout, keyword: Str, names: [Str]) {
  kind = Kind.from_name(keyword) else fail Problem.unknown_word(keyword)
  if names.is_empty() { fail Problem.expected("{keyword} NAME...") }

  for name in names {
    if not is_name(name) { fail Problem.bad_name(name) }
    layout.add_piece(name, kind) catch _ { fail Problem.name_taken(name) }
  }
}

fn is_name(word: Str) -> Bool {
  chars = word.char_list()
  chars.all(c => unicode.is_letter(c) or unicode.is_digit(c) or is_mark(c) or c is '_' | '-')
    and not (chars.first() is some(first) and is_mark(first))
}

// An accent or a vowel sign, which is part of the letter before it.
fn is_mark(c: Char) -> Bool { unicode.category(c) is :nonspacing_mark | :spacing_mark }

fn read_joint(edit layout: Layout, words: [Str]) {
  [first_word, second_word, rails] = words else fail Problem.expected("join END END RAIL-RAIL")
  first = read_end(layout, first_word)
  second = read_end(layout, second_word)
  (first_rail, second_rail) = read_rails(rails) else fail Problem.expected("A-A, A-B, B-A or B-B")

  layout.join(first, first_rail, second, second_rail) catch e {
    fail match e {
      :no_such_end(end) => Problem.no_such_end(layout.end_name(end))
      :end_taken(end) => Problem.end_taken(layout.end_name(end))
    }
  }
}

table read_rails(word: Str) -> (Rail, Rail)? {
  "A-A" => (:a, :a)
  "A-B" => (:a, :b)
  "B-A" => (:b, :a)
  "B-B" => (:b, :b)
  else  => none
}

fn read_lengths(edit layout: Layout, words: [Str]) {
  if words.size < 2 { fail Problem.expected("length NUMBER NAME...") }

  length = read_length(words[0])
  for name in words[1..] {
    piece = read_piece(layout, name)
    layout.set_length(piece, length) catch _ { fail Problem.second_length(name) }
  }
}

fn read_train(edit layout: Layout, words: [Str]) {
  [word] = words else fail Problem.expected("train NUMBER")
  length = read_length(word)
  layout.set_train(length) catch e {
    fail if e is :no_length(name) { Problem.no_length(name) } else { Problem.second_train }
  }
}

fn read_length(word: Str) -> Length {
  number = word.parse_digits(10) else fail Problem.bad_length(word)
  Length.of(number) else fail Problem.bad_length(word)
}

fn read_gaps(layout: Layout, edit plan: Plan, words: [Str]) {
  if words.is_empty() { fail Problem.expected("gap END...") }

  for word in words {
    end = read_end(layout, word)
    if not layout.has_end(end) { fail Problem.no_such_end(word) }
    plan.gaps.add(layout.joint_at(end) else fail Problem.not_joined(word))
  }
}

fn read_section(layout: Layout, edit plan: Plan, section: SectionId, names: [Str]) {
  if names.is_empty() { fail Problem.expected("section NAME...") }

  for name in names {
    piece = read_piece(layout, name)
    if plan.section_of.get_or_insert(piece, section) != section {
      fail Problem.in_two_sections(name)
    }
  }
}

fn read_end(layout: Layout, word: Str) -> End {
  (name, digits) = word.cut('.')
  number = digits?.parse_digits(10) else fail Problem.expected("PIECE.NUMBER, not '{word}'")
  End { piece: read_piece(layout, name), number }
}

fn read_piece(layout: Layout, name: Str) -> PieceId {
  layout.find_piece(name) else fail Problem.unknown_piece(name)
}
