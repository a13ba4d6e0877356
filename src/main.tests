// These tests run the real main on a simulated machine. This file has what the commands have in
// common, and each one's own tests are in commands/.
import server/scenarios { CommandResult, run_command, start_command, write_file }
import ./generators { random_gaps, random_layout, with_lengths }
import ./helpers { no_train }
import ./samples { balloon_text, oval_text, twins_text, wye_text }

pub fn with_tool(scene: fn()) {
  files = [("oval", oval_text), ("balloon", balloon_text), ("wye", wye_text), ("twins", twins_text)]
  scenarios.run(main, autostart: false, files: files.map(x => (x.0, x.1.bytes)), scene)
}

// An answer that shows a conflict, an unsafe plan or a section that's too short.
pub fn problem_found(stdout: Str) -> CommandResult { CommandResult { exit_code: 1, stdout } }

pub fn refused(message: Str) -> CommandResult {
  CommandResult { exit_code: 2, stderr: "polarity: {message}\n" }
}

// What each command answers, with and without --share, and for plans that pass and that don't.
fn all_answers(layout: Layout, seed: Int) -> List<Answer> {
  var answers: List<Answer> = [
    list_conflicts(layout),
    check_plan(layout, Plan { gaps: random_gaps(layout, seed) }),
  ]
  for is_shared in [false, true] {
    proposal = propose_plan(layout, is_shared) catch _incurable { continue }
    answers += [proposal, check_plan(layout, reading.read_plan(layout, proposal.text))]
  }

  answers
}

// The remarks that an answer has to end with, going only by the sections that it shows.
fn remarks_by_model(layout: Layout, answer: Answer) -> List<Text> {
  var passed = Set<Text>(), remarks = List<Text>()
  for line in answer.text.lines() {
    names =
      line.strip_prefix("section ") else line.strip_prefix("Switch the polarity of: ") else continue
    if answer.exit_code != 0 { continue }
    for name in names.words() { passed.add(name) }
  }

  open = layout.open_ends().map(end => layout.end_name(end))
  risky = open.filter(end => passed.has(end.cut('.').0))
  if layout.train is none and not passed.is_empty() { remarks.push(no_train) }
  if layout.train is not none and not risky.is_empty() {
    remarks.push("A section may be too short once track is laid at {risky.join(", ")}.\n")
  }

  if not open.is_empty() { remarks.push("Nothing is joined to {open.join(", ")}.\n") }
  remarks
}

test "every answer ends by saying what wasn't measured, and says it nowhere else" {
  var no_train_count = 0, open_end_count = 0
  for seed in 0..1500 {
    bare = random_layout(seed, 12)
    var measured = copy bare
    for piece in 0..bare.pieces.size { measured.set_length(piece, 10) }
    for layout in [bare, measured, with_lengths(bare, seed)] {
      for answer in all_answers(layout, seed) {
        remarks = remarks_by_model(layout, answer)
        is_proposal = answer.text.contains("#")
        ending = if is_proposal and not remarks.is_empty() {
          "\n\n# {remarks.join("# ")}"
        } else {
          "\n{remarks.join("")}"
        }

        expect answer.text.strip_suffix(ending) is some(rest)
          and not (rest.ends_with("\n") or rest.contains("may be"))
        if ending.contains(no_train) { no_train_count += 1 }
        if ending.contains("once track is laid") { open_end_count += 1 }
      }
    }
  }

  expect no_train_count > 1000 and open_end_count > 100
}

test "with a train, a piece that has no length is refused" with scenarios {
  with_tool(() => {
    lengths = "length 30 north south\nlength 100 stem\nlength 20 fork\ntrain 50\n"
    write_file("partial", "{balloon_text}{lengths}")
    expect run_command(each("conflicts partial", "propose partial", "check partial -"))
      == refused("partial:15: bend has no length, and with a train it needs one")
  })
}

test "bad input is refused with its place" with scenarios {
  with_tool(() => {
    write_file("typo", "track a\njoin a.1 b.1 A-A\n")
    write_file("binary", [u8(0xff)])
    expect run_command("conflicts typo") == refused("typo:2: there's no piece named 'b'")
    expect run_command("conflicts binary") == refused("binary: this isn't UTF-8 text")
    expect run_command("conflicts x") == refused("x: no such file or folder")
    expect run_command("check oval typo") == refused("typo:1: a line here can't begin with 'track'")
    expect run_command("check - -")
      == refused("the layout and the plan can't both be standard input")
    expect not run_command("conflicts -", input: "\u{1b}[2J").stderr.contains("\u{1b}")
    expect run_command("conflicts").exit_code == 2
    expect run_command("--help").stdout.contains("usage")
  })
}

test "a reader that goes away ends the tool with 141" with scenarios {
  with_tool(() => {
    process = start_command("conflicts oval")
    process.close_output()
    expect process.wait_for_exit(1m) == 141
  })
}
