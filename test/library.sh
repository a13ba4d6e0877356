#!/bin/sh
# Uses the library as its users do, from a project of their own. It runs in an empty folder.
set -eu
. "$(dirname "$0")/helpers.sh"

library=$(dirname "$0")/..
stet new . tool empty
stet add "$library" rail/polarity

# Runs the program on standard input, and compares what it prints.
expect_output() {
  cat > src/main.stet
  output=$(stet run src/main.stet)
  [ "$output" = "$1" ] || fail "expected '$1', but got '$output'"
}

# The example in README.md, as it's written there.
sed -n '/^## The library/,/^|/s/^    //p' "$library/README.md" | expect_output 'Cut joints [0, 1]'

# Every call that README.md lists, and every type that a caller needs to read its answer or failure.
expect_output 'fork
2 meets 3
1: expected gap END...
unswitched
sections: 1, faults: 0
taken
no end 4' <<'END'
import rail/polarity {
  BadLine, Conflict, End, Fault, Incurable, JoinError, Joint, JointId, Kind, Layout, NameTaken,
  Piece, PieceId, Plan, Problem, Rail, SectionId, Step, choose_sections, find_conflicts,
  find_faults, propose, read_layout, read_plan,
}

fn main() {
  shorted: Layout = read_layout("turnout fork\njoin fork.2 fork.3 A-B")
  conflict: Conflict = find_conflicts(shorted)[0]
  step: Step = conflict.path[0]
  piece: Piece = shorted.pieces[step.from]
  Console.print(piece.name)

  _ = propose(shorted) catch Incurable(error) {
    joint: Joint = shorted.joints[error.joint]
    Console.print("{joint.first.number} meets {joint.second.number}")
  }

  _ = read_plan(shorted, "gap") catch BadLine(error) {
    problem: Problem = error.problem
    Console.print("{error.line_number}: {problem.message()}")
  }

  var ring = read_layout("track a b\njoin a.1 b.1 A-A\njoin a.2 b.2 A-B")
  gaps: Set<JointId> = read_plan(ring, "gap a.1 a.2").gaps
  fault: Fault = find_faults(ring, Plan { gaps, section_of: Map<PieceId, SectionId>() })[0]
  if fault is :unswitched(_) { Console.print("unswitched") }

  plan = choose_sections(ring, gaps)
  Console.print("sections: {plan.sections(ring).size}, faults: {find_faults(ring, plan).size}")

  _ = ring.add_piece("a", Kind.track) catch NameTaken(_) { Console.print("taken") }
  end = End { piece: 0, number: 4 }
  _ = ring.join(end, Rail.a, end, Rail.b) catch JoinError(error) {
    if error is :no_such_end(bad) { Console.print("no end {bad.number}") }
  }
}
END

# The same for lengths, in a balloon loop that's too short for the train.
expect_output 'loop needs a length
0 is no length
2 gaps, 90 apart
a train of 90 bridges loop.1 and loop.2' <<'END'
import rail/polarity {
  Bridge, End, Layout, Length, LengthError, TooShort, find_faults, propose,
}

fn main() {
  var layout = Layout.new()
  fork = layout.add_piece("fork", :turnout, length: 20)
  balloon = layout.add_piece("loop", :track)
  layout.join(End { piece: fork, number: 2 }, :a, End { piece: balloon, number: 1 }, :a)
  layout.join(End { piece: balloon, number: 2 }, :a, End { piece: fork, number: 3 }, :b)
  layout.set_train(90) catch LengthError(error) {
    if error is :no_length(name) { Console.print("{name} needs a length") }
  }

  if Length.of(0) is none { Console.print("0 is no length") }
  layout.set_length(balloon, 90)
  layout.set_train(90)
  _ = propose(layout) catch TooShort(error) {
    closest: Bridge = error.bridges[0]
    Console.print("{error.plan.gaps.size} gaps, {closest.distance} apart")
    if find_faults(layout, error.plan) is [:too_short(bridge)] {
      ends = "{layout.end_name(bridge.first)} and {layout.end_name(bridge.second)}"
      Console.print("a train of {bridge.train} bridges {ends}")
    }
  }
}
END

# Two balloon loops, back to back, on one switch.
expect_output 'sections: 2, shared: 1, faults: 0' <<'END'
import rail/polarity { find_faults, propose, propose_shared, read_layout }

fn main() {
  layout = read_layout("""
    turnout west east
    track w e
    join west.1 east.1 A-A
    join west.2 w.1 A-A
    join w.2 west.3 A-B
    join east.2 e.1 A-A
    join e.2 east.3 A-B
    """)
  plan = propose_shared(layout)
  counts = "sections: {propose(layout).sections(layout).size}, shared: {plan.sections(layout).size}"
  Console.print("{counts}, faults: {find_faults(layout, plan).size}")
}
END
