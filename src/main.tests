// These tests run the real main on a simulated machine.
import server/scenarios { CommandResult, run_command, start_command, write_file }
import ./generators { random_gaps, random_layout, with_lengths }
import ./helpers { no_train }
import ./samples {
  balloon_text, balloon_with_train, dumbbell_text, dumbbell_track, dumbbell_with_train, oval_text,
  siding_text, wye_text,
}

// Two balloon loops, each with a fork whose first end is open.
const twins_text: Str = """
  turnout east west
  track sunrise sunset
  join east.2 sunrise.1 A-A
  join sunrise.2 east.3 A-B
  join west.2 sunset.1 A-A
  join sunset.2 west.3 A-B
  """
const twins_open_ends: Str = "Nothing is joined to east.1, west.1.\n"

const twins_plan: Str = """
  section sunrise
  gap sunrise.1  # where it meets east.2
  gap sunrise.2  # where it meets east.3

  section sunset
  gap sunset.1  # where it meets west.2
  gap sunset.2  # where it meets west.3

  """

const balloon_plan: Str = """
  section north bend south
  gap north.1  # where it meets fork.2
  gap south.2  # where it meets fork.3

  """

// Neither loop has room for the train.
fn tight_twins() -> Text {
  "{twins_text}\nlength 5 east west sunrise\nlength 7 sunset\ntrain 8"
}

fn with_tool(scene: fn()) {
  files = [("oval", oval_text), ("balloon", balloon_text), ("wye", wye_text), ("twins", twins_text)]
  scenarios.run(main, autostart: false, files: files.map(x => (x.0, x.1.bytes)), scene)
}

// An answer that shows a conflict, an unsafe plan or a section that's too short.
fn problem_found(stdout: Str) -> CommandResult { CommandResult { exit_code: 1, stdout } }

fn refused(message: Str) -> CommandResult {
  CommandResult { exit_code: 2, stderr: "polarity: {message}\n" }
}

test "conflicts lists each reversing path, and the ends that are open" with scenarios {
  with_tool(() => {
    expect run_command("conflicts oval") == CommandResult { stdout: "No conflicts.\n" }
    expect run_command("conflicts balloon")
      == problem_found("Conflict: fork > north > bend > south > fork\n")
    expect run_command("conflicts -", input: "track a")
      == CommandResult { stdout: "No conflicts.\nNothing is joined to a.1, a.2.\n" }
  })
}

test "propose prints a plan that check passes" with scenarios {
  with_tool(() => {
    expect run_command("propose oval") == CommandResult { stdout: "# No conflicts, so no gaps.\n" }
    expect run_command("propose balloon")
      == CommandResult { stdout: "{balloon_plan}\n# {no_train}" }

    for layout in ["oval", "balloon", "wye"] {
      plan = run_command("propose {layout}").stdout
      expect run_command("check {layout} -", input: plan).exit_code == 0
    }
  })
}

test "propose says what to do about a piece that shorts itself" with scenarios {
  with_tool(() => {
    result = run_command("propose -", input: "turnout fork\njoin fork.2 fork.3 A-B")
    expect result.exit_code == 1 and result.stdout == ""
    expect result.stderr
      == "polarity: no gaps can cure the short where fork.2 meets fork.3: "
        + "add a piece of track there\n"
  })
}

test "check passes a safe plan, and says what's wrong with any other" with scenarios {
  with_tool(() => {
    expect run_command("check balloon -", input: "gap fork.2 fork.3\nsection north bend south")
      == CommandResult {
        stdout: "The plan is safe.\nSwitch the polarity of: north bend south\n{no_train}",
      }

    expect run_command("check balloon -", input: "gap fork.2\nsection north bend south")
      == problem_found("Missing gap: a section ends where south.2 meets fork.3\n")
    expect run_command("check balloon -", input: "gap fork.2")
      == problem_found("Never enters and leaves a section: fork | north > bend > south > fork\n")
    expect run_command("check balloon -", input: "gap fork.1")
      == problem_found("Short, with no gap on it: fork > north > bend > south > fork\n")
  })
}

test "check chooses the sections if the plan names none" with scenarios {
  with_tool(() => {
    expect run_command("check oval -", input: "") == CommandResult { stdout: "The plan is safe.\n" }
    expect run_command("check balloon -", input: "gap bend.1 bend.2")
      == CommandResult { stdout: "The plan is safe.\nSwitch the polarity of: bend\n{no_train}" }
    expect run_command("check balloon -", input: "gap bend.1 bend.2 stem.1\nsection stop")
      == problem_found("Never enters and leaves a section: fork > north | bend | south > fork\n")
  })
}

test "every answer has all of its conflicts, sections or faults, and the open ends" with scenarios {
  with_tool(() => {
    expect run_command("conflicts twins") == problem_found(
      "Conflict: east > sunrise > east\nConflict: west > sunset > west\n{twins_open_ends}"
    )
    expect run_command("propose twins")
      == CommandResult { stdout: "{twins_plan}\n# {no_train}# {twins_open_ends}" }
    expect run_command("propose -", input: "buffer b")
      == CommandResult { stdout: "# No conflicts, so no gaps.\n\n# Nothing is joined to b.1.\n" }
    expect run_command("check twins -", input: "gap east.2 east.3 west.2 west.3") == CommandResult {
      stdout: """
        The plan is safe.
        Switch the polarity of: sunrise
        Switch the polarity of: sunset
        {no_train}{twins_open_ends}
        """,
    }

    expect run_command("check twins -", input: "section sunrise") == problem_found("""
      Missing gap: a section ends where east.2 meets sunrise.1
      Missing gap: a section ends where sunrise.2 meets east.3
      Short, with no gap on it: west > sunset > west
      {twins_open_ends}
      """)
  })
}

test "check doesn't blame a loop that's properly gapped for one that isn't" with scenarios {
  with_tool(() => {
    expect run_command("check twins -", input: "gap east.2 east.3")
      == problem_found("Short, with no gap on it: west > sunset > west\n{twins_open_ends}")
    expect run_command("check twins -", input: "gap east.2 west.2 west.3") == problem_found(
      "Never enters and leaves a section: east | sunrise > east\n{twins_open_ends}"
    )
  })
}

test "check names the closest two gaps of a section that's too short" with scenarios {
  with_tool(() => {
    write_file("long", balloon_with_train(90))
    write_file("short", balloon_with_train(89))
    write_file("siding", siding_text)
    plan = "section north bend south\ngap fork.2 fork.3\n"
    expect run_command("check long -", input: plan) == problem_found(
      "Too short: a train of 90 bridges north.1 and south.2, which are 90 apart.\n"
    )
    expect run_command("check short -", input: plan)
      == CommandResult { stdout: "The plan is safe.\nSwitch the polarity of: north bend south\n" }

    both_ends = "section lead1 in near far out lead2 east\ngap lead1.1 lead2.2 east.1 east.2\n"
    expect run_command("check siding -", input: both_ends) == problem_found(
      "Too short: a train of 150 bridges lead1.1 and east.2, which are 20 apart.\n"
    )
  })
}

test "check lists every section that's too short, but only if the plan is safe" with scenarios {
  with_tool(() => {
    write_file("tight", tight_twins())
    expect run_command("check tight -", input: "gap east.2 east.3 west.2 west.3")
      == problem_found("""
        Too short: a train of 8 bridges sunrise.1 and sunrise.2, which are 5 apart.
        Too short: a train of 8 bridges sunset.1 and sunset.2, which are 7 apart.
        {twins_open_ends}
        """)

    for plan in ["gap east.2 east.3", "section sunrise", "section sunrise\ngap east.2 east.3"] {
      expect run_command("check tight -", input: plan) == run_command("check twins -", input: plan)
    }
  })
}

test "check keeps a block that's too short on the main track, if another will do" with scenarios {
  with_tool(() => {
    write_file("short", balloon_with_train(59))
    write_file("medium", balloon_with_train(60))
    write_file("long", balloon_with_train(90))
    gaps = "gap north.1 bend.1 south.2\n"
    expect run_command("check short -", input: gaps)
      == CommandResult { stdout: "The plan is safe.\nSwitch the polarity of: bend south\n" }
    expect run_command("check medium -", input: gaps)
      == CommandResult { stdout: "The plan is safe.\nSwitch the polarity of: stop stem fork\n" }
    expect run_command("check long -", input: gaps) == problem_found(
      "Too short: a train of 90 bridges north.1 and north.2, which are 30 apart.\n"
    )
  })
}

test "with gaps alone, check blames only the loop that lacks room" with scenarios {
  with_tool(() => {
    layout = """
      turnout west east
      track main tight a b c
      join west.1  main.1  A-A
      join main.2  east.1  A-A
      join west.2  tight.1 A-A
      join tight.2 west.3  A-B
      join east.2  a.1     A-A
      join a.2     b.1     A-A
      join b.2     c.1     A-A
      join c.2     east.3  A-B
      length 20 west east
      length 400 main
      length 200 a b
      length 30 c
      train 100
      """
    write_file("gaps", "gap tight.1 tight.2 a.1 c.1 c.2")
    expect run_command("check - gaps", input: "{layout}\nlength 80 tight") == problem_found(
      "Too short: a train of 100 bridges tight.1 and tight.2, which are 80 apart.\n"
    )
    expect run_command("check - gaps", input: "{layout}\nlength 180 tight") == CommandResult {
      stdout: "The plan is safe.\nSwitch the polarity of: tight\nSwitch the polarity of: a b\n",
    }
  })
}

test "propose keeps a plan that fits, and warns of one that's too short" with scenarios {
  with_tool(() => {
    expect run_command("propose -", input: balloon_with_train(89))
      == CommandResult { stdout: balloon_plan }
    expect run_command("propose -", input: balloon_with_train(100)) == problem_found("""
      # Too short: a train of 100 bridges north.1 and south.2, which are 90 apart.

      {balloon_plan}
      """)
    expect run_command("propose -", input: tight_twins()) == problem_found("""
      # Too short: a train of 8 bridges sunrise.1 and sunrise.2, which are 5 apart.
      # Too short: a train of 8 bridges sunset.1 and sunset.2, which are 7 apart.

      {twins_plan}
      # {twins_open_ends}
      """)
  })
}

test "propose takes in a turnout and its spur, if the plain track is too short" with scenarios {
  with_tool(() => {
    layout = """
      turnout west east points
      track left right cut1 cut2 spur
      buffer stop
      join west.1   left.1   A-A
      join left.2   east.2   A-A
      join east.1   right.1  A-A
      join right.2  west.2   A-A
      join west.3   cut1.1   A-A
      join cut1.2   points.1 A-A
      join points.2 cut2.1   A-A
      join cut2.2   east.3   A-B
      join points.3 spur.1   A-A
      join spur.2   stop.1   A-A
      length 200 left right
      length 20 west east points
      length 40 cut1
      length 50 cut2 spur
      train 100
      """
    expect run_command("propose -", input: layout) == CommandResult {
      stdout: "section points cut1 cut2 spur stop\ngap cut1.1  # where it meets west.3\n"
        + "gap cut2.2  # where it meets east.3\n",
    }
  })
}

test "propose takes in the tail of a wye of turnouts alone" with scenarios {
  with_tool(() => {
    layout = """
      turnout west east apex
      track oval tail
      buffer stop
      join west.1 oval.1 A-A
      join oval.2 east.1 A-B
      join west.2 east.2 A-B
      join west.3 apex.2 A-B
      join east.3 apex.3 A-B
      join apex.1 tail.1 A-A
      join tail.2 stop.1 A-A
      length 20 west east apex
      length 400 oval
      length 150 tail
      train 120
      """
    expect run_command("propose -", input: layout) == CommandResult {
      stdout: "section apex tail stop\ngap apex.2  # where it meets west.3\n"
        + "gap apex.3  # where it meets east.3\n",
    }
  })
}

test "propose takes in a siding, and finds several sections if one won't do" with scenarios {
  with_tool(() => {
    write_file("siding", siding_text)
    result = run_command("propose siding")
    expect result == CommandResult {
      stdout: """
        section in out lead1 near far lead2
        gap lead1.1  # where it meets upper.1
        gap lead2.2  # where it meets lower.2

        section east
        gap east.1  # where it meets lower.1
        gap east.2  # where it meets upper.2

        """,
    }

    expect run_command("check siding -", input: result.stdout).exit_code == 0
  })
}

// A balloon loop that only fits the train if its section takes in the spur.
const spur_loop_text: Str = """
  turnout east spur
  track e1 e2 stub
  buffer stop
  join east.2 e1.1   A-A
  join e1.2   spur.1 A-A
  join spur.2 e2.1   A-A
  join e2.2   east.3 A-B
  join spur.3 stub.1 A-A
  join stub.2 stop.1 A-A
  length 20 east spur
  length 80 e1 e2 stub
  train 100
  """

test "a loop without room doesn't stop propose from lengthening another's section" with scenarios {
  with_tool(() => {
    layout = """
      {spur_loop_text}
      turnout west
      track main tight
      join west.1  main.1  A-A
      join main.2  east.1  A-A
      join west.2  tight.1 A-A
      join tight.2 west.3  A-B
      length 20 west
      length 400 main
      length 80 tight
      """
    expect run_command(each("propose -", "propose --share -"), input: layout) == problem_found("""
      # Too short: a train of 100 bridges tight.1 and tight.2, which are 80 apart.

      section spur e1 e2 stub stop
      gap e1.1  # where it meets east.2
      gap e2.2  # where it meets east.3

      section tight
      gap tight.1  # where it meets west.2
      gap tight.2  # where it meets west.3

      """)
  })
}

test "propose keeps a section with three gaps that fits, and swaps one that doesn't"
    with scenarios {
  with_tool(() => {
    layout = """
      three_way fan
      turnout merge
      track back
      join fan.2  merge.3 A-A
      join fan.4  merge.2 A-B
      join fan.3  back.2  A-B
      join back.1 merge.1 A-B
      length 20 fan merge
      length 150 back
      {spur_loop_text}
      """
    expect run_command("propose -", input: layout) == CommandResult {
      stdout: """
        section fan
        gap fan.2  # where it meets merge.3
        gap fan.3  # where it meets back.2
        gap fan.4  # where it meets merge.2

        section spur e1 e2 stub stop
        gap e1.1  # where it meets east.2
        gap e2.2  # where it meets east.3

        # A section may be too short once track is laid at fan.1.
        # Nothing is joined to fan.1, east.1.

        """,
    }
  })
}

const dumbbell_plan: Str = """
  section w1 w2
  gap w1.1  # where it meets west.2
  gap w2.2  # where it meets west.3

  section e1 e2
  gap e1.1  # where it meets east.2
  gap e2.2  # where it meets east.3

  """

test "with --share, the sections are printed as one, which check passes" with scenarios {
  with_tool(() => {
    write_file("dumbbell", dumbbell_track())
    expect run_command("propose dumbbell")
      == CommandResult { stdout: "{dumbbell_plan}\n# {no_train}" }

    result = run_command("propose --share dumbbell")
    expect result == CommandResult {
      stdout: """
        section w1 w2 e1 e2
        gap w1.1  # where it meets west.2
        gap w2.2  # where it meets west.3
        gap e1.1  # where it meets east.2
        gap e2.2  # where it meets east.3

        # {no_train}
        """,
    }

    expect run_command("check dumbbell -", input: result.stdout) == CommandResult {
      stdout: "The plan is safe.\nSwitch the polarity of: w1 w2 e1 e2\n{no_train}",
    }
  })
}

const readme_text: Str = embed "../README.md"

test "README.md's example of --share has a train, and prints what's shown there" {
  layout = reading.read_layout(dumbbell_text)
  shown = propose_plan(layout, true).text.lines().map(line => "    {line}\n").join("")
  expect layout.train is not none
  expect readme_text.contains("propose --share layouts/dumbbell.txt\n{shown}\n")
}

test "a shared section's pieces and gaps go by the layout's order" with scenarios {
  with_tool(() => {
    // The two loops' pieces are listed in among each other.
    layout = dumbbell_text.replace("track main w1 w2 e1 e2", "track e2 w1 main e1 w2")
    expect run_command("propose --share -", input: layout) == CommandResult {
      stdout: """
        section e2 w1 e1 w2
        gap e2.2  # where it meets east.3
        gap w1.1  # where it meets west.2
        gap e1.1  # where it meets east.2
        gap w2.2  # where it meets west.3

        """,
    }
  })
}

test "the sections from the search share too, and the open ends come last" with scenarios {
  with_tool(() => {
    layout = """
      turnout west east branch fork spur yard
      track main1 main2 line w e1 e2 loop stub
      buffer stop
      join west.1   main1.1  A-A
      join main1.2  branch.1 A-A
      join branch.2 main2.1  A-A
      join main2.2  east.1   A-A
      join branch.3 yard.1   A-A
      join yard.2   line.1   A-A
      join line.2   fork.1   A-A
      join west.2   w.1      A-A
      join w.2      west.3   A-B
      join east.2   e1.1     A-A
      join e1.2     spur.1   A-A
      join spur.2   e2.1     A-A
      join e2.2     east.3   A-B
      join spur.3   stub.1   A-A
      join stub.2   stop.1   A-A
      join fork.2   loop.1   A-A
      join loop.2   fork.3   A-B
      length 25 west east branch fork spur yard
      length 300 main1 main2 line
      length 200 w loop
      length 80 e1 e2 stub
      train 150
      """
    expect run_command("propose --share -", input: layout) == CommandResult {
      stdout: """
        section spur w e1 e2 loop stub stop
        gap w.1  # where it meets west.2
        gap w.2  # where it meets west.3
        gap e1.1  # where it meets east.2
        gap e2.2  # where it meets east.3
        gap loop.1  # where it meets fork.2
        gap loop.2  # where it meets fork.3

        # Nothing is joined to yard.3.

        """,
    }
  })
}

test "sections that touch keep the gap between them when they share" with scenarios {
  with_tool(() => {
    write_file(
      "wyes",
      """
        turnout a b c d e f
        join a.2 b.3 A-B
        join b.2 c.3 A-B
        join c.2 a.3 A-B
        join d.2 e.3 A-B
        join e.2 f.3 A-B
        join f.2 d.3 A-B
        join c.1 f.1 A-A
        """,
    )
    result = run_command("propose --share wyes")
    expect result == CommandResult {
      stdout: """
        section c f
        gap c.1  # where it meets f.1
        gap c.2  # where it meets a.3
        gap c.3  # where it meets b.2
        gap f.1  # where it meets c.1
        gap f.2  # where it meets d.3
        gap f.3  # where it meets e.2

        # {no_train}# Nothing is joined to a.1, b.1, d.1, e.1.

        """,
    }

    expect run_command("check wyes -", input: result.stdout).exit_code == 0
  })
}

test "sections whose gaps the train would bridge keep their own switches" with scenarios {
  with_tool(() => {
    expect run_command("propose --share -", input: dumbbell_with_train(100, 150))
      == CommandResult { stdout: dumbbell_plan }
  })
}

test "--share changes nothing with one section or none, or if propose fails" with scenarios {
  with_tool(() => {
    write_file("loop", "turnout fork\ntrack loop\njoin fork.2 loop.1 A-A\njoin loop.2 fork.3 A-B")
    write_file("incurable", "turnout t\njoin t.2 t.3 A-B")
    write_file("typo", "track a\njoin a.1 b.1 A-A")

    // The train fits in the west loop, which is 180 long, and not in the east one, which is 120.
    lengths = "length 25 west east\nlength 400 main\nlength 90 w1 w2\nlength 60 e1 e2\ntrain 150"
    write_file("tight", "{dumbbell_track()}{lengths}")

    cases = [("oval", 0), ("loop", 0), ("tight", 1), ("incurable", 1), ("typo", 2), ("missing", 2)]
    for (file, exit_code) in cases {
      result = run_command("propose --share {file}")
      expect result == run_command("propose {file}") and result.exit_code == exit_code
    }

    expect run_command("propose --share loop").stdout == """
      section loop
      gap loop.1  # where it meets fork.2
      gap loop.2  # where it meets fork.3

      # {no_train}# Nothing is joined to fork.1.

      """

    warning = "# Too short: a train of 150 bridges e1.1 and e2.2, which are 120 apart.\n"
    expect run_command("propose --share tight") == problem_found("{warning}\n{dumbbell_plan}")
  })
}

test "--share is bad input for conflicts and check" with scenarios {
  with_tool(() => {
    result = run_command(each("conflicts --share oval", "check --share oval -"), input: "")
    expect result.exit_code == 2 and result.stdout == "" and result.stderr.contains("--share")
  })
}

test "without a train, --share says that the gaps may be too close" with scenarios {
  with_tool(() => {
    layout = """
      turnout west east
      track w e
      join west.1 east.1 A-A
      join west.2 w.1    A-A
      join w.2    west.3 A-B
      join east.2 e.1    A-A
      join e.2    east.3 A-B
      """
    expect run_command("propose --share -", input: layout) == CommandResult {
      stdout: """
        section w e
        gap w.1  # where it meets west.2
        gap w.2  # where it meets west.3
        gap e.1  # where it meets east.2
        gap e.2  # where it meets east.3

        # {no_train}
        """,
    }
  })
}

test "with lengths but no train, check says so, unless there's no section" with scenarios {
  with_tool(() => {
    lengths =
      "length 5 east-leg1 east-leg2\nlength 300 main west-leg tail\nlength 20 west east apex"
    write_file("measured", "{wye_text}{lengths}")
    expect run_command("check measured -", input: "gap east-leg1.1 east-leg2.2") == CommandResult {
      stdout: "The plan is safe.\nSwitch the polarity of: east-leg1 east-leg2\n"
        + "{no_train}Nothing is joined to west.1, east.1.\n",
    }

    write_file("ring", "track a b\njoin a.2 b.1 A-A\njoin b.2 a.1 A-A\nlength 90 a b")
    expect run_command("check ring -", input: "gap a.1 a.2")
      == CommandResult { stdout: "The plan is safe.\n" }
  })
}

test "with a train, propose says that a section with an open end may get too short" with scenarios {
  with_tool(() => {
    layout = """
      turnout f s g
      track a b line loop
      join f.2    a.1    A-A
      join a.2    s.1    A-A
      join s.2    b.1    A-A
      join b.2    f.3    A-B
      join s.3    line.1 A-A
      join line.2 g.1    A-A
      join g.2    loop.1 A-A
      join loop.2 g.3    A-B
      length 20 f s g
      length 60 a b
      length 200 line loop
      train 100
      """
    expect run_command("propose -", input: layout) == CommandResult {
      stdout: """
        section f
        gap f.2  # where it meets a.1
        gap f.3  # where it meets b.2

        section loop
        gap loop.1  # where it meets g.2
        gap loop.2  # where it meets g.3

        # A section may be too short once track is laid at f.1.
        # Nothing is joined to f.1.

        """,
    }
  })
}

test "with a train, check names just the open ends that are in a section" with scenarios {
  with_tool(() => {
    layout = """
      turnout fork
      three_way yard
      track north south
      join fork.2  north.1 A-A
      join north.2 yard.1  A-A
      join yard.3  south.1 A-A
      join south.2 fork.3  A-B
      length 20 fork yard
      length 80 north south
      train 100
      """
    write_file("yard", layout)
    expect run_command("check yard -", input: "section north yard south\ngap fork.2 fork.3")
      == CommandResult {
        stdout: """
          The plan is safe.
          Switch the polarity of: yard north south
          A section may be too short once track is laid at yard.2, yard.4.
          Nothing is joined to fork.1, yard.2, yard.4.

          """,
      }
  })
}

// What each command answers, with and without --share, and for plans that pass and that don't.
fn all_answers(layout: Layout, seed: Int) -> List<Answer> {
  var answers: List<Answer> = [
    list_conflicts(layout),
    check_plan(layout, Plan { gaps: random_gaps(layout, seed) }),
  ]
  for is_shared in [false, true] {
    proposal = propose_plan(layout, is_shared) catch _incurable { continue }
    answers += [proposal, check_plan(layout, reading.read_plan(layout, proposal.text))]
  }

  answers
}

// The remarks that an answer has to end with, going only by the sections that it shows.
fn remarks_by_model(layout: Layout, answer: Answer) -> List<Text> {
  var passed = Set<Text>(), remarks = List<Text>()
  for line in answer.text.lines() {
    names =
      line.strip_prefix("section ") else line.strip_prefix("Switch the polarity of: ") else continue
    if answer.exit_code != 0 { continue }
    for name in names.words() { passed.add(name) }
  }

  open = layout.open_ends().map(end => layout.end_name(end))
  risky = open.filter(end => passed.has(end.cut('.').0))
  if layout.train is none and not passed.is_empty() { remarks.push(no_train) }
  if layout.train is not none and not risky.is_empty() {
    remarks.push("A section may be too short once track is laid at {risky.join(", ")}.\n")
  }

  if not open.is_empty() { remarks.push("Nothing is joined to {open.join(", ")}.\n") }
  remarks
}

test "every answer ends by saying what wasn't measured, and says it nowhere else" {
  var no_train_count = 0, open_end_count = 0
  for seed in 0..1500 {
    bare = random_layout(seed, 12)
    var measured = copy bare
    for piece in 0..bare.pieces.size { measured.set_length(piece, 10) }
    for layout in [bare, measured, with_lengths(bare, seed)] {
      for answer in all_answers(layout, seed) {
        remarks = remarks_by_model(layout, answer)
        is_proposal = answer.text.contains("#")
        ending = if is_proposal and not remarks.is_empty() {
          "\n\n# {remarks.join("# ")}"
        } else {
          "\n{remarks.join("")}"
        }

        expect answer.text.strip_suffix(ending) is some(rest)
          and not (rest.ends_with("\n") or rest.contains("may be"))
        if ending.contains(no_train) { no_train_count += 1 }
        if ending.contains("once track is laid") { open_end_count += 1 }
      }
    }
  }

  expect no_train_count > 1000 and open_end_count > 100
}

test "with a train, a piece that has no length is refused" with scenarios {
  with_tool(() => {
    lengths = "length 30 north south\nlength 100 stem\nlength 20 fork\ntrain 50\n"
    write_file("partial", "{balloon_text}{lengths}")
    expect run_command(each("conflicts partial", "propose partial", "check partial -"))
      == refused("partial:15: bend has no length, and with a train it needs one")
  })
}

test "bad input is refused with its place" with scenarios {
  with_tool(() => {
    write_file("typo", "track a\njoin a.1 b.1 A-A\n")
    write_file("binary", [u8(0xff)])
    expect run_command("conflicts typo") == refused("typo:2: there's no piece named 'b'")
    expect run_command("conflicts binary") == refused("binary: this isn't UTF-8 text")
    expect run_command("conflicts x") == refused("x: no such file or folder")
    expect run_command("check oval typo") == refused("typo:1: a line here can't begin with 'track'")
    expect run_command("check - -")
      == refused("the layout and the plan can't both be standard input")
    expect not run_command("conflicts -", input: "\u{1b}[2J").stderr.contains("\u{1b}")
    expect run_command("conflicts").exit_code == 2
    expect run_command("--help").stdout.contains("usage")
  })
}

test "a reader that goes away ends the tool with 141" with scenarios {
  with_tool(() => {
    process = start_command("conflicts oval")
    process.close_output()
    expect process.wait_for_exit(1m) == 141
  })
}

// Two balloon loops, and a main line that stops just short of the east one.
const unjoined_loops_text: Str = """
  turnout west east
  track main w1 w2 e
  join west.1 main.1 A-A
  join west.2 w1.1   A-A
  join w1.2   w2.1   A-A
  join w2.2   west.3 A-B
  join east.2 e.1    A-A
  join e.2    east.3 B-A
  """

test "conflicts covers every part of a layout, and names the ends between them" with scenarios {
  with_tool(() => {
    expect run_command("conflicts -", input: unjoined_loops_text) == problem_found("""
      Conflict: west > w1 > w2 > west
      Conflict: east > e > east
      Nothing is joined to east.1, main.2.

      """)
  })
}

test "a plan that names one section gets no other, even where it has the gaps" with scenarios {
  with_tool(() => {
    write_file("loops", "{unjoined_loops_text}\njoin main.2 east.1 A-A\n")
    expect run_command("check loops -", input: "section w1 w2\ngap w1.1\n") == problem_found("""
      Missing gap: a section ends where w2.2 meets west.3
      Short, with no gap on it: east > e > east

      """)
    expect run_command("check loops -", input: "section w1 w2\ngap w1.1 w2.2 e.1 e.2\n")
      == problem_found("Never enters and leaves a section: east | e | east\n")
  })
}

test "a loop that's too close to one neighbor still shares with a far one" with scenarios {
  with_tool(() => {
    layout = """
      turnout fa fb fc branch
      track a b c line
      join fa.1     branch.1 A-A
      join fb.1     branch.2 A-A
      join branch.3 line.1   A-A
      join line.2   fc.1     A-A
      join fa.2     a.1      A-A
      join a.2      fa.3     A-B
      join fb.2     b.1      A-A
      join b.2      fb.3     A-B
      join fc.2     c.1      A-A
      join c.2      fc.3     A-B
      length 20 fa fb fc branch
      length 200 a b c
      length 300 line
      train 60
      """
    expect run_command("propose --share -", input: layout) == CommandResult {
      stdout: """
        section a c
        gap a.1  # where it meets fa.2
        gap a.2  # where it meets fa.3
        gap c.1  # where it meets fc.2
        gap c.2  # where it meets fc.3

        section b
        gap b.1  # where it meets fb.2
        gap b.2  # where it meets fb.3

        """,
    }
  })
}

test "a train bridges a slip's gaps only by the ways that it can drive" with scenarios {
  with_tool(() => {
    layout = """
      turnout fork
      slip x
      track north south
      buffer left right
      join fork.2  north.1 A-A
      join north.2 x.2     A-A
      join x.3     south.1 A-A
      join south.2 fork.3  A-B
      join x.1     left.1  A-A
      join x.4     right.1 A-A
      length 30 fork x
      length 200 north south
      train 100
      """
    write_file("slip", layout)
    expect run_command("check slip -", input: "section x\ngap x.1 x.2 x.3 x.4\n")
      == problem_found("""
        Too short: a train of 100 bridges x.1 and x.3, which are 30 apart.
        Nothing is joined to fork.1.

        """)
  })
}

test "a section that's named may have a gap for block detection inside it" with scenarios {
  with_tool(() => {
    write_file("roomy", "{balloon_text}length 60 stem north bend south fork\ntrain 150\n")
    plan = "section north bend south\ngap north.1 bend.1 south.2\n"
    expect run_command("check roomy -", input: plan)
      == CommandResult { stdout: "The plan is safe.\nSwitch the polarity of: north bend south\n" }
  })
}

test "check refuses a gap at an open end" with scenarios {
  with_tool(() => {
    write_file("loops", unjoined_loops_text)
    expect run_command("check loops -", input: "gap w1.1 w2.2\ngap east.1\n")
      == refused("-:2: nothing is joined to east.1, so it can't have a gap")
  })
}
