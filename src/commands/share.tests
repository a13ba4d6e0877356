// Runs `propose --share`.
import server/scenarios { CommandResult, run_command, write_file }
import ../helpers { no_train }
import ../main { problem_found, with_tool }
import ../reading { read_layout }
import ../samples { dumbbell_text, dumbbell_track, dumbbell_with_train }

const dumbbell_plan: Str = """
  section w1 w2
  gap w1.1  # where it meets west.2
  gap w2.2  # where it meets west.3

  section e1 e2
  gap e1.1  # where it meets east.2
  gap e2.2  # where it meets east.3

  """

test "with --share, the sections are printed as one, which check passes" with scenarios {
  with_tool(() => {
    write_file("dumbbell", dumbbell_track())
    expect run_command("propose dumbbell")
      == CommandResult { stdout: "{dumbbell_plan}\n# {no_train}" }

    result = run_command("propose --share dumbbell")
    expect result == CommandResult {
      stdout: """
        section w1 w2 e1 e2
        gap w1.1  # where it meets west.2
        gap w2.2  # where it meets west.3
        gap e1.1  # where it meets east.2
        gap e2.2  # where it meets east.3

        # {no_train}
        """,
    }

    expect run_command("check dumbbell -", input: result.stdout) == CommandResult {
      stdout: "The plan is safe.\nSwitch the polarity of: w1 w2 e1 e2\n{no_train}",
    }
  })
}

const readme_text: Str = embed "../../README.md"

test "README.md's example of --share has a train, and prints what's shown there" with scenarios {
  with_tool(() => {
    result = run_command("propose --share -", input: dumbbell_text)
    shown = result.stdout.lines().map(line => "    {line}\n").join("")
    expect read_layout(dumbbell_text).train is not none
    expect readme_text.contains("propose --share layouts/dumbbell.txt\n{shown}\n")
  })
}

test "a shared section's pieces and gaps go by the layout's order" with scenarios {
  with_tool(() => {
    // The two loops' pieces are listed in among each other.
    layout = dumbbell_text.replace("track main w1 w2 e1 e2", "track e2 w1 main e1 w2")
    expect run_command("propose --share -", input: layout) == CommandResult {
      stdout: """
        section e2 w1 e1 w2
        gap e2.2  # where it meets east.3
        gap w1.1  # where it meets west.2
        gap e1.1  # where it meets east.2
        gap w2.2  # where it meets west.3

        """,
    }
  })
}

test "the sections from the search share too, and the open ends come last" with scenarios {
  with_tool(() => {
    layout = """
      turnout west east branch fork spur yard
      track main1 main2 line w e1 e2 loop stub
      buffer stop
      join west.1   main1.1  A-A
      join main1.2  branch.1 A-A
      join branch.2 main2.1  A-A
      join main2.2  east.1   A-A
      join branch.3 yard.1   A-A
      join yard.2   line.1   A-A
      join line.2   fork.1   A-A
      join west.2   w.1      A-A
      join w.2      west.3   A-B
      join east.2   e1.1     A-A
      join e1.2     spur.1   A-A
      join spur.2   e2.1     A-A
      join e2.2     east.3   A-B
      join spur.3   stub.1   A-A
      join stub.2   stop.1   A-A
      join fork.2   loop.1   A-A
      join loop.2   fork.3   A-B
      length 25 west east branch fork spur yard
      length 300 main1 main2 line
      length 200 w loop
      length 80 e1 e2 stub
      train 150
      """
    expect run_command("propose --share -", input: layout) == CommandResult {
      stdout: """
        section spur w e1 e2 loop stub stop
        gap w.1  # where it meets west.2
        gap w.2  # where it meets west.3
        gap e1.1  # where it meets east.2
        gap e2.2  # where it meets east.3
        gap loop.1  # where it meets fork.2
        gap loop.2  # where it meets fork.3

        # Nothing is joined to yard.3.

        """,
    }
  })
}

test "sections that touch keep the gap between them when they share" with scenarios {
  with_tool(() => {
    write_file(
      "wyes",
      """
        turnout a b c d e f
        join a.2 b.3 A-B
        join b.2 c.3 A-B
        join c.2 a.3 A-B
        join d.2 e.3 A-B
        join e.2 f.3 A-B
        join f.2 d.3 A-B
        join c.1 f.1 A-A
        """,
    )
    result = run_command("propose --share wyes")
    expect result == CommandResult {
      stdout: """
        section c f
        gap c.1  # where it meets f.1
        gap c.2  # where it meets a.3
        gap c.3  # where it meets b.2
        gap f.1  # where it meets c.1
        gap f.2  # where it meets d.3
        gap f.3  # where it meets e.2

        # {no_train}# Nothing is joined to a.1, b.1, d.1, e.1.

        """,
    }

    expect run_command("check wyes -", input: result.stdout).exit_code == 0
  })
}

test "without a train, --share says that the gaps may be too close" with scenarios {
  with_tool(() => {
    layout = """
      turnout west east
      track w e
      join west.1 east.1 A-A
      join west.2 w.1    A-A
      join w.2    west.3 A-B
      join east.2 e.1    A-A
      join e.2    east.3 A-B
      """
    expect run_command("propose --share -", input: layout) == CommandResult {
      stdout: """
        section w e
        gap w.1  # where it meets west.2
        gap w.2  # where it meets west.3
        gap e.1  # where it meets east.2
        gap e.2  # where it meets east.3

        # {no_train}
        """,
    }
  })
}

test "sections whose gaps the train would bridge keep their own switches" with scenarios {
  with_tool(() => {
    expect run_command("propose --share -", input: dumbbell_with_train(100, 150))
      == CommandResult { stdout: dumbbell_plan }
  })
}

test "a loop that's too close to one neighbor still shares with a far one" with scenarios {
  with_tool(() => {
    layout = """
      turnout fa fb fc branch
      track a b c line
      join fa.1     branch.1 A-A
      join fb.1     branch.2 A-A
      join branch.3 line.1   A-A
      join line.2   fc.1     A-A
      join fa.2     a.1      A-A
      join a.2      fa.3     A-B
      join fb.2     b.1      A-A
      join b.2      fb.3     A-B
      join fc.2     c.1      A-A
      join c.2      fc.3     A-B
      length 20 fa fb fc branch
      length 200 a b c
      length 300 line
      train 60
      """
    expect run_command("propose --share -", input: layout) == CommandResult {
      stdout: """
        section a c
        gap a.1  # where it meets fa.2
        gap a.2  # where it meets fa.3
        gap c.1  # where it meets fc.2
        gap c.2  # where it meets fc.3

        section b
        gap b.1  # where it meets fb.2
        gap b.2  # where it meets fb.3

        """,
    }
  })
}

test "--share changes nothing with one section or none, or if propose fails" with scenarios {
  with_tool(() => {
    write_file("loop", "turnout fork\ntrack loop\njoin fork.2 loop.1 A-A\njoin loop.2 fork.3 A-B")
    write_file("incurable", "turnout t\njoin t.2 t.3 A-B")
    write_file("typo", "track a\njoin a.1 b.1 A-A")

    // The train fits in the west loop, which is 180 long, and not in the east one, which is 120.
    lengths = "length 25 west east\nlength 400 main\nlength 90 w1 w2\nlength 60 e1 e2\ntrain 150"
    write_file("tight", "{dumbbell_track()}{lengths}")

    cases = [("oval", 0), ("loop", 0), ("tight", 1), ("incurable", 1), ("typo", 2), ("missing", 2)]
    for (file, exit_code) in cases {
      result = run_command("propose --share {file}")
      expect result == run_command("propose {file}") and result.exit_code == exit_code
    }

    expect run_command("propose --share loop").stdout == """
      section loop
      gap loop.1  # where it meets fork.2
      gap loop.2  # where it meets fork.3

      # {no_train}# Nothing is joined to fork.1.

      """

    warning = "# Too short: a train of 150 bridges e1.1 and e2.2, which are 120 apart.\n"
    expect run_command("propose --share tight") == problem_found("{warning}\n{dumbbell_plan}")
  })
}

test "--share is bad input for conflicts and check" with scenarios {
  with_tool(() => {
    result = run_command(each("conflicts --share oval", "check --share oval -"), input: "")
    expect result.exit_code == 2 and result.stdout == "" and result.stderr.contains("--share")
  })
}
