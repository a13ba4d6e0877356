// Runs `propose`, first without a train and then with one.
import server/scenarios { CommandResult, run_command, write_file }
import ../helpers { no_train }
import ../main { problem_found, with_tool }
import ../samples { balloon_with_train, siding_text, tight_twins, twins_open_ends }

const balloon_plan: Str = """
  section north bend south
  gap north.1  # where it meets fork.2
  gap south.2  # where it meets fork.3

  """

const twins_plan: Str = """
  section sunrise
  gap sunrise.1  # where it meets east.2
  gap sunrise.2  # where it meets east.3

  section sunset
  gap sunset.1  # where it meets west.2
  gap sunset.2  # where it meets west.3

  """

test "propose prints a plan that check passes" with scenarios {
  with_tool(() => {
    expect run_command("propose oval") == CommandResult { stdout: "# No conflicts, so no gaps.\n" }
    expect run_command("propose balloon")
      == CommandResult { stdout: "{balloon_plan}\n# {no_train}" }

    for layout in ["oval", "balloon", "wye"] {
      plan = run_command("propose {layout}").stdout
      expect run_command("check {layout} -", input: plan).exit_code == 0
    }
  })
}

test "propose prints all of its sections, and then the open ends" with scenarios {
  with_tool(() => {
    expect run_command("propose twins")
      == CommandResult { stdout: "{twins_plan}\n# {no_train}# {twins_open_ends}" }
    expect run_command("propose -", input: "buffer b")
      == CommandResult { stdout: "# No conflicts, so no gaps.\n\n# Nothing is joined to b.1.\n" }
  })
}

test "propose says what to do about a piece that shorts itself" with scenarios {
  with_tool(() => {
    result = run_command("propose -", input: "turnout fork\njoin fork.2 fork.3 A-B")
    expect result.exit_code == 1 and result.stdout == ""
    expect result.stderr
      == "polarity: no gaps can cure the short where fork.2 meets fork.3: "
        + "add a piece of track there\n"
  })
}

test "propose keeps a plan that fits, and warns of one that's too short" with scenarios {
  with_tool(() => {
    expect run_command("propose -", input: balloon_with_train(89))
      == CommandResult { stdout: balloon_plan }
    expect run_command("propose -", input: balloon_with_train(100)) == problem_found("""
      # Too short: a train of 100 bridges north.1 and south.2, which are 90 apart.

      {balloon_plan}
      """)
    expect run_command("propose -", input: tight_twins()) == problem_found("""
      # Too short: a train of 8 bridges sunrise.1 and sunrise.2, which are 5 apart.
      # Too short: a train of 8 bridges sunset.1 and sunset.2, which are 7 apart.

      {twins_plan}
      # {twins_open_ends}
      """)
  })
}

test "propose takes in a turnout and its spur, if the plain track is too short" with scenarios {
  with_tool(() => {
    layout = """
      turnout west east points
      track left right cut1 cut2 spur
      buffer stop
      join west.1   left.1   A-A
      join left.2   east.2   A-A
      join east.1   right.1  A-A
      join right.2  west.2   A-A
      join west.3   cut1.1   A-A
      join cut1.2   points.1 A-A
      join points.2 cut2.1   A-A
      join cut2.2   east.3   A-B
      join points.3 spur.1   A-A
      join spur.2   stop.1   A-A
      length 200 left right
      length 20 west east points
      length 40 cut1
      length 50 cut2 spur
      train 100
      """
    expect run_command("propose -", input: layout) == CommandResult {
      stdout: "section points cut1 cut2 spur stop\ngap cut1.1  # where it meets west.3\n"
        + "gap cut2.2  # where it meets east.3\n",
    }
  })
}

test "propose takes in the tail of a wye of turnouts alone" with scenarios {
  with_tool(() => {
    layout = """
      turnout west east apex
      track oval tail
      buffer stop
      join west.1 oval.1 A-A
      join oval.2 east.1 A-B
      join west.2 east.2 A-B
      join west.3 apex.2 A-B
      join east.3 apex.3 A-B
      join apex.1 tail.1 A-A
      join tail.2 stop.1 A-A
      length 20 west east apex
      length 400 oval
      length 150 tail
      train 120
      """
    expect run_command("propose -", input: layout) == CommandResult {
      stdout: "section apex tail stop\ngap apex.2  # where it meets west.3\n"
        + "gap apex.3  # where it meets east.3\n",
    }
  })
}

test "propose takes in a siding, and finds several sections if one won't do" with scenarios {
  with_tool(() => {
    write_file("siding", siding_text)
    result = run_command("propose siding")
    expect result == CommandResult {
      stdout: """
        section in out lead1 near far lead2
        gap lead1.1  # where it meets upper.1
        gap lead2.2  # where it meets lower.2

        section east
        gap east.1  # where it meets lower.1
        gap east.2  # where it meets upper.2

        """,
    }

    expect run_command("check siding -", input: result.stdout).exit_code == 0
  })
}

// A balloon loop that only fits the train if its section takes in the spur.
const spur_loop_text: Str = """
  turnout east spur
  track e1 e2 stub
  buffer stop
  join east.2 e1.1   A-A
  join e1.2   spur.1 A-A
  join spur.2 e2.1   A-A
  join e2.2   east.3 A-B
  join spur.3 stub.1 A-A
  join stub.2 stop.1 A-A
  length 20 east spur
  length 80 e1 e2 stub
  train 100
  """

test "a loop without room doesn't stop propose from lengthening another's section" with scenarios {
  with_tool(() => {
    layout = """
      {spur_loop_text}
      turnout west
      track main tight
      join west.1  main.1  A-A
      join main.2  east.1  A-A
      join west.2  tight.1 A-A
      join tight.2 west.3  A-B
      length 20 west
      length 400 main
      length 80 tight
      """
    expect run_command(each("propose -", "propose --share -"), input: layout) == problem_found("""
      # Too short: a train of 100 bridges tight.1 and tight.2, which are 80 apart.

      section spur e1 e2 stub stop
      gap e1.1  # where it meets east.2
      gap e2.2  # where it meets east.3

      section tight
      gap tight.1  # where it meets west.2
      gap tight.2  # where it meets west.3

      """)
  })
}

test "propose keeps a section with three gaps that fits, and swaps one that doesn't"
    with scenarios {
  with_tool(() => {
    layout = """
      three_way fan
      turnout merge
      track back
      join fan.2  merge.3 A-A
      join fan.4  merge.2 A-B
      join fan.3  back.2  A-B
      join back.1 merge.1 A-B
      length 20 fan merge
      length 150 back
      {spur_loop_text}
      """
    expect run_command("propose -", input: layout) == CommandResult {
      stdout: """
        section fan
        gap fan.2  # where it meets merge.3
        gap fan.3  # where it meets back.2
        gap fan.4  # where it meets merge.2

        section spur e1 e2 stub stop
        gap e1.1  # where it meets east.2
        gap e2.2  # where it meets east.3

        # A section may be too short once track is laid at fan.1.
        # Nothing is joined to fan.1, east.1.

        """,
    }
  })
}

test "with a train, propose says that a section with an open end may get too short" with scenarios {
  with_tool(() => {
    layout = """
      turnout f s g
      track a b line loop
      join f.2    a.1    A-A
      join a.2    s.1    A-A
      join s.2    b.1    A-A
      join b.2    f.3    A-B
      join s.3    line.1 A-A
      join line.2 g.1    A-A
      join g.2    loop.1 A-A
      join loop.2 g.3    A-B
      length 20 f s g
      length 60 a b
      length 200 line loop
      train 100
      """
    expect run_command("propose -", input: layout) == CommandResult {
      stdout: """
        section f
        gap f.2  # where it meets a.1
        gap f.3  # where it meets b.2

        section loop
        gap loop.1  # where it meets g.2
        gap loop.2  # where it meets g.3

        # A section may be too short once track is laid at f.1.
        # Nothing is joined to f.1.

        """,
    }
  })
}
