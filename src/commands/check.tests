// Runs `check`: first the wiring, then the train, and then the remarks.
import server/scenarios { CommandResult, run_command, write_file }
import ../helpers { no_train }
import ../main { problem_found, refused, with_tool }
import ../samples {
  balloon_text, balloon_with_train, siding_text, tight_twins, twins_open_ends, unjoined_loops_text,
  wye_text,
}

test "check passes a safe plan, and says what's wrong with any other" with scenarios {
  with_tool(() => {
    expect run_command("check balloon -", input: "gap fork.2 fork.3\nsection north bend south")
      == CommandResult {
        stdout: "The plan is safe.\nSwitch the polarity of: north bend south\n{no_train}",
      }

    expect run_command("check balloon -", input: "gap fork.2\nsection north bend south")
      == problem_found("Missing gap: a section ends where south.2 meets fork.3\n")
    expect run_command("check balloon -", input: "gap fork.2")
      == problem_found("Never enters and leaves a section: fork | north > bend > south > fork\n")
    expect run_command("check balloon -", input: "gap fork.1")
      == problem_found("Short, with no gap on it: fork > north > bend > south > fork\n")
  })
}

test "check chooses the sections if the plan names none" with scenarios {
  with_tool(() => {
    expect run_command("check oval -", input: "") == CommandResult { stdout: "The plan is safe.\n" }
    expect run_command("check balloon -", input: "gap bend.1 bend.2")
      == CommandResult { stdout: "The plan is safe.\nSwitch the polarity of: bend\n{no_train}" }
    expect run_command("check balloon -", input: "gap bend.1 bend.2 stem.1\nsection stop")
      == problem_found("Never enters and leaves a section: fork > north | bend | south > fork\n")
  })
}

test "check lists all of its sections or faults, and then the open ends" with scenarios {
  with_tool(() => {
    expect run_command("check twins -", input: "gap east.2 east.3 west.2 west.3") == CommandResult {
      stdout: """
        The plan is safe.
        Switch the polarity of: sunrise
        Switch the polarity of: sunset
        {no_train}{twins_open_ends}
        """,
    }

    expect run_command("check twins -", input: "section sunrise") == problem_found("""
      Missing gap: a section ends where east.2 meets sunrise.1
      Missing gap: a section ends where sunrise.2 meets east.3
      Short, with no gap on it: west > sunset > west
      {twins_open_ends}
      """)
  })
}

test "a plan that names one section gets no other, even where it has the gaps" with scenarios {
  with_tool(() => {
    write_file("loops", "{unjoined_loops_text}\njoin main.2 east.1 A-A\n")
    expect run_command("check loops -", input: "section w1 w2\ngap w1.1\n") == problem_found("""
      Missing gap: a section ends where w2.2 meets west.3
      Short, with no gap on it: east > e > east

      """)
    expect run_command("check loops -", input: "section w1 w2\ngap w1.1 w2.2 e.1 e.2\n")
      == problem_found("Never enters and leaves a section: east | e | east\n")
  })
}

test "check doesn't blame a loop that's properly gapped for one that isn't" with scenarios {
  with_tool(() => {
    expect run_command("check twins -", input: "gap east.2 east.3")
      == problem_found("Short, with no gap on it: west > sunset > west\n{twins_open_ends}")
    expect run_command("check twins -", input: "gap east.2 west.2 west.3") == problem_found(
      "Never enters and leaves a section: east | sunrise > east\n{twins_open_ends}"
    )
  })
}

test "check refuses a gap at an open end" with scenarios {
  with_tool(() => {
    write_file("loops", unjoined_loops_text)
    expect run_command("check loops -", input: "gap w1.1 w2.2\ngap east.1\n")
      == refused("-:2: nothing is joined to east.1, so it can't have a gap")
  })
}

test "check names the closest two gaps of a section that's too short" with scenarios {
  with_tool(() => {
    write_file("long", balloon_with_train(90))
    write_file("short", balloon_with_train(89))
    write_file("siding", siding_text)
    plan = "section north bend south\ngap fork.2 fork.3\n"
    expect run_command("check long -", input: plan) == problem_found(
      "Too short: a train of 90 bridges north.1 and south.2, which are 90 apart.\n"
    )
    expect run_command("check short -", input: plan)
      == CommandResult { stdout: "The plan is safe.\nSwitch the polarity of: north bend south\n" }

    both_ends = "section lead1 in near far out lead2 east\ngap lead1.1 lead2.2 east.1 east.2\n"
    expect run_command("check siding -", input: both_ends) == problem_found(
      "Too short: a train of 150 bridges lead1.1 and east.2, which are 20 apart.\n"
    )
  })
}

test "a train bridges a slip's gaps only by the ways that it can drive" with scenarios {
  with_tool(() => {
    layout = """
      turnout fork
      slip x
      track north south
      buffer left right
      join fork.2  north.1 A-A
      join north.2 x.2     A-A
      join x.3     south.1 A-A
      join south.2 fork.3  A-B
      join x.1     left.1  A-A
      join x.4     right.1 A-A
      length 30 fork x
      length 200 north south
      train 100
      """
    write_file("slip", layout)
    expect run_command("check slip -", input: "section x\ngap x.1 x.2 x.3 x.4\n")
      == problem_found("""
        Too short: a train of 100 bridges x.1 and x.3, which are 30 apart.
        Nothing is joined to fork.1.

        """)
  })
}

test "check lists every section that's too short, but only if the plan is safe" with scenarios {
  with_tool(() => {
    write_file("tight", tight_twins())
    expect run_command("check tight -", input: "gap east.2 east.3 west.2 west.3")
      == problem_found("""
        Too short: a train of 8 bridges sunrise.1 and sunrise.2, which are 5 apart.
        Too short: a train of 8 bridges sunset.1 and sunset.2, which are 7 apart.
        {twins_open_ends}
        """)

    for plan in ["gap east.2 east.3", "section sunrise", "section sunrise\ngap east.2 east.3"] {
      expect run_command("check tight -", input: plan) == run_command("check twins -", input: plan)
    }
  })
}

test "a section that's named may have a gap for block detection inside it" with scenarios {
  with_tool(() => {
    write_file("roomy", "{balloon_text}length 60 stem north bend south fork\ntrain 150\n")
    plan = "section north bend south\ngap north.1 bend.1 south.2\n"
    expect run_command("check roomy -", input: plan)
      == CommandResult { stdout: "The plan is safe.\nSwitch the polarity of: north bend south\n" }
  })
}

test "check keeps a block that's too short on the main track, if another will do" with scenarios {
  with_tool(() => {
    write_file("short", balloon_with_train(59))
    write_file("medium", balloon_with_train(60))
    write_file("long", balloon_with_train(90))
    gaps = "gap north.1 bend.1 south.2\n"
    expect run_command("check short -", input: gaps)
      == CommandResult { stdout: "The plan is safe.\nSwitch the polarity of: bend south\n" }
    expect run_command("check medium -", input: gaps)
      == CommandResult { stdout: "The plan is safe.\nSwitch the polarity of: stop stem fork\n" }
    expect run_command("check long -", input: gaps) == problem_found(
      "Too short: a train of 90 bridges north.1 and north.2, which are 30 apart.\n"
    )
  })
}

test "with gaps alone, check blames only the loop that lacks room" with scenarios {
  with_tool(() => {
    layout = """
      turnout west east
      track main tight a b c
      join west.1  main.1  A-A
      join main.2  east.1  A-A
      join west.2  tight.1 A-A
      join tight.2 west.3  A-B
      join east.2  a.1     A-A
      join a.2     b.1     A-A
      join b.2     c.1     A-A
      join c.2     east.3  A-B
      length 20 west east
      length 400 main
      length 200 a b
      length 30 c
      train 100
      """
    write_file("gaps", "gap tight.1 tight.2 a.1 c.1 c.2")
    expect run_command("check - gaps", input: "{layout}\nlength 80 tight") == problem_found(
      "Too short: a train of 100 bridges tight.1 and tight.2, which are 80 apart.\n"
    )
    expect run_command("check - gaps", input: "{layout}\nlength 180 tight") == CommandResult {
      stdout: "The plan is safe.\nSwitch the polarity of: tight\nSwitch the polarity of: a b\n",
    }
  })
}

test "with lengths but no train, check says so, unless there's no section" with scenarios {
  with_tool(() => {
    lengths =
      "length 5 east-leg1 east-leg2\nlength 300 main west-leg tail\nlength 20 west east apex"
    write_file("measured", "{wye_text}{lengths}")
    expect run_command("check measured -", input: "gap east-leg1.1 east-leg2.2") == CommandResult {
      stdout: "The plan is safe.\nSwitch the polarity of: east-leg1 east-leg2\n"
        + "{no_train}Nothing is joined to west.1, east.1.\n",
    }

    write_file("ring", "track a b\njoin a.2 b.1 A-A\njoin b.2 a.1 A-A\nlength 90 a b")
    expect run_command("check ring -", input: "gap a.1 a.2")
      == CommandResult { stdout: "The plan is safe.\n" }
  })
}

test "with a train, check names just the open ends that are in a section" with scenarios {
  with_tool(() => {
    layout = """
      turnout fork
      three_way yard
      track north south
      join fork.2  north.1 A-A
      join north.2 yard.1  A-A
      join yard.3  south.1 A-A
      join south.2 fork.3  A-B
      length 20 fork yard
      length 80 north south
      train 100
      """
    write_file("yard", layout)
    expect run_command("check yard -", input: "section north yard south\ngap fork.2 fork.3")
      == CommandResult {
        stdout: """
          The plan is safe.
          Switch the polarity of: yard north south
          A section may be too short once track is laid at yard.2, yard.4.
          Nothing is joined to fork.1, yard.2, yard.4.

          """,
      }
  })
}
