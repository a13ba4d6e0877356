// Runs `conflicts`.
import server/scenarios { CommandResult, run_command }
import ../main { problem_found, with_tool }
import ../samples { twins_open_ends, unjoined_loops_text }

test "conflicts lists each reversing path, and the ends that are open" with scenarios {
  with_tool(() => {
    expect run_command("conflicts oval") == CommandResult { stdout: "No conflicts.\n" }
    expect run_command("conflicts balloon")
      == problem_found("Conflict: fork > north > bend > south > fork\n")
    expect run_command("conflicts -", input: "track a")
      == CommandResult { stdout: "No conflicts.\nNothing is joined to a.1, a.2.\n" }
  })
}

test "conflicts lists all of them, and then the open ends" with scenarios {
  with_tool(() => {
    expect run_command("conflicts twins") == problem_found(
      "Conflict: east > sunrise > east\nConflict: west > sunset > west\n{twins_open_ends}"
    )
  })
}

test "conflicts covers every part of a layout, and names the ends between them" with scenarios {
  with_tool(() => {
    expect run_command("conflicts -", input: unjoined_loops_text) == problem_found("""
      Conflict: west > w1 > w2 > west
      Conflict: east > e > east
      Nothing is joined to east.1, main.2.

      """)
  })
}
