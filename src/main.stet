// The command. README.md describes it.
import cli
import io
import system
import ./checking { find_faults }
import ./choosing { choose_sections, has_passing_choice }
import ./conflicts { find_conflicts }
import ./fitting { fits }
import ./layout { Layout }
import ./plan { Plan, is_safe }
import ./proposing { Incurable, TooShort, propose }
import ./reading
import ./report
import ./reversing { Step, is_reversing }
import ./sharing { propose_shared }

// Finds where a model railroad's track shorts itself by looping back.
type Command =
  | conflicts(layout: cli.FileOrDash)                    // list the places where the track shorts
  | propose(layout: cli.FileOrDash, ProposeOptions)      // print a plan of sections and gaps
  | check(layout: cli.FileOrDash, plan: cli.FileOrDash)  // check the gaps that you've planned

data ProposeOptions {
  share: Bool,  // put the sections on one switch, as far as that's safe
}

Command is cli.Cli
ProposeOptions is cli.Cli

const exit_ok: u8 = 0
const exit_problem_found: u8 = 1  // A conflict, any fault in a plan, or an incurable layout.
const exit_bad_input: u8 = 2
const exit_lost_output: u8 = 3

data Answer { text: Text, exit_code: u8 }
data Refusal { message: Text, exit_code: u8 = exit_bad_input }

fn main() -> u8 {
  command = cli.read<Command>("polarity") catch e { return cli.report(e) }
  answer = run(command) catch e { return report_error(e.exit_code, e.message) }
  io.with_stdout(add => add(answer.text)) catch e {
    return report_error(exit_lost_output, "the output is incomplete: {e}")
  }

  answer.exit_code
}

fn run(command: Command) -> Answer {
  match command {
    :conflicts(file) => list_conflicts(load_layout(file))
    :propose(file, options) => propose_plan(load_layout(file), options.share)
    :check(layout_file, plan_file) => {
      if layout_file.file() is none and plan_file.file() is none {
        fail Refusal { message: "the layout and the plan can't both be standard input" }
      }

      layout = load_layout(layout_file)
      check_plan(layout, load_plan(layout, plan_file))
    }
  }
}

fn list_conflicts(layout: Layout) -> Answer {
  spec has_conflict = any path: List<Step> { is_reversing(layout, path) }

  claim result.exit_code == if has_conflict { 1 } else { 0 }

  found = find_conflicts(layout)
  Answer {
    text: report.conflicts(layout, found),
    exit_code: if found.is_empty() { exit_ok } else { exit_problem_found },
  }
}

fn propose_plan(layout: Layout, is_shared: Bool) -> Answer {
  claim succeeds == any plan: Plan { is_safe(layout, plan) }
  claim if succeeds {
    result.exit_code == if propose(layout) succeeds { 0 } else { 1 }
  }

  claim if succeeds and layout.train is none { result.exit_code == 0 }

  plan = (if is_shared { propose_shared(layout) } else { propose(layout) }) catch e {
    match e {
      Incurable(error) => {
        fail Refusal { message: report.incurable(layout, error), exit_code: exit_problem_found }
      }
      TooShort(error) => {
        return Answer { text: report.short_proposal(layout, error), exit_code: exit_problem_found }
      }
    }
  }

  Answer { text: report.proposal(layout, plan), exit_code: exit_ok }
}

fn check_plan(layout: Layout, written: Plan) -> Answer {
  // A plan that names a section is judged as it's written, and gaps alone by the best sections.
  spec passes = if written.section_of.is_empty() {
    has_passing_choice(layout, written.gaps)
  } else {
    is_safe(layout, written) and fits(layout, written)
  }

  claim result.exit_code == if passes { 0 } else { 1 }

  // Without a train, it makes no difference that each section has to be one block.
  claim if layout.train is none and written.section_of.is_empty() {
    (result.exit_code == 0)
      == any plan: Plan { plan.gaps == written.gaps and is_safe(layout, plan) }
  }

  names_sections = not written.section_of.is_empty()
  plan = if names_sections { written } else { choose_sections(layout, written.gaps) }
  faults = find_faults(layout, plan)
  Answer {
    text: report.verdict(layout, plan, faults),
    exit_code: if faults.is_empty() { exit_ok } else { exit_problem_found },
  }
}

fn load_layout(file: cli.FileOrDash) -> Layout {
  text = load_text(file)
  reading.read_layout(text) catch e { fail bad_line(file, e) }
}

fn load_plan(layout: Layout, file: cli.FileOrDash) -> Plan {
  text = load_text(file)
  reading.read_plan(layout, text) catch e { fail bad_line(file, e) }
}

fn load_text(file: cli.FileOrDash) -> Text {
  bytes = io.reader_or_stdin(file.path()).read_all() catch e {
    fail Refusal { message: "{e.unquoted()}" }
  }

  bytes.into_text() else fail Refusal { message: "{file.text()}: this isn't UTF-8 text" }
}

fn bad_line(file: cli.FileOrDash, error: reading.BadLine) -> Refusal {
  Refusal { message: "{file.text()}:{error.line_number}: {error.problem.message()}" }
}

// Prints the message on standard error, with any control characters escaped, and returns the code.
fn report_error(exit_code: u8, message: Str) -> u8 {
  io.report(exit_code, "polarity: {system.unquoted_line(message)}")
}
