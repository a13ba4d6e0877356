// Words the library's answers for a person to read.
import ./checking { Fault }
import ./conflicts { Conflict }
import ./fitting { Bridge }
import ./layout { End, JointId, Layout, PieceId }
import ./plan { Plan }
import ./proposing { Incurable, TooShort }
import ./reversing { Step }

pub fn conflicts(layout: Layout, found: [Conflict]) -> Text {
  no_plan = Plan {}
  var text = if found.is_empty() { "No conflicts.\n" } else { "" }
  for conflict in found {
    text += "Conflict: {path_text(layout, no_plan, conflict.path)}\n"
  }

  text + open_ends(layout)
}

pub fn proposal(layout: Layout, plan: Plan) -> Text {
  plan_text(layout, plan, unmeasured(layout, plan) + open_ends(layout))
}

pub fn short_proposal(layout: Layout, error: TooShort) -> Text {
  warnings = error.bridges.map(bridge => "# {too_short(layout, bridge)}\n")
  "{warnings.join("")}\n{plan_text(layout, error.plan, open_ends(layout))}"
}

// This is the text form of a plan, so all of its remarks are comments.
fn plan_text(layout: Layout, plan: Plan, remarks: Str) -> Text {
  var paragraphs = List<Text>()
  for pieces in plan.sections(layout) {
    lines = pieces.map(piece => gap_lines(layout, plan, piece))
    paragraphs.push("section {piece_names(layout, pieces)}\n{lines.join("")}")
  }

  if paragraphs.is_empty() { paragraphs.push("# No conflicts, so no gaps.\n") }
  comments = remarks.lines().map(line => "# {line}\n")
  if not comments.is_empty() { paragraphs.push(comments.join("")) }
  paragraphs.join("\n")
}

fn gap_lines(layout: Layout, plan: Plan, piece: PieceId) -> Text {
  var text = ""
  for end in layout.ends_of(piece) {
    if layout.joint_at(end) is some(id) and plan.gaps.has(id) {
      neighbor = layout.joints[id].end_across(end)
      text += "gap {layout.end_name(end)}  # where it meets {layout.end_name(neighbor)}\n"
    }
  }

  text
}

pub fn incurable(layout: Layout, error: Incurable) -> Text {
  "no gaps can cure the short where {joint_name(layout, error.joint)}: add a piece of track there"
}

pub fn verdict(layout: Layout, plan: Plan, faults: [Fault]) -> Text {
  var text = ""
  if faults.is_empty() {
    text += "The plan is safe.\n"
    for pieces in plan.sections(layout) {
      text += "Switch the polarity of: {piece_names(layout, pieces)}\n"
    }

    text += unmeasured(layout, plan)
  }

  for fault in faults { text += "{describe_fault(layout, plan, fault)}\n" }
  text + open_ends(layout)
}

fn describe_fault(layout: Layout, plan: Plan, fault: Fault) -> Text {
  match fault {
    :missing_gap(joint) => "Missing gap: a section ends where {joint_name(layout, joint)}"
    :short(path) => "Short, with no gap on it: {path_text(layout, plan, path)}"
    :unswitched(path) => "Never enters and leaves a section: {path_text(layout, plan, path)}"
    :too_short(bridge) => too_short(layout, bridge)
  }
}

fn too_short(layout: Layout, bridge: Bridge) -> Text {
  gaps = "{layout.end_name(bridge.first)} and {layout.end_name(bridge.second)}"
  "Too short: a train of {bridge.train} bridges {gaps}, which are {bridge.distance} apart."
}

fn joint_name(layout: Layout, id: JointId) -> Text {
  joint = layout.joints[id]
  "{layout.end_name(joint.first)} meets {layout.end_name(joint.second)}"
}

fn piece_names(layout: Layout, pieces: [PieceId]) -> Text {
  pieces.map(piece => layout.pieces[piece].name).join(" ")
}

// The pieces along a closed path, with the first one again at the end. A bar is a gap.
fn path_text(layout: Layout, plan: Plan, path: [Step]) -> Text {
  var text = layout.pieces[path[0].from].name
  for step in path {
    text += if plan.gaps.has(step.joint) { " | " } else { " > " }
    text += layout.pieces[step.to].name
  }

  text
}

// A plan that passes may still be too short in a way that the layout doesn't show.
fn unmeasured(layout: Layout, plan: Plan) -> Text {
  if plan.section_of.is_empty() { return "" }
  if layout.train is none {
    return "No train is given, so a section's gaps may be too close together.\n"
  }

  ends = layout.open_ends().filter(end => plan.section_of.has(end.piece))
  if ends.is_empty() { return "" }
  "A section may be too short once track is laid at {end_names(layout, ends)}.\n"
}

// A joint that was left out of the layout can hide a conflict, so every answer ends with this.
fn open_ends(layout: Layout) -> Text {
  ends = layout.open_ends()
  if ends.is_empty() { "" } else { "Nothing is joined to {end_names(layout, ends)}.\n" }
}

fn end_names(layout: Layout, ends: [End]) -> Text {
  ends.map(end => layout.end_name(end)).join(", ")
}
