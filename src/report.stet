// Words the library's answers for a person to read.
import ./conflicts { Conflict }
import ./layout { Layout }
import ./reversing { Step }

pub fn conflicts(layout: Layout, found: [Conflict]) -> Text {
  var text = if found.is_empty() { "No conflicts.\n" } else { "" }
  for conflict in found { text += "Conflict: {route(layout, conflict.path)}\n" }
  text + open_ends(layout)
}

// The pieces along a closed path, with the first one again at the end.
fn route(layout: Layout, path: [Step]) -> Text {
  var text = layout.pieces[path[0].from].name
  for step in path { text += " > {layout.pieces[step.to].name}" }
  text
}

// A joint that was left out of the layout can hide a conflict, so every answer ends with this.
fn open_ends(layout: Layout) -> Text {
  names = layout.open_ends().map(end => layout.end_name(end))
  if names.is_empty() { "" } else { "Nothing is joined to {names.join(", ")}.\n" }
}
