import ./generators { random_layout }
import ./models { shorts }
import ./reading { read_layout }
import ./samples { balloon, oval, wye }

fn conflict_names(layout: Layout) -> List<Text> {
  find_conflicts(layout)
    .map(found => found.path.map(step => layout.pieces[step.from].name).join(" "))
}

test "an oval has no conflict, though some of its joints are crossed" {
  expect find_conflicts(oval()).is_empty()
  expect find_conflicts(Layout.new()).is_empty()
}

test "a balloon loop and a wye each have one conflict" {
  expect conflict_names(balloon()) == ["fork north bend south"]
  expect conflict_names(wye()) == ["west main east east-leg1 east-leg2 apex west-leg"]
}

test "a piece that's joined to itself conflicts only if the rails cross" {
  expect conflict_names(read_layout("turnout t\njoin t.2 t.3 A-B")) == ["t"]
  expect conflict_names(read_layout("track ring\njoin ring.1 ring.2 A-A")).is_empty()
}

test "conflicts are found just where current shorts, and each one is needed" {
  for seed in 0..1000 {
    layout = random_layout(seed, 10)
    joints = find_conflicts(layout).map(found => found.joint)
    expect joints.is_empty() == not shorts(layout, _ => true)
    expect not shorts(layout, id => not joints.has(id))
    for spared in joints {
      expect shorts(layout, id => id == spared or not joints.has(id))
    }
  }
}
