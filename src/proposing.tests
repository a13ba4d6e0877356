import ./reading { read_layout }
import ./samples { is_safe_by_model, needs_every_section, oval, random_layout, shorts }

test "a layout without conflicts gets no gaps" {
  expect propose(oval()) == Plan {}
  expect propose(Layout.new()) == Plan {}
}

test "a piece that shorts itself can't be cured" {
  expect propose(
    read_layout("turnout t\nbuffer b\njoin b.1 t.1 A-A\njoin t.2 t.3 A-B")
  ) fails Incurable { joint: 1 }
}

test "every proposal is safe, and has no section or gap to spare" {
  var cured = 0
  for seed in 0..1500 {
    layout = random_layout(seed, 16)
    plan = propose(layout) catch e {
      expect shorts(layout, id => id == e.joint)
      continue
    }

    expect is_safe_by_model(layout, plan)
    expect needs_every_section(layout, plan)
    for gap in plan.gaps {
      expect not is_safe_by_model(layout, Plan { ..plan, gaps: plan.gaps.filter(id => id != gap) })
    }

    expect plan.gaps.is_empty() == not shorts(layout, _ => true)
    if not plan.gaps.is_empty() { cured += 1 }
  }

  expect cured > 500
}
