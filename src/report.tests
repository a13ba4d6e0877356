import ./proposing { propose }
import ./reading { read_plan }
import ./samples { random_layout }

test "a printed proposal reads back as the same plan" {
  for seed in 0..500 {
    layout = random_layout(seed, 16)
    plan = propose(layout) catch _incurable { continue }
    reread = read_plan(layout, proposal(layout, plan))
    expect reread.gaps == plan.gaps and reread.sections(layout) == plan.sections(layout)
  }
}
