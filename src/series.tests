import ./generators { random_layout }
import ./models { label_blocks }
import ./samples { balloon, staging }

fn joints_in_series(layout: Layout) -> List<List<JointId>> {
  find_series(layout).map(steps => steps.map(step => step.joint).sorted()).sorted()
}

test "a loop's joints are in series, and those of a dead end are in none" {
  expect joints_in_series(balloon()) == [[2, 3, 4, 5]]
}

test "a series goes on past a siding, each of whose tracks has its own" {
  expect joints_in_series(staging()) == [[2, 3, 4, 13], [5, 6, 7, 8], [9, 10, 11, 12]]
}

fn block_count(layout: Layout, gaps: [JointId]) -> Int {
  Set.of(label_blocks(layout, Set.of(gaps))).size
}

test "two joints are in series just if it takes both of them to cut the track apart" {
  for seed in 0..300 {
    layout = random_layout(seed, 12)
    series = joints_in_series(layout)
    whole = block_count(layout, [])
    on_loops = layout.joint_ids().filter(id => block_count(layout, [id]) == whole)
    expected = on_loops.map(id => {
      on_loops.filter(other => other == id or block_count(layout, [id, other]) > whole)
    })

    expect series == Set.of(expected.filter(ids => ids.size > 1)).keys().sorted()
  }
}

test "each step of a series leads into the block that the next one leaves" {
  for seed in 0..300 {
    layout = random_layout(seed, 12)
    for steps in find_series(layout) {
      blocks = label_blocks(layout, Set.of(steps.map(step => step.joint)))
      for at, step in steps {
        expect blocks[step.to] == blocks[steps[(at + 1) % steps.size].from]
      }
    }
  }
}
