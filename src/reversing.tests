import ./reading { read_layout }

fn balloon() -> Layout {
  read_layout("turnout t\ntrack a b\njoin t.2 a.1 A-A\njoin a.2 t.3 A-B\njoin b.2 t.1 A-A")
}

const into_loop = Step { joint: 0, from: 0, to: 1 }
const out_of_loop = Step { joint: 1, from: 1, to: 0 }

test "a trip around a balloon loop reverses, in either direction and from any start" {
  expect confirm_reversing(balloon(), [into_loop, out_of_loop])
  expect confirm_reversing(balloon(), [
    Step { joint: 2, from: 2, to: 0 },
    Step { joint: 1, from: 0, to: 1 },
    Step { joint: 0, from: 1, to: 0 },
    Step { joint: 2, from: 0, to: 2 },
  ])
}

test "a path isn't reversing if it's empty, open or broken, or comes back on the same rail" {
  expect not confirm_reversing(balloon(), [])
  expect not confirm_reversing(balloon(), [out_of_loop])
  expect not confirm_reversing(balloon(), [into_loop, into_loop, out_of_loop])
  expect not confirm_reversing(balloon(), [Step { ..into_loop, joint: each(2, 3) }, out_of_loop])
  expect not confirm_reversing(balloon(), [into_loop, out_of_loop, into_loop, out_of_loop])
}
