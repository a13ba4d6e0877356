import random
import ./generators { random_layout }
import ./reversing { agrees, confirm_reversing }

// The searches prefer joints that span the live track, so only this test makes a tree use others.
test "a clash at any live joint closes a reversing path, whichever joints are preferred" {
  var clashes = 0
  for seed in 0..500 {
    layout = random_layout(seed, 16)
    var rng = random.new(-seed)
    is_live = layout.joints.map(_ => rng.chance(0.9))
    trees = Forest.grow(layout, is_live, layout.joints.map(_ => rng.chance(0.5)))
    for id, joint in layout.joints {
      if not is_live[id] { continue }
      is_clash = not agrees(trees.polarity, joint)
      expect confirm_reversing(layout, trees.loop_through(layout, id)) == is_clash
      if is_clash { clashes += 1 }
    }
  }

  expect clashes > 300
}
