import ./samples { random_layout, shorts }

// The forest copes with any choice, so a poor one wouldn't break a proof.
test "the closed joints are live and cause no short, and each other live joint would cause one" {
  for seed in 0..500 {
    layout = random_layout(seed, 14)
    is_live = layout.joint_ids().map(id => id != seed % 20)
    is_closed = choose_closed_joints(layout, is_live)
    expect not shorts(layout, id => is_closed[id])
    for joint in layout.joint_ids() {
      expect if is_live[joint] {
        is_closed[joint] != shorts(layout, id => is_closed[id] or id == joint)
      } else {
        not is_closed[joint]
      }
    }
  }
}
