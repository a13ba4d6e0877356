import random
import ./samples { add_run, random_layout, shorts }

// The forest copes with any choice, so a poor one wouldn't break a proof.
test "the closed joints are live and cause no short, and each other live joint would cause one" {
  for seed in 0..500 {
    layout = random_layout(seed, 14)
    is_live = layout.joint_ids().map(id => id != seed % 20)
    is_closed = choose_closed_joints(layout, is_live)
    expect not shorts(layout, id => is_closed[id])
    for joint in layout.joint_ids() {
      expect if is_live[joint] {
        is_closed[joint] != shorts(layout, id => is_closed[id] or id == joint)
      } else {
        not is_closed[joint]
      }
    }
  }
}

// Turnouts whose ends are paired off at random, by runs of up to five pieces. In random_layout the
// runs are too short and too few to need a second round of moves.
fn random_yard(seed: Int) -> Layout {
  var rng = random.new(seed), layout = Layout.new()
  for number in 0..2 * (1 + rng.below(8)) { layout.add_piece("t{number}", :turnout) }

  var ends = layout.open_ends()
  rng.shuffle(edit ends)
  for pair in ends.chunks(2) {
    add_run(edit layout, pair[0], pair[1], rng.below(6), rng.chance(0.5))
  }

  layout
}

test "clashes are moved until no move is left" {
  for seed in 0..1000 {
    layout = random_yard(seed)
    runs = Runs.of(layout)
    run_lengths = layout.joints.map(joint => runs.ending_at(layout, joint).size)
    is_live = layout.joints.map(_ => true)
    var is_closed = choose_closed_joints(layout, is_live)
    expect not move_clashes(layout, is_live, run_lengths, edit is_closed)
  }
}
