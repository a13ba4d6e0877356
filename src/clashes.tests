import random
import ./generators { add_run, random_layout }
import ./layout { End }
import ./models { shorts }

// The forest copes with any choice, so a poor one wouldn't break a proof.
test "the closed joints are live and cause no short, and each other live joint would cause one" {
  for seed in 0..500 {
    layout = random_layout(seed, 14)
    is_live = layout.joint_ids().map(id => id != seed % 20)
    is_closed = choose_closed_joints(layout, is_live)
    expect not shorts(layout, id => is_closed[id])
    for joint in layout.joint_ids() {
      expect if is_live[joint] {
        is_closed[joint] != shorts(layout, id => is_closed[id] or id == joint)
      } else {
        not is_closed[joint]
      }
    }
  }
}

// Turnouts whose ends are paired off at random, by runs of up to five pieces. In random_layout the
// runs are too short and too few to need a second round of moves.
fn random_yard(seed: Int) -> Layout {
  var rng = random.new(seed), layout = Layout.new()
  for number in 0..2 * (1 + rng.below(8)) { layout.add_piece("t{number}", :turnout) }

  var ends = layout.open_ends()
  rng.shuffle(edit ends)
  for pair in ends.chunks(2) {
    add_run(edit layout, pair[0], pair[1], rng.below(6), rng.chance(0.5))
  }

  layout
}

fn run_lengths_of(layout: Layout) -> List<Int> {
  runs = Runs.of(layout)
  layout.joints.map(joint => runs.ending_at(layout, joint).size)
}

test "clashes are moved until no move is left" {
  for seed in 0..1000 {
    layout = random_yard(seed)
    run_lengths = run_lengths_of(layout)
    is_live = layout.joints.map(_ => true)
    var is_closed = choose_closed_joints(layout, is_live)
    expect not move_clashes(layout, is_live, run_lengths, edit is_closed)
  }
}

// Two tracks side by side, with 200 links between them. The lengths and crossings follow a short
// pattern, since it's ties that make one move wait for the next.
fn repeating_ladder(seed: Int) -> Layout {
  var rng = random.new(seed), layout = Layout.new()
  pattern = List.filled_by(1 + rng.below(4), _ => (1 + rng.below(2), rng.chance(0.5)))
  for number in 0..400 { layout.add_piece("t{number}", :turnout) }
  for piece in 0..398 {
    add_run(edit layout, End { piece, number: 2 }, End { piece: piece + 2, number: 1 }, 1, false)
  }

  for link in 0..200 {
    (length, is_crossed) = pattern[link % pattern.size]
    (up, down) = (End { piece: 2 * link, number: 3 }, End { piece: 2 * link + 1, number: 3 })
    add_run(edit layout, up, down, length, is_crossed)
  }

  layout
}

// Each round goes over the whole layout, so their number mustn't grow with its size.
test "a long layout takes only a few rounds of moves" {
  for seed in 0..40 {
    layout = repeating_ladder(seed)
    run_lengths = run_lengths_of(layout)
    is_live = layout.joints.map(_ => true)
    for order in [layout.joint_ids(), layout.joint_ids().reversed()] {
      var is_closed = layout.joints.map(_ => false), wiring = Wiring.new(), rounds = 0
      for id in order { is_closed[id] = wiring.try_connect(layout.joints[id]) }
      while move_clashes(layout, is_live, run_lengths, edit is_closed) { rounds += 1 }
      expect rounds <= 10
    }
  }
}
