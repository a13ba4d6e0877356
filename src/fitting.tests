import random
import ./generators { random_layout, with_lengths }
import ./models { bridges_by_model }
import ./reading { read_layout, read_plan }

// Each bridge in a ring of five pieces of track, a to e, whose lengths are all 10.
fn bridges_in_ring(names: Str, train: Int, plan: Str) -> List<Text> {
  joints = ["a.2 b.1", "b.2 c.1", "c.2 d.1", "d.2 e.1", "e.2 a.1"].map(ends => "join {ends} A-A\n")
  ring = read_layout("track {names}\n{joints.join("")}length 10 {names}\ntrain {train}")
  find_bridges(ring, read_plan(ring, plan)).map(bridge => {
    "{ring.end_name(bridge.first)} {ring.end_name(bridge.second)} {bridge.distance}"
  })
}

test "a section has to be longer than the train, and not just as long" {
  expect bridges_in_ring("a b c d e", 19, "section a b") == []
  expect bridges_in_ring("a b c d e", 20, "section a b") == ["a.1 b.2 20"]
}

test "a train can bridge a section's gaps from outside it, even through another section" {
  expect bridges_in_ring("a b c d e", 10, "section a b c d") == ["a.1 d.2 10"]
  expect bridges_in_ring("a b c d e", 10, "section a b c d\nsection e")
    == ["a.1 d.2 10", "e.1 e.2 10"]
}

test "a gap inside a section isn't one of its gaps" {
  expect bridges_in_ring("a b c d e", 19, "section a b\ngap a.1 a.2 b.2") == []
}

test "the ends, the ties and the bridges go by the order of the pieces, and then by end number" {
  expect bridges_in_ring("b a c d e", 20, "section a b") == ["b.2 a.1 20"]
  expect bridges_in_ring("a b c d e", 20, "section a c") == ["a.1 a.2 10"]
  expect bridges_in_ring("c b a d e", 20, "section a c") == ["c.1 c.2 10"]
  expect bridges_in_ring("b d a c e", 20, "section a b c\nsection d")
    == ["d.1 d.2 10", "a.1 c.2 20"]
}

test "without a train, every section fits" {
  layout = read_layout("track a b\njoin a.1 b.1 A-A\njoin a.2 b.2 A-B\nlength 1 a b")
  expect find_bridges(layout, read_plan(layout, "section a")).is_empty()
}

test "the bridges are those of the slow model" {
  var bridge_count = 0, fitting_count = 0
  for seed in 0..1500 {
    layout = with_lengths(random_layout(seed, 12), seed)
    var rng = random.new(-seed), plan = Plan {}
    for piece in 0..layout.pieces.size {
      if rng.chance(0.5) { plan.section_of[piece] = rng.below(3) }
    }

    bridges = find_bridges(layout, plan)
    expect bridges == bridges_by_model(layout, plan)
    bridge_count += bridges.size
    fitting_count += plan.sections(layout).size - bridges.size
  }

  expect bridge_count > 500 and fitting_count > 500
}
