import random
import ./generators { random_layout }
import ./helpers { plan_with }
import ./models { is_safe_by_model }
import ./samples { balloon, oval, wye }

// In the balloon, the loop is pieces 2 to 4, and joints 2 and 5 are at its ends.
test "a balloon loop needs a section with a gap at each end" {
  expect find_faults(balloon(), plan_with(Set.of([2, 5]), [[2, 3, 4]])).is_empty()
  expect find_faults(balloon(), plan_with(Set.of([2]), [[2, 3, 4]])) == [:missing_gap(5)]
  expect find_faults(balloon(), Plan {}) is [:short(_)]
  expect find_faults(balloon(), plan_with(Set.of([2]), [])) is [:unswitched(_)]
  expect find_faults(balloon(), plan_with(Set.of([2, 5]), [])) is [:unswitched(_)]
}

test "a section can't hold a whole reversing path" {
  expect find_faults(balloon(), plan_with(Set.of([1]), [[2, 3, 4, 5]])) is [:short(_)]
  expect find_faults(balloon(), plan_with(Set.of([1, 3]), [[2, 3, 4, 5]])) is [:unswitched(_)]
}

// The wye's apex is piece 2. Joints 3 and 6 lead to its legs, and joint 7 to the tail, 7 and 8.
test "a branch in a section has to be gapped too, or else be part of it" {
  expect find_faults(wye(), plan_with(Set.of([3, 6]), [[2]])) == [:missing_gap(7)]
  expect find_faults(wye(), plan_with(Set.of([3, 6, 7]), [[2]])).is_empty()
  expect find_faults(wye(), plan_with(Set.of([3, 6]), [[2, 7, 8]])).is_empty()
}

test "gaps that aren't needed do no harm" {
  expect find_faults(oval(), plan_with(Set.of([0, 5]), [])).is_empty()
}

test "a plan passes just if its sections are cut off, and nothing shorts with a train on it" {
  var passed = 0
  for seed in 0..2000 {
    layout = random_layout(seed, 8)
    var rng = random.new(-seed), plan = Plan {}
    zones = layout.pieces.map(_ => rng.below(3))
    for piece, zone in zones {
      if zone > 0 { plan.section_of[piece] = zone }
    }

    is_inner = layout.joints.map(joint => zones[joint.first.piece] == zones[joint.second.piece])
    for id, inner in is_inner {
      if rng.chance(if inner { 0.2 } else { 0.9 }) { plan.gaps.add(id) }
    }

    should_pass = is_safe_by_model(layout, plan)
    expect find_faults(layout, plan).is_empty() == should_pass
    if should_pass { passed += 1 }
  }

  expect 500 < passed < 1500
}
