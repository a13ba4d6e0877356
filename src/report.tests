import random
import ./checking { find_faults }
import ./conflicts { find_conflicts }
import ./generators { random_layout, with_lengths }
import ./helpers { no_train, section_names }
import ./layout { End }
import ./models { is_safe_by_model }
import ./proposing { propose }
import ./reading { read_plan }

test "a printed proposal reads back as the same plan" {
  for seed in 0..500 {
    layout = random_layout(seed, 16)
    plan = propose(layout) catch _incurable { continue }
    reread = read_plan(layout, proposal(layout, plan))
    expect reread.gaps == plan.gaps and reread.sections(layout) == plan.sections(layout)
  }
}

test "with a train, a printed proposal passes the check, or gets just the lines that it warned of" {
  var passed_count = 0, warned_count = 0
  for seed in 0..2000 {
    layout = with_lengths(random_layout(seed, 14), seed)
    text = proposal(layout, propose(layout)) catch e {
      TooShort(error) = e else continue
      short_proposal(layout, error)
    }

    plan = read_plan(layout, text)
    warnings = text.lines().filter(line => line.starts_with("# Too short"))
    faults = find_faults(layout, plan).map(fault => "# {describe_fault(layout, plan, fault)}")
    expect faults.join("\n") == warnings.join("\n")
    if not faults.is_empty() { warned_count += 1 } else if plan != Plan {} { passed_count += 1 }
  }

  expect passed_count > 100 and warned_count > 100
}

// The last line of every answer, worked out from the joints alone.
fn open_ends_line(layout: Layout) -> Text {
  joined = layout.joints.flat_map(joint => [joint.first, joint.second])
  var names = List<Text>()
  for id, piece in layout.pieces {
    for number in 1..=piece.kind.end_count {
      if not joined.has(End { piece: id, number }) { names.push("{piece.name}.{number}") }
    }
  }

  if names.is_empty() { "" } else { "Nothing is joined to {names.join(", ")}.\n" }
}

test "an answer has a line for each conflict or fault, and then the open ends" {
  var most_faults = 0
  for seed in 0..500 {
    layout = random_layout(seed, 16)
    found = find_conflicts(layout)
    if found.is_empty() { continue }

    ending = open_ends_line(layout)
    paths = found.map(conflict => {
      names = conflict.path.map(step => "p{step.from}")
      "{names.join(" > ")} > {names[0]}"
    })

    expect conflicts(layout, found) == paths.map(line => "Conflict: {line}\n").join("") + ending

    faults = find_faults(layout, Plan {})
    expect verdict(layout, Plan {}, faults)
      == paths.map(line => "Short, with no gap on it: {line}\n").join("") + ending
    most_faults = max(most_faults, faults.size)
  }

  expect most_faults > 3
}

test "a verdict says that a plan is safe just if it is, and then lists its sections in full" {
  var passed = 0
  for seed in 0..1000 {
    layout = random_layout(seed, 12)
    var rng = random.new(-seed), plan = Plan {}
    for piece in 0..layout.pieces.size {
      if rng.chance(0.7) { plan.section_of[piece] = rng.below(2) }
    }

    plan.gaps = Set.of(layout.joint_ids().filter(_ => rng.chance(0.8)))
    faults = find_faults(layout, plan)
    text = verdict(layout, plan, faults)
    if is_safe_by_model(layout, plan) {
      switches = section_names(layout, plan).map(names => "Switch the polarity of: {names}\n")
      remark = if switches.is_empty() { "" } else { no_train }
      expect text == "The plan is safe.\n{switches.join("")}{remark}{open_ends_line(layout)}"
      passed += 1
    } else {
      expect not text.contains("safe")
      expect text.count("\n") == faults.size + open_ends_line(layout).count("\n")
    }
  }

  expect 200 < passed < 800
}
