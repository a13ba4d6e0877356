import ./generators { random_layout, with_lengths }
import ./models { distances_by_model }
import ./reading { read_layout }
import ./samples { balloon_text }

fn distance(layout: Layout, from: (Str, Int), to: (Str, Int), limit: Size = 1000) -> Size? {
  joints = [from, to].map(((name, number)) => {
    piece = layout.find_piece(name) else panic("there's no such piece")
    layout.joint_at(End { piece, number }) else panic("that end is open")
  })

  distances_from(layout, joints[0], limit).to(layout.joints[joints[1]])
}

test "a train drives through each kind of piece by just the ways that it has" {
  (kind, count, ways) = each(
    ("track", 2, ["12"]),
    ("turnout", 3, ["12", "13"]),
    ("three_way", 4, ["12", "13", "14"]),
    ("slip", 4, ["13", "14", "23", "24"]),
  )
  var text = "{kind} p\nlength 7 p\ntrain 1\n"
  for number in 1..=count {
    text += "buffer b{number}\njoin p.{number} b{number}.1 A-A\n"
  }

  layout = read_layout(text)
  for from in 1..=count {
    for to in 1..=count {
      if from == to { continue }
      has_way = ways.has("{min(from, to)}{max(from, to)}")
      expect distance(layout, ("p", from), ("p", to)) == if has_way { 7 } else { none }
    }
  }
}

test "a train can't turn from one leg of a turnout to the other, and has to go around the loop" {
  layout = read_layout("{balloon_text}length 30 north bend south stem\nlength 20 fork\ntrain 1")
  expect distance(layout, ("fork", 2), ("fork", 3)) == 90
  expect distance(layout, ("fork", 2), ("fork", 3), limit: 90) == 90
  expect distance(layout, ("fork", 2), ("fork", 3), limit: 89) is none
}

test "a piece counts each time that the route passes through it" {
  layout = read_layout("""
    turnout points fork
    track loop
    buffer left right
    join left.1   points.2 A-A
    join right.1  points.3 A-A
    join points.1 fork.1   A-A
    join fork.2   loop.1   A-A
    join loop.2   fork.3   A-B
    length 100 loop left
    length 10 fork
    length 1 points
    train 1
    """)
  expect distance(layout, ("left", 1), ("right", 1)) == 122
}

test "the distances are those of the slow model, as far as the limit" {
  var near_count = 0, far_count = 0
  for seed in 0..400 {
    layout = with_lengths(random_layout(seed, 12), seed)
    limit = 1 + seed % 20
    for start, row in distances_by_model(layout) {
      distances = distances_from(layout, start, limit)
      for id, expected in row {
        is_near = expected is some(length) and length <= limit
        expect distances.to(layout.joints[id]) == if is_near { expected } else { none }
        if is_near { near_count += 1 } else { far_count += 1 }
      }
    }
  }

  expect near_count > 5000 and far_count > 5000
}
