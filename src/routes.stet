// Where a train can drive without backing up, and how far it is. Current is another matter, since
// it takes every leg of a piece, whichever way that faces.
part proofs/routes

import ./layout { End, Joint, JointId, Kind, Layout, is_end_of, is_joined_by }

// A train can drive from one joint to the other, through pieces whose lengths add up to this.
pub spec fn has_route(layout: Layout, from: Int, to: Int, length: Int) -> Bool {
  opaque
  layout.joints.get(to) is some(joint)
    and (reaches(layout, from, joint.first, length) or reaches(layout, from, joint.second, length))
}

spec fn reaches(layout: Layout, from: Int, entry: End, length: Int) -> Bool {
  any route: Route { is_route_to(layout, from, route.entries, entry, length) }
}

// An ordinary List has a largest size, and a route has none.
spec data Route { entries: List<End> }

spec fn is_route_to(layout: Layout, from: Int, route: [End], entry: End, length: Int) -> Bool {
  is_route(layout, from, route)
    and route[route.size - 1] == entry
    and length_of(layout, route) == length
}

// A route lists the end at which the train enters each piece. It may set out either way from its
// joint, and may pass through a piece more than once.
spec fn is_route(layout: Layout, from: Int, route: [End]) -> Bool {
  route.size > 0
    and layout.joints.get(from) is some(joint)
    and is_joined_by(joint, route[0])
    and every i in 1..route.size { leads_to(layout, route[i - 1], route[i]) }
}

spec fn leads_to(layout: Layout, entry: End, next: End) -> Bool {
  any joint in layout.joints {
    (can_drive(layout, entry, joint.first) and next == joint.second)
      or (can_drive(layout, entry, joint.second) and next == joint.first)
  }
}

spec fn can_drive(layout: Layout, entry: End, exit: End) -> Bool {
  is_end_of(layout.pieces, entry)
    and exit.piece == entry.piece
    and match layout.pieces[entry.piece].kind {
      :buffer => false
      :track => entry.number != exit.number
      :turnout | :three_way => (entry.number == 1) != (exit.number == 1)
      :slip => (entry.number <= 2) != (exit.number <= 2)
    }
}

// The total length of the pieces that the train has driven through, when it gets to the last end.
spec fn length_of(layout: Layout, route: [End]) -> Int {
  route[..max(route.size - 1, 0)].sum(entry => length_at(layout, entry))
}

spec fn length_at(layout: Layout, entry: End) -> Int {
  layout.pieces.get(entry.piece)?.length else 0
}

// Whether a train that enters a piece at one of these ends can leave it at the other.
table has_way_through(kind: Kind, from: Int, to: Int) -> Bool {
  :track                 | 1      | 2      => true
  :track                 | 2      | 1      => true
  :turnout or :three_way | 1      | 2..=4  => true
  :turnout or :three_way | 2..=4  | 1      => true
  :slip                  | 1 or 2 | 3 or 4 => true
  :slip                  | 3 or 4 | 1 or 2 => true
  _                      | _      | _      => false
}

// How far it is from one joint to those that are near it. It's kept for each end, since the way on
// from a joint depends on which of its two pieces the train is entering.
pub type Distances { by_entry: Map<End, Size> }

// The length of the shortest route to this joint, or none if that's over the limit.
pub fn Distances.to(self, joint: Joint) -> Size? {
  first = @by_entry.get(joint.first) else return @by_entry.get(joint.second)
  second = @by_entry.get(joint.second) else return first
  min(first, second)
}

// The train has come this far, and is about to enter a piece.
data Arrival { entry: End, distance: Size }

fn is_nearer(arrival: Arrival, other: Arrival) -> Bool { arrival.distance < other.distance }

// Drives both ways from a joint, as far as the limit, by Dijkstra's algorithm.
pub fn distances_from(layout: Layout, start: JointId, limit: Size) -> Distances {
  require layout.train is not none, start < layout.joints.size

  claim never panics
  claim terminates
  claim are_distances(layout, start, limit, result)

  var by_entry = Map<End, Size>(), waiting = Heap<Arrival>()
  joint = layout.joints[start]
  add_arrivals(edit waiting, [joint.first, joint.second], 0)
  proof search_begins(layout, start, limit, by_entry, waiting.items())
  while not waiting.is_empty() {
    decreases (room_to_improve(layout, limit, by_entry), waiting.size)
    invariant is_search(layout, start, limit, by_entry, waiting.items())

    spec before = by_entry
    spec waited = waiting.items()
    arrival = take_nearest(edit waiting)
    if by_entry.get(arrival.entry) is some(known) and known <= arrival.distance {
      proof skipping_is_harmless(layout, start, limit, by_entry, waited, arrival, waiting.items())
      continue
    }

    by_entry[arrival.entry] = arrival.distance
    drive_on(layout, limit, arrival, edit waiting)
    proof improvement_uses_room(layout, limit, before, by_entry, arrival)
    proof search_goes_on(layout, start, limit, before, waited, arrival, by_entry, waiting.items())
  }

  proof finished_search_is_right(layout, start, limit, by_entry)
  Distances { by_entry }
}

// Each distance is the length of a route, and no route within the limit is shorter, or is left out.
pub spec fn are_distances(layout: Layout, start: Int, limit: Int, distances: Distances) -> Bool {
  every id, joint in layout.joints {
    found = distances.to(joint)
    is_real = if found is some(distance) {
      distance <= limit and has_route(layout, start, id, distance)
    }

    is_real and every length: Int {
      if length <= limit and has_route(layout, start, id, length) {
        found is some(distance) and distance <= length
      }
    }
  }
}

fn take_nearest(edit waiting: Heap<Arrival>) -> Arrival {
  proved require not waiting.is_empty()

  claim never panics
  claim waiting.size < old waiting.size
  claim has_taken((old waiting).items(), result, waiting.items())

  waiting.pop(is_nearer) else panic("an arrival is waiting")
}

// Drives through the piece by each of its ways, unless that goes over the limit.
fn drive_on(layout: Layout, limit: Size, arrival: Arrival, edit waiting: Heap<Arrival>) {
  proved require layout.train is not none and is_end_of(layout.pieces, arrival.entry)

  claim never panics
  claim every other: Arrival {
    waiting.items().has(other)
      == ((old waiting).items().has(other) or follows(layout, limit, arrival, other))
  }

  // Only a buffer can lack a length, and there's no way through one.
  length = layout.pieces[arrival.entry.piece].length else return
  distance = arrival.distance + length
  if distance <= limit {
    add_arrivals(edit waiting, next_entries(layout, arrival.entry), distance)
  }
}

fn add_arrivals(edit waiting: Heap<Arrival>, entries: [End], distance: Size) {
  claim every arrival: Arrival {
    waiting.items().has(arrival)
      == ((old waiting).items().has(arrival)
        or (entries.has(arrival.entry) and arrival.distance == distance))
  }

  for entry in entries { waiting.push(Arrival { entry, distance }, is_nearer) }
}

// The ends at which a train can enter the next piece, having entered this one at `entry`.
fn next_entries(layout: Layout, entry: End) -> List<End> {
  proved require is_end_of(layout.pieces, entry)

  claim never panics
  claim every next: End { result.has(next) == leads_to(layout, entry, next) }

  kind = layout.pieces[entry.piece].kind
  layout.ends_of(entry.piece).filter_map(exit => {
    if not has_way_through(kind, entry.number, exit.number) { return none }
    layout.joints[try layout.joint_at(exit)].end_across(exit)
  })
}
