part of routes

// The search is right in whatever order it takes the arrivals, so nothing here mentions the heap's.

spec fn is_reached(layout: Layout, start: Int, limit: Int, entry: End, distance: Int) -> Bool {
  distance <= limit
    and reaches(layout, start, entry, distance)
    and any joint in layout.joints { is_joined_by(joint, entry) }
}

spec fn are_reached(
  layout: Layout,
  start: Int,
  limit: Int,
  by_entry: Map<End, Size>,
  waiting: [Arrival],
) -> Bool {
  (every entry, distance in by_entry { is_reached(layout, start, limit, entry, distance) })
    and every arrival in waiting {
      is_reached(layout, start, limit, arrival.entry, arrival.distance)
    }
}

// The search has come to this end in no more than this distance, or is waiting to.
spec fn is_covered(by_entry: Map<End, Size>, waiting: [Arrival], entry: End, length: Int) -> Bool {
  (by_entry.get(entry) is some(known) and known <= length)
    or any arrival in waiting { arrival.entry == entry and arrival.distance <= length }
}

spec fn has_started(
  layout: Layout,
  start: Int,
  by_entry: Map<End, Size>,
  waiting: [Arrival],
) -> Bool {
  layout.joints.get(start) is some(joint)
    and is_covered(by_entry, waiting, joint.first, 0)
    and is_covered(by_entry, waiting, joint.second, 0)
}

spec fn are_followed(
  layout: Layout,
  limit: Int,
  by_entry: Map<End, Size>,
  waiting: [Arrival],
) -> Bool {
  every entry: End, next: End {
    if by_entry.get(entry) is some(distance)
        and leads_to(layout, entry, next)
        and distance + length_at(layout, entry) <= limit {
      is_covered(by_entry, waiting, next, distance + length_at(layout, entry))
    }
  }
}

spec fn is_search(
  layout: Layout,
  start: Int,
  limit: Int,
  by_entry: Map<End, Size>,
  waiting: [Arrival],
) -> Bool {
  are_reached(layout, start, limit, by_entry, waiting)
    and has_started(layout, start, by_entry, waiting)
    and are_followed(layout, limit, by_entry, waiting)
}

spec fn has_improved(before: Map<End, Size>, arrival: Arrival, after: Map<End, Size>) -> Bool {
  not (before.get(arrival.entry) is some(known) and known <= arrival.distance)
    and every entry: End {
      after.get(entry) == if entry == arrival.entry { arrival.distance } else { before.get(entry) }
    }
}

spec fn room_at(limit: Int, by_entry: Map<End, Size>, joint: Joint) -> Int {
  (by_entry.get(joint.first) else limit + 1) + (by_entry.get(joint.second) else limit + 1)
}

spec fn room_to_improve(layout: Layout, limit: Int, by_entry: Map<End, Size>) -> Int {
  layout.joints.sum(joint => room_at(limit, by_entry, joint))
}

proof fn improvement_uses_room(
  layout: Layout,
  limit: Int,
  before: Map<End, Size>,
  after: Map<End, Size>,
  arrival: Arrival,
) {
  require any joint in layout.joints { is_joined_by(joint, arrival.entry) }
  require arrival.distance <= limit, has_improved(before, arrival, after)
  claim 0 <= room_to_improve(layout, limit, after) < room_to_improve(layout, limit, before)
}

proof fn route_reaches(layout: Layout, start: Int, route: Route, entry: End, length: Int) {
  require is_route_to(layout, start, route.entries, entry, length)
  claim reaches(layout, start, entry, length)
}

proof fn search_begins(
  layout: Layout,
  start: JointId,
  limit: Size,
  by_entry: Map<End, Size>,
  waiting: [Arrival],
) {
  require start < layout.joints.size, by_entry.is_empty()
  require every arrival: Arrival {
    waiting.has(arrival)
      == (is_joined_by(layout.joints[start], arrival.entry) and arrival.distance == 0)
  }

  claim is_search(layout, start, limit, by_entry, waiting)

  joint = layout.joints[start]
  route_reaches(layout, start, Route { entries: [joint.first] }, joint.first, 0)
  route_reaches(layout, start, Route { entries: [joint.second] }, joint.second, 0)
  prove waiting.has(Arrival { entry: joint.first, distance: 0 })
  prove waiting.has(Arrival { entry: joint.second, distance: 0 })
}

spec fn has_taken(before: [Arrival], taken: Arrival, after: [Arrival]) -> Bool {
  every arrival: Arrival {
    before.has(arrival) == (after.has(arrival) or arrival == taken)
  }
}

spec fn follows(layout: Layout, limit: Int, arrival: Arrival, next: Arrival) -> Bool {
  leads_to(layout, arrival.entry, next.entry)
    and next.distance == arrival.distance + length_at(layout, arrival.entry)
    and next.distance <= limit
}

proof fn skipping_is_harmless(
  layout: Layout,
  start: Int,
  limit: Int,
  by_entry: Map<End, Size>,
  waited: [Arrival],
  arrival: Arrival,
  waiting: [Arrival],
) {
  require is_search(layout, start, limit, by_entry, waited), has_taken(waited, arrival, waiting)
  require by_entry.get(arrival.entry) is some(known) and known <= arrival.distance
  claim is_search(layout, start, limit, by_entry, waiting)

  prove every entry: End, length: Int {
    if is_covered(by_entry, waited, entry, length) { is_covered(by_entry, waiting, entry, length) }
  }
}

proof fn search_goes_on(
  layout: Layout,
  start: Int,
  limit: Size,
  before: Map<End, Size>,
  waited: [Arrival],
  arrival: Arrival,
  by_entry: Map<End, Size>,
  waiting: [Arrival],
) {
  require is_search(layout, start, limit, before, waited), waited.has(arrival)
  require has_improved(before, arrival, by_entry)
  require every other: Arrival {
    if waiting.has(other) { waited.has(other) or follows(layout, limit, arrival, other) }
  }

  require every other: Arrival {
    if (waited.has(other) and other != arrival) or follows(layout, limit, arrival, other) {
      waiting.has(other)
    }
  }

  claim is_search(layout, start, limit, by_entry, waiting)

  prove every other in waiting {
    is_reached(layout, start, limit, other.entry, other.distance)
  } by {
    if not waited.has(other) { route_goes_on(layout, start, limit, arrival, other) }
  }

  prove are_reached(layout, start, limit, by_entry, waiting)
  prove every entry: End, length: Int {
    if is_covered(before, waited, entry, length) { is_covered(by_entry, waiting, entry, length) }
  }

  spec further = arrival.distance + length_at(layout, arrival.entry)
  prove every next: End {
    if leads_to(layout, arrival.entry, next) and further <= limit {
      is_covered(by_entry, waiting, next, further)
    }
  } by {
    prove waiting.has(Arrival { entry: next, distance: further })
  }
}

proof fn route_goes_on(layout: Layout, start: Int, limit: Int, arrival: Arrival, next: Arrival) {
  require reaches(layout, start, arrival.entry, arrival.distance),
    follows(layout, limit, arrival, next)
  claim is_reached(layout, start, limit, next.entry, next.distance)

  prove every route: Route {
    if is_route_to(layout, start, route.entries, arrival.entry, arrival.distance) {
      reaches(layout, start, next.entry, next.distance)
    }
  } by {
    longer = Route { entries: route.entries + [next.entry] }
    route_reaches(layout, start, longer, next.entry, next.distance)
  }
}

proof fn finished_search_is_right(
  layout: Layout,
  start: Int,
  limit: Int,
  by_entry: Map<End, Size>,
) {
  require is_search(layout, start, limit, by_entry, [])
  claim are_distances(layout, start, limit, Distances { by_entry })

  prove every route: Route, entry: End, length: Int {
    if is_route_to(layout, start, route.entries, entry, length) and length <= limit {
      is_covered(by_entry, [], entry, length)
    }
  } by {
    no_route_is_shorter(layout, start, limit, by_entry, route.entries)
  }
}

proof fn no_route_is_shorter(
  layout: Layout,
  start: Int,
  limit: Int,
  by_entry: Map<End, Size>,
  route: [End],
) {
  require has_started(layout, start, by_entry, []), are_followed(layout, limit, by_entry, [])
  require is_route(layout, start, route), length_of(layout, route) <= limit
  claim is_covered(by_entry, [], route[route.size - 1], length_of(layout, route))

  if route.size > 1 {
    earlier = route[..route.size - 1]

    // The route is a shorter one and one more piece, which the search has driven through too.
    prove length_of(layout, route)
      == length_of(layout, earlier) + length_at(layout, route[route.size - 2])
    no_route_is_shorter(layout, start, limit, by_entry, earlier)
  }
}
