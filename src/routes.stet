// Where a train can drive without backing up, and how far it is. Current is another matter, since
// it takes every leg of a piece, whichever way that faces.
import ./layout { End, JointId, Kind, Layout }

// Whether a train that enters a piece at one of these ends can leave it at the other.
table has_way_through(kind: Kind, from: Int, to: Int) -> Bool {
  :track                 | 1      | 2      => true
  :track                 | 2      | 1      => true
  :turnout or :three_way | 1      | 2..=4  => true
  :turnout or :three_way | 2..=4  | 1      => true
  :slip                  | 1 or 2 | 3 or 4 => true
  :slip                  | 3 or 4 | 1 or 2 => true
  _                      | _      | _      => false
}

// How far it is from one joint to those that are near it. It's kept for each end, since the way on
// from a joint depends on which of its two pieces the train is entering.
pub type Distances { by_entry: Map<End, Size> }

// The length of the shortest route to this joint, or none if that's over the limit.
pub fn Distances.to(self, layout: Layout, id: JointId) -> Size? {
  joint = layout.joints[id]
  first = @by_entry.get(joint.first) else return @by_entry.get(joint.second)
  second = @by_entry.get(joint.second) else return first
  min(first, second)
}

// The train has come this far, and is about to enter a piece.
data Arrival { entry: End, distance: Size }

fn is_nearer(arrival: Arrival, other: Arrival) -> Bool { arrival.distance < other.distance }

// Drives both ways from a joint, as far as the limit, by Dijkstra's algorithm.
pub fn distances_from(layout: Layout, start: JointId, limit: Size) -> Distances {
  require layout.train is not none, start < layout.joints.size

  var by_entry = Map<End, Size>(), waiting = Heap<Arrival>()
  waiting.push(Arrival { entry: layout.joints[start].first, distance: 0 }, is_nearer)
  waiting.push(Arrival { entry: layout.joints[start].second, distance: 0 }, is_nearer)
  while waiting.pop(is_nearer) is some(arrival) {
    if by_entry.get(arrival.entry) is some(known) and known <= arrival.distance { continue }
    by_entry[arrival.entry] = arrival.distance

    // Only a buffer can lack a length, and there's no way through one.
    length = layout.pieces[arrival.entry.piece].length else continue
    distance = arrival.distance + length
    if distance > limit { continue }

    for entry in next_entries(layout, arrival.entry) {
      waiting.push(Arrival { entry, distance }, is_nearer)
    }
  }

  Distances { by_entry }
}

// The ends at which a train can enter the next piece, having entered this one at `entry`.
fn next_entries(layout: Layout, entry: End) -> List<End> {
  kind = layout.pieces[entry.piece].kind
  layout.ends_of(entry.piece).filter_map(exit => {
    if not has_way_through(kind, entry.number, exit.number) { return none }
    layout.joints[try layout.joint_at(exit)].end_across(exit)
  })
}
