// Chooses the joints where the polarity is left to clash. Each becomes a conflict, and then the end
// of a section, so they're best at the ends of long runs. Safety doesn't depend on this choice.
import ./layout { Layout }
import ./runs { Runs }
import ./wiring { Wiring }

// Marks all of the live joints that can be closed without a short. The others are the clashes.
pub fn choose_closed_joints(layout: Layout, is_live: [Bool]) -> List<Bool> {
  runs = Runs.of(layout)
  run_lengths = layout.joints.map(joint => runs.ending_at(layout, joint).size)
  close_short_runs_first(layout, is_live, run_lengths)
}

// A reversing path clashes at the last of its joints to be closed, which ends its longest run.
fn close_short_runs_first(layout: Layout, is_live: [Bool], run_lengths: [Int]) -> List<Bool> {
  var is_closed = List.filled(layout.joints.size, false), wiring = Wiring.new()
  for id in List.filled_by(layout.joints.size, id => id).sorted_by(id => run_lengths[id]) {
    if is_live[id] and not wiring.clashes_at(layout.joints[id]) {
      wiring.connect(layout.joints[id])
      is_closed[id] = true
    }
  }

  is_closed
}
