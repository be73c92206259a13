import random
import ./geometry { Axis }
import ./layouts { Layout }
import ./samples { random_lot }

test "the score is that of the filled layout, whichever runs are the aisle's own" (
  seed: u32,
  axis: Axis,
) {
  var lot = random_lot(seed), rng = random.new(seed)
  runs = rows.bays(lot, rows.Pattern { axis, offset: 500 }).flat_map(bay => bay.runs)

  // A doorway at the back of a row is as near to the next row, which makes ties.
  if each(false, true) and edit lot.accessible is some(request) and rng.choice(runs) is some(run) {
    request.doorway = geometry.Point.oriented(axis, run.along.low + 500, run.across.low)
  }

  filled = ranking.score(lot, Layout { stalls: stalls.fill(lot, runs), aisles: [], aprons: [] })
  for high in 0..=runs.size {
    for low in 0..=high {
      expect Rivals(lot, runs[..low], runs[high..]).score(lot, runs[low..high]) == filled
    }
  }
}
