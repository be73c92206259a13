import random
import ./geometry { Axis, Span }
import ./layouts { Layout }
import ./samples { plain_lot, random_lot, with_doorway }

test "the score is that of the filled layout, whichever runs are the aisle's own" (
  seed: u32,
  axis: Axis,
) {
  var lot = random_lot(seed), rng = random.new(seed)
  lot.min_group = each(1, 2, 4)
  runs = rows.row_aisles(lot, rows.Pattern { axis, offset: 500 }).flat_map(aisle => aisle.runs)

  // A doorway at the back of a row is as near to the next row, which makes ties.
  if each(false, true) and edit lot.accessible is some(request) and rng.choice(runs) is some(run) {
    request.doorway = geometry.Point.oriented(axis, run.along.low + 500, run.across.low)
  }

  filled = ranking.score(lot, Layout { stalls: stalls.fill(lot, runs), aisles: [], aprons: [] })
  expect score_of(lot, runs) == filled
  for high in 0..=runs.size {
    for low in 0..=high {
      expect Rivals(lot, runs[..low], runs[high..]).score(lot, runs[low..high]) == filled
    }
  }
}

test "an ordinary stall that's given up to get within the distance isn't counted" {
  lot = with_doorway(Lot { ..plain_lot(9000, 9000), stall_width: 300 }, 510, 0, 2, 100)
  run = Run {
    along: Span { low: 0, high: 1020 },
    across: Span { low: 0, high: 500 },
    front: :north,
  }

  expect Rivals(lot, [], []).score(lot, [run]).stalls == 2 and score_of(lot, [run]).stalls == 2
}
