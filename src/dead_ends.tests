import ./audit
import ./geometry { Axis, Rect }
import ./planner
import ./rows { Pattern }
import ./samples {
  drawn_pattern, expect_each_turning_bay_is_needed, plain_lot, random_lot, rect, tree,
  with_circulation, with_doorway,
}
import ./trials

// One row along y = 600 to 1100, with its aisle straight in from the west.
fn single_row(length: Int) -> Lot { plain_lot(length, 1100, [((0, 0), (0, 600))]) }

// The plan's count of stalls, and its turning bays.
fn outcome(lot: Lot, limit: lots.Distance) -> (Int, List<Rect>) {
  layout = planner.plan(with_circulation(lot, limit)).layout
  (layout.stalls.size, layout.turning_bays.map(bay => bay.area))
}

test "a dead end that's just at the limit is left alone, and then loses a stall" {
  expect outcome(single_row(3100), 2400) == (12, [])
  expect outcome(single_row(3100), 2399) == (11, [])
}

test "a turning bay is taken once it saves a stall" {
  expect outcome(single_row(3100), each(0, 1899)) == (10, [rect(2500, 600, 3100, 1100)])
}

test "a turning bay wins a tie, in the south or west row" {
  expect outcome(plain_lot(3100, 1600), 2399) == (22, [rect(2500, 0, 3100, 500)])

  upright = plain_lot(1600, 3100, [((500, 3100), (1100, 3100))])
  expect outcome(upright, 2250) == (22, [rect(0, 0, 500, 600)])
}

test "a turning bay isn't kept if the same stalls keep the limit without it" {
  expect outcome(single_row(3100), 1900) == (10, [])
}

test "a turning bay stands short of the end, where it costs fewer stalls" {
  // Only the north row's first run has room to spare.
  lot = Lot { ..plain_lot(5000, 1600), obstacles: [tree(4175, 1400, 75)] }
  expect outcome(lot, 900) == (37, [rect(3500, 1100, 4100, 1600)])
}

test "a row that's cut at its low end is filled from the cut" {
  lot = plain_lot(3100, 1100, [((3100, 0), (3100, 600))])
  placed = planner.plan(with_circulation(lot, 2450)).layout.stalls
  expect placed.size == 12 and placed[0].area == rect(50, 600, 300, 1100)
}

test "every layout keeps the limit, and needs each of its turning bays" (
  seed: u32,
  axis: Axis,
  offset: u16,
) {
  limit = each(0, 700)
  lot = with_circulation(Lot { ..random_lot(seed), min_group: each(1, 3) }, limit)
  layout = trials.lay_out(lot, drawn_pattern(axis, offset))
  expect audit.find_fault(lot, layout) is none
  expect_each_turning_bay_is_needed(lot, layout)
}

test "a limit that no dead end passes changes nothing" (seed: u32, axis: Axis) {
  lot = random_lot(seed)
  pattern = Pattern { axis, offset: 500 }
  expect trials.lay_out(with_circulation(lot, 100_000_000), pattern) == trials.lay_out(lot, pattern)
}

test "the winner gains a stall from a place that the quick search misses" {
  lot = with_circulation(with_doorway(plain_lot(3000, 1600), 3000, 0, 3), 500)
  plan = planner.plan(lot)
  expect trials.best_layout(lot, plan.pattern).stalls.size == 19 and plan.layout.stalls.size == 20
}

test "a stall that's left out needs no turning bay" {
  // The last stall in each row is past the limit, and alone behind a post.
  posts: List<lots.Obstacle> = [tree(2675, 250, 75), tree(2675, 1350, 75)]
  lot = Lot { ..plain_lot(3000, 1600), obstacles: posts, min_group: 2 }
  expect outcome(lot, 1900) == (20, [])
}

test "a turning bay stands where it leaves no group too small" {
  // Beyond the post there's room for five stalls, or for three and a bay. The limit allows two.
  lot = Lot { ..single_row(3400), obstacles: [tree(2025, 850, 25)] }
  expect outcome(Lot { ..lot, min_group: 3 }, 2199) == (11, [rect(2800, 600, 3400, 1100)])
  expect outcome(Lot { ..lot, min_group: 4 }, 2199) == (10, [rect(1400, 600, 2000, 1100)])
}
