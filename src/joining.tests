import random
import ./audit
import ./planner
import ./rows { Pattern }
import ./samples {
  drawn_pattern, plain_lot, random_lot, rect, shed, tree, with_circulation, with_doorway,
}
import ./trials

const flush = Pattern { axis: :x, offset: 500 }

// Row aisles whose rows lie back to back, each with its own entrance from the west.
fn stacked_aisles(length: Int, count: Size) -> Lot {
  gates = List.filled_by(count, i => ((0, 1600 * i + 500), (0, 1600 * i + 1100)))
  lot = plain_lot(length, 1600 * count, gates)
  with_circulation(lot, join_entrances: true)
}

fn cross_aisles(layout: Layout) -> List<Rect> {
  layout.aisles.filter(aisle => aisle.kind is :cross).map(aisle => aisle.area)
}

test "each join costs two stalls in each row that it crosses, and not three" {
  count = each(1..=4)
  lot = stacked_aisles(3100, count)
  score = ranking.score(lot, trials.lay_out(lot, flush))
  expect score.parts == 1 and score.stalls == 24 * count - 4 * (count - 1)
}

test "parts are joined through a gap just when it's an aisle wide" (seed: u32, axis: Axis) {
  var lot = stacked_aisles(4000, 2), rng = random.new(seed)
  left = 1 + rng.below(3000)
  width = each(599, 600, 601 + rng.below(100))
  for (low, high) in [(0, left), (left + width, 4000)] {
    lot.obstacles.push(shed([(low, 1590), (high, 1590), (high, 1610), (low, 1610)]))
  }

  layout = trials.lay_out(lot, Pattern { axis, offset: rng.below(1600) })
  expect ranking.score(lot, layout).parts == if width >= 600 { 1 } else { 2 }
}

test "a join goes around the accessible stalls, wherever the doorway is" {
  lot = with_doorway(stacked_aisles(3100, 2), 250 * each(0..=12), 1600, 2, max_distance: 10)
  score = ranking.score(lot, trials.lay_out(lot, flush))
  expect score.accessible == 2 and score.parts == 1
}

test "parts stay apart if the only way is over an accessible stall" {
  var lot = with_doorway(stacked_aisles(3100, 2), 3100, 1600, 1, max_distance: 10)
  lot.obstacles.push(shed([(0, 1100), (2500, 1100), (2500, 2100), (0, 2100)]))
  score = ranking.score(lot, planner.plan(lot).layout)
  expect score.accessible == 1 and score.parts == 2
}

test "a join goes to the far end, where it saves two turning bays" {
  lot = with_circulation(stacked_aisles(5100, 2), 0, join_entrances: true)
  layout = trials.lay_out(lot, flush)
  expect cross_aisles(layout) == [rect(4500, 500, 5100, 2700)]
  expect layout.stalls.size == 76 and layout.turning_bays.is_empty()
}

test "a join opens a row aisle on its way that wasn't worth a cross aisle alone" {
  // The middle row aisle is a neck, with room for the join and one stall.
  var lot = stacked_aisles(3000, 3)
  lot.obstacles.push(shed([
    (0, 1600),
    (2150, 1600),
    (2150, 2700),
    (2400, 2700),
    (2400, 3200),
    (0, 3200),
  ]))
  expect trials.lay_out(lot.without_joining(), flush).aisles.size == 2

  layout = trials.lay_out(lot, flush)
  expect layout.aisles.count(aisle => aisle.kind is :row) == 3 and layout.stalls.size == 48 - 6 + 1
}

test "joining passes the audit, and keeps every entrance and accessible stall" (
  seed: u32,
  axis: Axis,
  offset: u16,
) {
  limit: lots.Distance? = each(none, 500)
  lot = with_circulation(
    Lot { ..random_lot(seed), min_group: each(1, 3) },
    limit,
    join_entrances: true,
  )
  pattern = drawn_pattern(axis, offset)
  apart = trials.lay_out(with_circulation(lot, limit), pattern)
  layout = trials.lay_out(lot, pattern)
  expect audit.find_fault(lot, layout) is none
  expect layout.aprons == apart.aprons and layout.accessible_count() >= apart.accessible_count()
}

test "a join goes around the neighbors that an accessible stall needs" {
  // The lot has no middle row aisle, so there's no way straight across to a next aisle.
  var lot = with_doorway(stacked_aisles(3100, 3), 250 * each(0..=12), 1600, 1, max_distance: 10)
  _ = lot.entrances.remove(1)
  lot.obstacles = [600, 1500, 2400].map(x => tree(x, 2400, 1))
  lot.min_group = each(2..=4)
  score = ranking.score(lot, trials.lay_out(lot, flush))
  expect score.accessible == 1 and score.parts == 1
}
