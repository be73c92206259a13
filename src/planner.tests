import random
import ./geometry { Axis, Point, Rect, Span }
import ./lot_files { LotFile, rectangle }
import ./lots { AccessibleRequest, Length, Obstacle }
import ./rows { Pattern }
import ./samples {
  flipped, lot_of, plain_lot, random_lot, shed, tree, with_circulation, with_doorway,
}
import ./stalls

fn stall_count(lot: Lot) -> Int { plan(lot).layout.stalls.size }

test "a lot that's one aisle deep is filled" {
  expect stall_count(plain_lot(2500, 1600)) == 20
  expect stall_count(plain_lot(2499, 1600)) == 18
}

test "a second row aisle costs a cross aisle through two rows" {
  // Four rows of 40, and 600 takes three stalls from each of the middle two.
  expect stall_count(plain_lot(10_000, 3200)) == 154
}

test "rows run whichever way holds more" {
  best = plan(plain_lot(1600, 5100))
  expect best.pattern == Pattern { axis: :y, offset: 500 }
  expect best.layout.stalls.size == 20 + 18
}

test "the offset moves an aisle out of a lamp post's way" {
  lot = Lot { ..plain_lot(5000, 1800), obstacles: [tree(2100, 600, 20)] }
  expect plan(lot).pattern == Pattern { axis: :x, offset: 650 }
}

test "stalls that no car can reach aren't counted" {
  wall = shed([(1000, 0), (1010, 0), (1010, 1001), (1000, 1001)])
  expect stall_count(Lot { ..plain_lot(9000, 1600), obstacles: [wall] }) == 8
  expect stall_count(Lot { ..plain_lot(9000, 1600), obstacles: [tree(0, 800, 20)] }) == 0
}

test "an entrance is open if a driveway fits between its bollards" {
  // They're 610 apart, for an aisle of 600.
  open = plain_lot(5000, 1600, [((1000, 0), (2000, 0))])
  lot = Lot { ..open, obstacles: [tree(1193, 50, 20), tree(1843, 50, 20)] }
  expect stall_count(lot) == 20 + 4 + 12
}

test "a wide entrance does as well as its first or last place with room would alone" (
  seed: u32,
  axis: Axis,
  is_listed_first: Bool,
) {
  // The lot is one aisle deep, so that no luck in routing comes into it. A wall may cut it in two.
  var rng = random.new(seed)
  is_flipped = axis is :y
  length = 2600 + rng.below(1000)
  gate = Span.starting_at(rng.below(1000), 601 + rng.below(1000))
  wall = Span.starting_at(rng.below(2 * length), 20)
  side = 1600 * rng.below(2)
  other = rng.below(length - 600)

  var gates = [
    ((gate.low, side), (gate.high, side)),
    ((other, 1600 - side), (other + 600, 1600 - side)),
  ].map(((from, to)) => (flipped(from, is_flipped), flipped(to, is_flipped)))
  if is_listed_first { gates.truncate(1 + rng.below(2)) } else { gates.reverse() }
  open = lot_of(rectangle(length, 1600).map(corner => flipped(corner, is_flipped)), gates)

  (x, y) = flipped((gate.low - 300 + rng.below(gate.length() + 600), side), is_flipped)
  var lot = with_doorway(open, x, y, rng.below(4), Length.of(100 + rng.below(600)))
  ground = Rect.oriented(axis, wall, Span.starting_at(0, 1600))
  lot.obstacles.push(Obstacle { name: "wall", shape: :polygon(ground.outline()) })
  lot.step = 800
  best = ranking.score(lot, plan(lot).layout)

  places = List
    .filled_by(gate.length() - 599, i => Span.starting_at(gate.low + i, 600))
    .filter(place => not place.overlaps(wall))
  for place in places.first_items(1) + places.last_items(1) {
    var narrowed = copy lot
    narrowed.entrances[if is_listed_first { 0 } else { 1 }].posts =
      Rect.oriented(axis, place, Span.starting_at(side, 0))
    expect not ranking.score(lot, lay_out(narrowed, Pattern { axis, offset: 500 })).beats(best)
  }
}

test "the stalls behind a fence are reached by its gate" {
  // The gate is 620 wide. There are 40 stalls on this side of it.
  west = shed([(0, 1600), (2013, 1600), (2013, 1700), (0, 1700)])
  east = shed([(2633, 1600), (5000, 1600), (5000, 1700), (2633, 1700)])
  expect stall_count(Lot { ..plain_lot(5000, 4900), obstacles: [west, east] }) == 91
}

test "a lot with no room for a stall has none" {
  expect stall_count(lot_of([(0, 0), (700, 0), (700, each(1, 700))], [((0, 0), (700, 0))])) == 0
}

test "a layout with the accessible stalls beats a fuller one without them" {
  // The fullest layout has its aisle at the doorway, so no stall is within a meter of it.
  lot = with_doorway(plain_lot(5000, 1600), 5000, 800, 1, max_distance: 100)
  fullest = lay_out(lot, Pattern { axis: :x, offset: 500 })
  best = plan(lot).layout
  expect fullest.accessible_count() == 0 and best.accessible_count() == 1
  expect best.stalls.size < fullest.stalls.size
}

test "a request that only such a detour meets is met" {
  wall = shed([(150, 120), (210, 150), (210, 151)])
  file = LotFile {
    boundary: rectangle(210, 320),
    entrances: [lot_files.gate((191, 320), (41, 320)), lot_files.gate((210, 170), (210, 320))],
    stall_width: 50,
    stall_depth: 50,
    aisle_width: 60,
    step: 10,
  }

  open = Lot { ..lots.parse(file.text()), obstacles: [tree(90, 50, 22), tree(90, 60, 20), wall] }

  // A lot file can't ask for stalls this narrow, but the planner can place them.
  request = AccessibleRequest {
    count: 5,
    width: 27,
    doorway: Point { x: 191, y: 320 },
    max_distance: 96,
  }

  best = plan(Lot { ..open, stall_width: 20, accessible: request }).layout
  expect best.accessible_count() == 5 and best.aprons.size == 2
}

test "if the request can't be met, the layout that comes closest wins" {
  expect plan(with_doorway(plain_lot(1100, 1600), 0, 0, 99)).layout.accessible_count() == 6
}

test "a pinned layout wins just when it beats every unpinned one" (seed: u32) {
  set_time_limit(120s)
  lot = Lot { ..random_lot(seed), step: 1600 }
  best = plan(lot).layout
  score = ranking.score(lot, best)

  unpinned = rows.patterns(lot).map(pattern => lay_out(lot, pattern))
  if unpinned.first_where(each => not score.beats(ranking.score(lot, each))) is some(tied) {
    expect best == tied
  }

  for pattern in rows.patterns(lot) {
    expect not ranking.score(lot, trials.best_layout(lot, pattern)).beats(score)
  }
}

test "the search's own plan stays if crossing off only ties with it" {
  open = plain_lot(3300, 3100, [((2200, 0), (2800, 0))])
  lot = Lot { ..open, step: 1600, min_group: 4 }
  own = search.best_plan(lot)
  by_hand = crossed_off(lot, plan(lot.without_min_group()).layout)
  expect ranking.score(lot, by_hand) == ranking.score(lot, own.layout) and by_hand != own.layout
  expect plan(lot) == own
}

test "rows that are crossed off are filled again, which can gain stalls" {
  open = plain_lot(3900, 2800, [((2200, 0), (3000, 0))])
  limited = with_circulation(with_doorway(open, 2150, 1500, 6, max_distance: 300), 700)
  lot = Lot { ..limited, step: 1600, min_group: 8 }
  by_hand = crossed_off(lot, plan(lot.without_min_group()).layout)
  counts = [search.best_plan(lot).layout, by_hand, plan(lot).layout].map(
    each => (each.accessible_count(), each.stalls.size)
  )
  expect counts == [(4, 30), (6, 25), (6, 27)]
}

test "joining costs no accessible stall that crossing off would keep" {
  gates = [((700, 0), (1300, 0)), ((1700, 3800), (2300, 3800))]
  open = lot_of([(0, 0), (3100, 0), (3100, 3800), (-100, 3800)], gates[..])
  near = with_doorway(open, 1600, 1000, 7, max_distance: 100)
  lot = Lot { ..near, obstacles: [tree(500, 2850, 100)], step: 1600, min_group: 6 }
  expect plan(with_circulation(lot, 0)).layout.accessible_count() == 4

  to_join = with_circulation(lot, 0, join_entrances: true)
  expect or_crossed_off(to_join, search.best_plan(to_join)).layout.accessible_count() == 2
  joined = ranking.score(to_join, plan(to_join).layout)
  expect joined.accessible == 4 and joined.parts == 1
}

test "accessible stalls are as near as a max_distance would make them, if that costs no stall" {
  open = plain_lot(5000, 4400, [((0, 900), (0, 300))])
  lot = with_doorway(
    Lot { ..open, obstacles: [tree(500, 2750, 100)] },
    3200,
    0,
    3,
    each(Length.of(600), none),
  )
  score = ranking.score(lot, plan(lot).layout)
  expect score.stalls == 89 and score.accessible == 3 and score.farthest <= 600 * 600
}

test "in the winning rows, no cross aisle takes the nearest places if it's free to go around" (
  seed: u32,
) {
  // The lot is two aisles deep and the doorway is between them, so a cross aisle may pass it.
  var rng = random.new(seed)
  length = 3400 + rng.below(1500)
  open = with_doorway(plain_lot(length, 3200), rng.below(length), 1600, 1 + rng.below(4))
  lot = with_circulation(Lot { ..open, step: 1600 }, none, join_entrances: each(false, true))
  chosen = plan(lot)

  // Insist on the places that they'd have if cross aisles took no room.
  runs = rows.row_aisles(lot, chosen.pattern).flat_map(aisle => aisle.runs)
  ideal = ranking.score(lot, Layout { ..chosen.layout, stalls: stalls.fill(lot, runs) })
  var insistent = copy lot
  if edit insistent.accessible is some(request) {
    request.max_distance = ideal.farthest.isqrt() + 1
  }

  expect not is_better(lot, trials.best_layout(insistent, chosen.pattern), chosen.layout)
}
