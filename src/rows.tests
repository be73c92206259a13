import random
import ./geometry { Segment }
import ./samples { lot_of, plain_lot, rect, tree }

test "patterns go in both directions, at every step and flush with the far edge" {
  lot = Lot { ..plain_lot(3200, 3233), step: 400 }
  offsets = Axis.all.map(axis => {
    patterns(lot).filter(pattern => pattern.axis == axis).map(pattern => pattern.offset).sorted()
  })

  expect offsets[0] == [0, 100, 500, 533, 900, 1033, 1300]
  expect offsets[1] == [0, 100, 500, 900, 1000, 1300]
}

test "the offsets are just the steps, and those flush with a straight edge or an entrance" (
  seed: u32,
) {
  // A T on its side, with one corner cut off. Each outer side has an entrance, and so has the cut.
  var rng = random.new(seed)
  (west, inner_x, east) = (rng.below(900) - 5000, rng.below(900), rng.below(900) + 5000)
  (south, inner_y, north) = (rng.below(900) - 5000, rng.below(900), rng.below(900) + 5000)
  ledge = rng.below(900) - 4000
  cut = ((west, south + 700 + rng.below(300)), (west + 700 + rng.below(300), south))
  corners = [
    cut.0,
    cut.1,
    (inner_x, south),
    (inner_x, ledge),
    (east, ledge),
    (east, inner_y),
    (inner_x, inner_y),
    (inner_x, north),
    (west, north),
  ]
  gaps = List.filled_by(4, _ => Span.starting_at(rng.below(900) - 3000, 600 + rng.below(900)))
  gates = [
    cut,
    ((west, gaps[0].low), (west, gaps[0].high)),
    ((east, gaps[1].low), (east, gaps[1].high)),
    ((gaps[2].low, south), (gaps[2].high, south)),
    ((gaps[3].low, north), (gaps[3].high, north)),
  ]

  (depth, width, step) = (400 + rng.below(200), 400 + rng.below(200), 30 + rng.below(300))
  lot = Lot { ..lot_of(corners[..], gates[..]), stall_depth: depth, aisle_width: width, step }
  period = depth + width + depth

  var expected = Set<Pattern>()
  for (axis, lows, highs, openings) in [
    (Axis.x, [south, ledge], [inner_y, north], [Span.between(south, cut.0.1), gaps[0], gaps[1]]),
    (Axis.y, [west, west], [inner_x, east], [Span.between(west, cut.1.0), gaps[2], gaps[3]]),
  ] {
    low = lows[0]
    for at in low - period..highs[1] {
      aisle = Span.starting_at(at, width)
      is_step = 0 <= at - low < period and (at - depth - low) % step == 0
      is_flush = lows.has(aisle.low)
        or lows.has(aisle.low - depth)
        or highs.has(aisle.high)
        or highs.has(aisle.high + depth)
      is_in_line = openings.any(gap => aisle.low == gap.low or aisle.high == gap.high)
      if is_step or is_flush or is_in_line {
        expected.add(Pattern { axis, offset: (at - low).floor_mod(period) })
      }
    }
  }

  expect Set.of(patterns(lot)) == expected and patterns(lot).size == expected.size
}

// The first strip of this depth that the edge doesn't enter, as one slides into the lot from
// outside.
fn first_clear_strip(edge: Segment, axis: Axis, depth: Int, inward: Int) -> Span {
  var low = edge.from.on(axis.other()) - depth / 2
  while edge.enters(Rect.oriented(axis, edge.on(axis), Span.starting_at(low, depth))) {
    low += inward
  }

  Span.starting_at(low, depth)
}

test "a row and an aisle are tried flush with each edge that's within 1 in 50, and with no other" (
  seed: u32,
) {
  // Each side of a square is tilted either way, by anything up to a little past the limit.
  var rng = random.new(seed)
  strays = List.filled_by(4, _ => [0, 1, 100, 101, rng.below(120)][rng.below(5)])
  [a, b, c, d] = strays.map(stray => stray * (2 * rng.below(2) - 1)) else panic("there are four")
  corners = [
    (0, -900),
    (5000, a - 900),
    (5900, 0),
    (5900 + b, 5000),
    (5000, 5900),
    (0, 5900 + c),
    (-900, 5000),
    (d - 900, 0),
  ]
  lot = Lot { ..lot_of(corners[..], [(corners[1], corners[2])]), step: 1600 }

  // The first step, and the entrance's two ends, are tried whatever the edges are.
  var expected = Set<Pattern>()
  for axis in Axis.all {
    low = lot.boundary.bounds.on(axis.other()).low
    gap = lot.entrances[0].gap(axis)
    for at in [low + 500, gap.low, gap.high - 600] {
      expected.add(Pattern { axis, offset: (at - low).floor_mod(1600) })
    }
  }

  for side, (axis, inward) in [(Axis.x, 1), (Axis.y, -1), (Axis.x, -1), (Axis.y, 1)] {
    if strays[side] > 100 { continue }
    edge = lot.boundary.edges[2 * side]
    row = first_clear_strip(edge, axis, 500, inward)
    expect patterns(lot).any(pattern => {
      row_aisles(lot, pattern)
        .any(aisle => aisle.runs.any(run => run.axis() == axis and run.across == row))
    })

    low = lot.boundary.bounds.on(axis.other()).low
    beside_row = if inward > 0 { row.high } else { row.low - 600 }
    for at in [beside_row, first_clear_strip(edge, axis, 600, inward).low] {
      expected.add(Pattern { axis, offset: (at - low).floor_mod(1600) })
    }
  }

  expect Set.of(patterns(lot)) == expected and patterns(lot).size == expected.size
}

test "offsets that put no aisle in the lot aren't stepped through" {
  expect patterns(Lot { ..plain_lot(1100, 1100), stall_depth: 100_000_000 }).size < 30
}

test "a row aisle has a row on each side that fits" {
  found = row_aisles(plain_lot(2000, 2700), Pattern { axis: :x, offset: 500 })
  expect found.map(aisle => aisle.area) == [rect(0, 500, 2000, 1100), rect(0, 2100, 2000, 2700)]
  expect found[0].runs.map(run => (run.area(), run.front))
    == [(rect(0, 0, 2000, 500), :north), (rect(0, 1100, 2000, 1600), :south)]
  expect found[1].runs.map(run => run.area()) == [rect(0, 1600, 2000, 2100)]
}

test "a tree in a row aisle splits it, and one in a row splits a run" {
  lot = Lot { ..plain_lot(1600, 3000), obstacles: [tree(800, 1000, 50), tree(200, 2000, 50)] }
  found = row_aisles(lot, Pattern { axis: :y, offset: 500 })
  expect found.map(aisle => aisle.area) == [rect(500, 0, 1100, 950), rect(500, 1050, 1100, 3000)]
  expect found[1].runs.map(run => run.area())
    == [rect(0, 1050, 500, 1950), rect(0, 2050, 500, 3000), rect(1100, 1050, 1600, 3000)]
}
