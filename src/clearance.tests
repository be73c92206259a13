import ./samples { lot_of, plain_lot, random_lot, shed, tree }

fn spans(pairs: [(Int, Int)]) -> List<Span> { pairs.map(((low, high)) => Span { low, high }) }

test "cuts may be unsorted, overlapping, empty or outside" {
  cuts = spans([(12, 15), (5, 7), (4, 6), (-3, 1), (8, 8)])
  expect without(Span { low: 0, high: 10 }, cuts) == spans([(1, 4), (7, 8), (8, 10)])
}

test "a band stops short of a slanted edge, and skips a notch" {
  lot = lot_of(
    [
      (0, 0),
      (3000, 0),
      (2000, 3000),
      (1500, 3000),
      (1500, 400),
      (900, 400),
      (900, 3000),
      (0, 3000),
    ],
    [((0, 0), (600, 0))],
  )
  expect clear_spans(lot, :x, Span { low: 0, high: 400 }) == spans([(0, 2866)])
  expect clear_spans(lot, :x, Span { low: 0, high: 401 }) == spans([(0, 900), (1500, 2866)])
  expect clear_spans(lot, :x, Span { low: -1, high: 400 }).is_empty()
}

test "an obstacle blocks a band that it reaches into, covers or lies inside" {
  var lot = plain_lot(3000, 2000)
  lot.obstacles = [
    tree(500, 560, 100),
    tree(900, 600, 100),
    tree(1200, 250, 10),
    shed([(2000, -50), (2400, -50), (2400, 900), (2000, 900)]),
  ]
  expect clear_spans(lot, :x, Span { low: 0, high: 500 })
    == spans([(0, 420), (580, 1190), (1210, 2000), (2400, 3000)])
}

test "the spans hold just the rectangles that are clear" (seed: u32, axis: Axis, at: u16) {
  lot = random_lot(seed)
  band = Span.starting_at(Int(at) * 37 % 4400 - 2400, 500)
  found = clear_spans(lot, axis, band)

  // Try each span, each with a centimeter more, and a sweep of the whole band.
  var tried = List.filled_by(50, i => Span.starting_at(i * 100 - 2500, 130))
  for span in found {
    tried += [span, Span { ..span, low: span.low - 1 }, Span { ..span, high: span.high + 1 }]
  }

  for span in tried {
    area = Rect.oriented(axis, span, band)
    is_clear =
      lot.boundary.encloses(area) and not lot.obstacles.any(each => each.shape.overlaps(area))
    expect found.any(each => each.covers(span)) == is_clear
  }
}
