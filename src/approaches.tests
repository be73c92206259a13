import ./audit
import ./layouts { Aisle, Apron, Layout }
import ./samples { lot_of, plain_lot, random_lot, rect, shed, tree }

test "an entrance of just an aisle's width has one approach" {
  lot = plain_lot(3000, 3000)
  expect outermost_approaches(lot, lot.entrances[0])
    == [Approach { axis: :x, apron: rect(0, 500, 0, 1100), landing: rect(0, 500, 600, 1100) }]
}

test "a post in or just behind an entrance blocks it" {
  lot = Lot { ..plain_lot(3000, 3000), obstacles: [tree(each(0, 100, 500), 800, 10)] }
  expect outermost_approaches(lot, lot.entrances[0]).is_empty()
}

test "a wall just outside an entrance doesn't block it" {
  wall = shed([(-20, 0), (0, 0), (0, 3000), (-20, 3000)])
  lot = Lot { ..plain_lot(3000, 3000), obstacles: [wall] }
  expect outermost_approaches(lot, lot.entrances[0]).size == 1
}

test "a driveway slides along a wide entrance to pass a post" {
  var lot = plain_lot(3000, 3000, [((1000, 3000), (2000, 3000))])
  lot.obstacles.push(tree(1300, 2900, 50))
  expect outermost_approaches(lot, lot.entrances[0]).map(approach => approach.landing)
    == [rect(1350, 2400, 1950, 3000), rect(1400, 2400, 2000, 3000)]
}

test "a driveway that's wider than a slanted entrance's gap is flush with its inner post" {
  lot = lot_of([(0, 0), (4000, 3000), (0, 3000)], [((2000, 1500), (2480, 1860))])
  expect outermost_approaches(lot, lot.entrances[0]) == [
    Approach {
      axis: :y,
      apron: rect(1880, 1500, 2480, 1860),
      landing: rect(1880, 1860, 2480, 2460),
    },
  ]
  expect approach_at(lot, lot.entrances[0], :y, each(1879, 1881)) is none
}

test "a slanted entrance near a corner is entered along the other axis" {
  lot = lot_of([(0, 0), (6000, 0), (3000, 3100)], [((3200, 2893), (3620, 2459))])
  expect outermost_approaches(lot, lot.entrances[0]).map(approach => approach.axis) == [:y]
}

test "every approach passes the audit" (seed: u32) {
  lot = random_lot(seed)
  for i, entrance in lot.entrances {
    var found = outermost_approaches(lot, entrance)
    for axis in entrance.axes() {
      for lane in entrance.gap(axis).low..entrance.gap(axis).high by 50 {
        if approach_at(lot, entrance, axis, lane) is some(between) { found.push(between) }
      }
    }

    for approach in found {
      layout = Layout {
        stalls: [],
        aisles: [Aisle { area: approach.landing, kind: :driveway }],
        aprons: [Apron { entrance: i, axis: approach.axis, area: approach.apron }],
      }

      expect audit.find_fault(lot, layout) is none
    }
  }
}
