import random
import ./approaches { approach_at, outermost_approaches }
import ./audit
import ./geometry { Axis, Rect, Span }
import ./lots { Length, Lot, Obstacle }
import ./samples { drawn_pattern, lot_of, plain_lot, random_lot, with_circulation, with_doorway }

test "a cross aisle that costs more stalls than it reaches is left out" {
  // The second row aisle is a notch with room for two stalls, and reaching it would cost three.
  lot = lot_of(
    [(0, 0), (5000, 0), (5000, 1600), (600, 1600), (600, 3200), (0, 3200)],
    [((0, 500), (0, 1100))],
  )
  layout = lay_out(lot, Pattern { axis: :x, offset: 500 })
  expect layout.stalls.size == 40 and layout.aisles.size == 1

  // It stays if it's the only way to an accessible stall.
  needed =
    lay_out(with_doorway(lot, 0, 3200, 1, max_distance: 100), Pattern { axis: :x, offset: 500 })

  expect needed.accessible_count() == 1 and needed.stalls.size < 40
}

test "an entrance with room for just one driveway gets it" (seed: u32, axis: Axis) {
  var lot = random_lot(seed), rng = random.new(seed)
  inward = rng.choice(lot.entrances[0].axes()) else panic("an entrance has an axis")
  gap = lot.entrances[0].gap(inward)
  lane = gap.low + rng.below(max(gap.length() - 600, 0) + 1)
  way = approach_at(lot, lot.entrances[0], inward, lane) else return

  // Wall off the rest of the entrance, on both sides of that way in.
  depth = way.apron.hull(way.landing).on(inward)
  for side in [Span.starting_at(lane - 9000, 9000), Span.starting_at(lane + 600, 9000)] {
    wall = Rect.oriented(inward, depth, side).outline()
    lot.obstacles.push(Obstacle { name: "wall", shape: :polygon(wall) })
  }

  layout = lay_out(lot, Pattern { axis, offset: 500 })
  expect layout.aprons.any(apron => apron.entrance == 0)
  expect audit.find_fault(lot, layout) is none
}

test "a cross aisle makes way for the accessible stalls, wherever the doorway is" {
  lot = with_doorway(plain_lot(3100, 3200), 250 * each(0..=12), 1600, 2, max_distance: 10)
  layout = lay_out(lot, Pattern { axis: :x, offset: 500 })
  expect layout.accessible_count() == 2 and layout.aisles.count(aisle => aisle.kind is :row) == 2
}

test "accessible stalls are never put across an entrance" {
  gates = [((0, 500), (0, 1100)), ((1013 + each(0, 100, 200), 0), (1913, 0))]
  open = plain_lot(3000, 1600, gates[..])
  lot = with_doorway(open, 1300 + 100 * each(0..4), 0, 9, max_distance: 550)
  expect lay_out(lot, Pattern { axis: :x, offset: 500 }).aprons.size == 2
}

test "a detour gets in by the gap that the accessible stalls leave at an entrance" {
  open = plain_lot(3100, 2700, [((363, 0), (1250, 0))])
  lot = with_doorway(open, 550, 900, 8, max_distance: 750)
  layout = lay_out(lot, Pattern { axis: :x, offset: 500 })
  expect layout.accessible_count() == 8 and layout.aprons.size == 1
  expect audit.find_fault(lot, layout) is none
}

test "a doorway beside an entrance never closes it" (seed: u32, axis: Axis) {
  var rng = random.new(seed)
  gate = rng.below(1000)
  gates = [((gate, 0), (gate + 600 + rng.below(500), 0)), ((0, 500), (0, 1100))]
  open = plain_lot(3000, 3200, gates[..])
  limit = Length.of(100 + rng.below(1000))
  lot = with_doorway(open, gate + rng.below(1000), rng.below(1600), 1 + rng.below(9), limit)
  layout = lay_out(lot, Pattern { axis, offset: 500 })
  expect layout.aprons.size == 2 and audit.find_fault(lot, layout) is none
}

test "every pattern's layout passes the audit" (seed: u32, axis: Axis, offset: u16) {
  lot = Lot { ..random_lot(seed), min_group: each(1, 2, 5) }
  layout = lay_out(lot, drawn_pattern(axis, offset))
  expect audit.find_fault(lot, layout) is none
  expect layout.accessible_count() <= lot.accessible_wanted()
  expect layout.aprons.size
    == lot.entrances.count(each => not outermost_approaches(lot, each).is_empty())
}

test "a pinned driveway stays where it's put, and no entrance is closed for it" (
  seed: u32,
  axis: Axis,
  offset: u16,
) {
  lot = random_lot(seed)
  pattern = drawn_pattern(axis, offset)
  open = lay_out(lot, pattern).aprons.map(apron => apron.entrance)
  for pin in network.pins(lot) {
    layout = lay_out(lot, pattern, pin)
    expect audit.find_fault(lot, layout) is none
    expect layout.aprons.map(apron => apron.entrance) == open
    expect layout.aprons.any(
      apron => apron.entrance == pin.entrance and apron.area == pin.approach.apron
    )
  }
}

test "a cross aisle makes way for the neighbors that an accessible stall needs" {
  open = with_doorway(plain_lot(3100, 3200), 250 * each(0..=12), 1600, 2, max_distance: 10)
  lot = Lot { ..open, min_group: each(2..=4) }
  layout = lay_out(lot, Pattern { axis: :x, offset: 500 })
  expect layout.accessible_count() == 2 and layout.aisles.count(aisle => aisle.kind is :row) == 2
}

test "on the same aisles, just the small groups are left out" (seed: u32, axis: Axis) {
  open = Lot { ..random_lot(seed), accessible: none }
  lot = Lot { ..open, min_group: each(2, 3, 6) }
  layout = lay_out(lot, Pattern { axis, offset: 500 })
  all = groups.of(filling.refill(open, axis, layout.aisles, layout.aprons).stalls)
  expect groups.of(layout.stalls) == all.filter(group => group.size >= lot.min_group)
}

test "the winning pattern's detour passes the audit, and closes no entrance" (
  seed: u32,
  axis: Axis,
) {
  open = Lot { ..random_lot(seed), min_group: each(1, 3) }
  lot = with_circulation(open, 700, join_entrances: seed % 2 == 0)
  pattern = Pattern { axis, offset: 500 }
  layout = lay_out(lot, pattern, routing: :detour)
  expect audit.find_fault(lot, layout) is none
  expect layout.aprons.size == lay_out(open, pattern).aprons.size
}
