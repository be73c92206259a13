// Measures how a layout drives: its parts, and its dead ends.
import ./geometry { Axis, Rect, Span }
import ./layouts { Aisle, Apron, Layout, Side, Stall }
import ./lots { Lot }
import ./rules { Turns, can_turn, leads_to, leads_within }

part proofs/circulation

pub fn are_connected(lot: Lot, a: Rect, b: Rect) -> Bool {
  a.x.intersection(b.x).length() >= lot.aisle_width
    and a.y.intersection(b.y).length() >= lot.aisle_width
}

// The indexes of the aisles in each part, in the order of their first aisles.
pub fn parts(lot: Lot, aisles: [Aisle]) -> List<List<Int>> {
  claim result.size == rules.part_count(lot, aisles)

  proof ways_chain(lot, aisles)
  var found = List<List<Int>>()
  for first in 0..aisles.size {
    invariant every i in 0..aisles.size {
      (any part in found { part.has(i) })
        == any earlier in 0..first { leads_to(lot, aisles, earlier, i, false) }
    }

    if not found.any(part => part.has(first)) {
      found.push(reached_from(lot, aisles, first, stops_at_row_aisles: false))
    }
  }

  found
}

// The indexes of the aisles that a car can get to from one, which is among them.
fn reached_from(lot: Lot, aisles: [Aisle], start: Int, stops_at_row_aisles: Bool) -> List<Int> {
  require 0 <= start < aisles.size
  claim every i in result {
    0 <= i < aisles.size and leads_to(lot, aisles, start, i, stops_at_row_aisles)
  }

  claim every i in 0..aisles.size {
    if leads_to(lot, aisles, start, i, stops_at_row_aisles) { result.has(i) }
  }

  proof ways_extend(lot, aisles, start, stops_at_row_aisles)
  var reached: List<Int> = [start], done = 0
  while done < reached.size {
    invariant 0 <= done <= reached.size and reached.has(start)
    invariant every i in reached {
      0 <= i < aisles.size and leads_to(lot, aisles, start, i, stops_at_row_aisles)
    }

    invariant turns_stay_in(lot, aisles, reached[..done], reached, stops_at_row_aisles)

    from = aisles[reached[done]]
    if not (stops_at_row_aisles and from.kind is :row) {
      for i, aisle in aisles {
        if are_connected(lot, from.area, aisle.area) and not reached.has(i) { reached.push(i) }
      }
    }

    done += 1
  }

  proof ways_stay_in(lot, aisles, start, reached, stops_at_row_aisles)
  reached
}

spec fn is_outlet(lot: Lot, layout: Layout, row_aisle: Int, axis: Axis, span: Span) -> Bool {
  rules.is_outlet(lot, layout.aisles, layout.aprons, layout.turning_bays, row_aisle, axis, span)
}

// Where a car can turn off a row aisle that runs along the axis. `row_aisle` is the aisle's index.
fn outlets(lot: Lot, layout: Layout, row_aisle: Int, axis: Axis) -> List<Span> {
  claim every span: Span {
    result.has(span) == is_outlet(lot, layout, row_aisle, axis, span)
  }

  area = layout.aisles[row_aisle].area
  var found = List<Span>()
  for i, side in layout.aisles {
    if are_connected(lot, area, side.area)
        and not area.on(axis.other()).covers(side.area.on(axis.other()))
        and leads_elsewhere(lot, layout, i, row_aisle) {
      found.push(area.on(axis).intersection(side.area.on(axis)))
    }
  }

  for apron in layout.aprons {
    square = first_square(lot, apron)
    if area.covers(square) { found.push(square.on(axis)) }
  }

  for bay in layout.turning_bays {
    if is_in_front(lot, area, bay.area, bay.front) { found.push(bay.area.on(axis)) }
  }

  found
}

// Whether the aisle `side` leads to an entrance or a row aisle, other than by way of `row_aisle`.
fn leads_elsewhere(lot: Lot, layout: Layout, side: Int, row_aisle: Int) -> Bool {
  claim result == rules.leads_elsewhere(lot, layout.aisles, layout.aprons, side, row_aisle)

  // Most go straight to another row aisle, which saves a search.
  own = layout.aisles[side]
  for i, other in layout.aisles {
    if other.kind is :row
        and i != row_aisle
        and own.kind is not :row
        and are_connected(lot, own.area, other.area) {
      proof ways_extend(lot, layout.aisles, side, true)
      return true
    }
  }

  reached_from(lot, layout.aisles, side, stops_at_row_aisles: true).any(i => {
    Aisle { area, kind } = layout.aisles[i]
    i != row_aisle
      and (kind is :row or layout.aprons.any(apron => area.covers(first_square(lot, apron))))
  })
}

fn first_square(lot: Lot, apron: Apron) -> Rect {
  claim rules.first_square(lot, apron) == rules.Square {
    west: result.x.low,
    east: result.x.high,
    south: result.y.low,
    north: result.y.high,
  }

  ground_beyond(lot, apron.area, apron.axis, lot.entrances[apron.entrance].leads_up(apron.axis))
}

pub fn is_in_front(lot: Lot, aisle: Rect, area: Rect, front: Side) -> Bool {
  claim result == rules.is_in_front(lot, aisle, area, front)

  aisle.covers(ground_beyond(lot, area, front.axis, front.is_high))
}

// The ground that goes out an aisle's width from one side of the area.
fn ground_beyond(lot: Lot, area: Rect, axis: Axis, is_high: Bool) -> Rect {
  low = if is_high { area.on(axis).high } else { area.on(axis).low - lot.aisle_width }
  Rect.oriented(axis, Span.starting_at(low, lot.aisle_width), area.on(axis.other()))
}

pub fn longest_dead_end(lot: Lot, layout: Layout) -> Int {
  claim result >= 0
  claim every limit: Int {
    if limit >= 0 {
      rules.dead_ends_are_within(lot, layout, limit) == (result <= limit)
    }
  }

  var longest = 0
  for row_aisle, aisle in layout.aisles {
    if aisle.kind is not :row { continue }
    for stall in layout.stalls {
      if not is_in_front(lot, aisle.area, stall.area, stall.front) { continue }
      longest = max(longest, past_outlets(lot, layout, row_aisle, stall))
    }
  }

  longest
}

// How far the stall goes past the outermost outlet of its row aisle.
fn past_outlets(lot: Lot, layout: Layout, row_aisle: Int, stall: Stall) -> Int {
  claim result >= 0
  claim every limit: Int {
    if limit >= 0 {
      rules.is_near_outlets(
        lot, layout.aisles, layout.aprons, layout.turning_bays, row_aisle, stall, limit,
      ) == (result <= limit)
    }
  }

  axis = stall.front.axis.other()
  stall.area.on(axis).overhang(between_outlets(lot, layout, row_aisle, axis))
}

// The stretch from a row aisle's first outlet to its last, with both included.
pub fn between_outlets(lot: Lot, layout: Layout, row_aisle: Int, axis: Axis) -> Span {
  claim every span: Span {
    if is_outlet(lot, layout, row_aisle, axis, span) { result.covers(span) }
  }

  claim any first: Span {
    is_outlet(lot, layout, row_aisle, axis, first) and first.low == result.low
  }

  claim any last: Span {
    is_outlet(lot, layout, row_aisle, axis, last) and last.high == result.high
  }

  found = outlets(lot, layout, row_aisle, axis)
  var whole = found.first() else panic("a car gets to each row aisle by one of its outlets")
  for outlet in found { whole = whole.hull(outlet) }
  whole
}
