// Finds the ways that a full-width driveway can start from an entrance.
import ./clearance { clear_spans }
import ./geometry { Axis, Rect, Span }
import ./lots { Entrance, Lot }

// A way in along `axis`. `landing` is the first aisle-wide square that's inside the lot, and
// `apron` leads to it.
pub data Approach { axis: Axis, apron: Rect, landing: Rect }

spec fn lane_of(way: Approach) -> Int { way.landing.on(way.axis.other()).low }

// The entrance's first approach and its last, if that's another, along the first of its axes that
// has any. There are none if it's blocked.
pub fn outermost_approaches(lot: Lot, entrance: Entrance) -> List<Approach> {
  // It's only blocked if there's no way in at any centimeter of its width.
  claim if result.is_empty() {
    every axis in entrance.axes() {
      every lane: Int { approach_at(lot, entrance, axis, lane) is none }
    }
  }

  // Each is a way in, and every other along its axis is between the first and the last.
  claim every way in result { approach_at(lot, entrance, way.axis, lane_of(way)) == way }
  claim every lane: Int {
    if result.first() is some(first)
        and result.last() is some(last)
        and approach_at(lot, entrance, first.axis, lane) is not none {
      last.axis == first.axis and lane_of(first) <= lane <= lane_of(last)
    }
  }

  axes = entrance.axes()
  for done, axis in axes {
    // No earlier axis had a way in.
    invariant every tried in axes[..done] {
      every lane: Int { approach_at(lot, entrance, tried, lane) is none }
    }

    range = lane_range(lot, entrance, axis)
    for lane in range.low..range.high + 1 {
      invariant every tried in range.low..lane { approach_at(lot, entrance, axis, tried) is none }

      first = approach_at(lot, entrance, axis, lane) else continue
      for other in reverse lane + 1..range.high + 1 {
        invariant every tried in other..range.high + 1 {
          approach_at(lot, entrance, axis, tried) is none
        }

        if approach_at(lot, entrance, axis, other) is some(last) { return [first, last] }
      }

      return [first]
    }
  }

  []
}

// Where the driveway's low side can be. It passes between the gateposts if it can. If a slant makes
// their gap too small, it's flush with the inner post, so that cars have its full width to swing
// around that.
fn lane_range(lot: Lot, entrance: Entrance, axis: Axis) -> Span {
  gap = entrance.gap(axis)
  last = gap.high - lot.aisle_width
  if gap.low <= last { return Span { low: gap.low, high: last } }
  Span.starting_at(if entrance.inner_post(axis) == gap.low { gap.low } else { last }, 0)
}

// The approach whose driveway has its low side at `lane`.
pub fn approach_at(lot: Lot, entrance: Entrance, axis: Axis, lane: Int) -> Approach? {
  if not lane_range(lot, entrance, axis).covers(Span.starting_at(lane, 0)) { return none }
  band = Span.starting_at(lane, lot.aisle_width)
  gate = entrance.edge.shadow(axis, band.intersection(entrance.gap(axis)))
  start = if entrance.leads_up(axis) { gate.high } else { gate.low - lot.aisle_width }
  square = Span.starting_at(start, lot.aisle_width)
  if not clear_spans(lot, axis, band).any(span => span.covers(square)) { return none }

  apron = Rect.oriented(axis, gate, band)
  if not apron.is_empty() and is_obstructed(lot, entrance, apron) { return none }
  Approach { axis, apron, landing: Rect.oriented(axis, square, band) }
}

fn is_obstructed(lot: Lot, entrance: Entrance, apron: Rect) -> Bool {
  lot.boundary.edges.any(edge => edge != entrance.edge and edge.enters(apron))
    or lot.obstacles.any(obstacle => obstacle.shape.overlaps(apron))
}
