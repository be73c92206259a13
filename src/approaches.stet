// Finds the ways that a full-width driveway can start from an entrance.
import ./clearance { clear_spans }
import ./geometry { Rect, Span }
import ./lots { Entrance, Lot }

// Driveways are tried at about this many positions for each aisle's width of an entrance.
const tries_per_width = 12

// `landing` is the first aisle-wide square that's inside the lot, and `apron` leads to it.
pub data Approach { apron: Rect, landing: Rect }

// Where the driveway's low side can be. It passes between the gateposts or, if a slant makes their
// gap too small for that, takes in the whole gap.
fn lane_range(lot: Lot, entrance: Entrance) -> Span {
  Span.between(entrance.gap.low, entrance.gap.high - lot.aisle_width)
}

// The entrance's approaches, from one side of it to the other. There are none if it's blocked.
pub fn approaches(lot: Lot, entrance: Entrance) -> List<Approach> {
  range = lane_range(lot, entrance)
  var lanes = List<Int>()
  for lane in range.low..range.high by lot.aisle_width.ceil_div(tries_per_width) {
    lanes.push(lane)
  }

  lanes.push(range.high)
  lanes.filter_map(lane => approach_at(lot, entrance, lane))
}

// The approach whose driveway has its low side at `lane`.
pub fn approach_at(lot: Lot, entrance: Entrance, lane: Int) -> Approach? {
  if not lane_range(lot, entrance).covers(Span { low: lane, high: lane }) { return none }
  band = Span.starting_at(lane, lot.aisle_width)
  opening = band.intersection(entrance.gap)
  gate = entrance.edge.shadow(entrance.axis, opening)

  // A driveway that's wider than the gap clears a slanted edge a little past the gateposts.
  leeway = lot.aisle_width / 2
  spans = clear_spans(lot, entrance.axis, band).filter(span => span.length() >= lot.aisle_width)
  (depth, start) = if entrance.leads_up() {
    span = try spans.first_where(each => gate.high <= each.low <= gate.high + leeway)
    (Span { low: gate.low, high: span.low }, span.low)
  } else {
    span = try spans.last_where(each => gate.low - leeway <= each.high <= gate.low)
    (Span { low: span.high, high: gate.high }, span.high - lot.aisle_width)
  }

  apron = Rect.oriented(entrance.axis, depth, opening)
  if not apron.is_empty() and is_obstructed(lot, entrance, apron) { return none }
  Approach {
    apron,
    landing: Rect.oriented(entrance.axis, Span.starting_at(start, lot.aisle_width), band),
  }
}

fn is_obstructed(lot: Lot, entrance: Entrance, apron: Rect) -> Bool {
  lot.boundary.edges.any(edge => edge != entrance.edge and edge.enters(apron))
    or lot.obstacles.any(obstacle => obstacle.shape.overlaps(apron))
}
