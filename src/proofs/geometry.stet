// Why a rectangle that no edge enters is either all inside an outline or all outside it, and why
// a shadow holds all of its segment that's in the band.
part of geometry

// `Segment.side`, for a step of (x, y) from any point of the edge.
spec fn turn(edge: Segment, x: Int, y: Int) -> Int {
  (edge.to.x - edge.from.x) * y - (edge.to.y - edge.from.y) * x
}

// Whether all the area's corners are on the edge's line or to one side: 1 for left, -1 for right.
spec fn is_beside(area: Rect, edge: Segment, hand: Int) -> Bool {
  Point { x, y } = edge.from
  edge.from != edge.to
    and hand * turn(edge, area.x.low - x, area.y.low - y) >= 0
    and hand * turn(edge, area.x.high - x, area.y.low - y) >= 0
    and hand * turn(edge, area.x.low - x, area.y.high - y) >= 0
    and hand * turn(edge, area.x.high - x, area.y.high - y) >= 0
}

// Whether a side of the area, or the edge's own line, separates the two.
spec fn is_apart(area: Rect, edge: Segment) -> Bool {
  opaque

  Segment { from, to } = edge
  max(from.x, to.x) <= area.x.low
    or min(from.x, to.x) >= area.x.high
    or max(from.y, to.y) <= area.y.low
    or min(from.y, to.y) >= area.y.high
    or is_beside(area, edge, 1)
    or is_beside(area, edge, -1)
}

// a * y - b * x is least at a corner of a box.
proof fn least_at_corner(
  a: Int,
  b: Int,
  left: Int,
  right: Int,
  low: Int,
  high: Int,
  x: Int,
  y: Int,
) {
  require a != 0 or b != 0, left < x < right, low < y < high
  require a * low >= b * left, a * low >= b * right, a * high >= b * left, a * high >= b * right
  claim a * y > b * x
}

proof fn scaled(scale: Int, a: Int, b: Int) {
  require scale > 0
  claim (scale * a < scale * b) == (a < b) and (scale * a > scale * b) == (a > b)
}

proof fn spot_is_beside(area: Rect, edge: Segment, hand: Int, spot: Spot) {
  require hand == 1 or hand == -1, is_beside(area, edge, hand), spot.is_in_rect(area)
  claim hand * spot.side_of(edge) > 0

  Point { x, y } = edge.from
  scale = spot.scale
  least_at_corner(
    hand * (edge.to.x - x),
    hand * (edge.to.y - y),
    scale * (area.x.low - x),
    scale * (area.x.high - x),
    scale * (area.y.low - y),
    scale * (area.y.high - y),
    spot.x - scale * x,
    spot.y - scale * y,
  )
}

proof fn level_with_box(a: Int, b: Int, left: Int, right: Int, low: Int, high: Int) {
  require a != 0 or b != 0, low < 0 < high
  require a * low >= b * left, a * low >= b * right, a * high >= b * left, a * high >= b * right
  claim (b > 0 and right <= 0) or (b < 0 and left >= 0)
}

// An end that's level with the area is east of it if the edge goes up with the area on its left.
proof fn end_is_beside(area: Rect, edge: Segment, hand: Int, end: Point) {
  require hand == 1 or hand == -1, is_beside(area, edge, hand), end == edge.from or end == edge.to

  spec rise = hand * (edge.to.y - edge.from.y)
  claim if area.y.low < end.y < area.y.high {
    (rise > 0 and end.x >= area.x.high) or (rise < 0 and end.x <= area.x.low)
  }

  if area.y.low < end.y < area.y.high {
    level_with_box(
      hand * (edge.to.x - edge.from.x),
      rise,
      area.x.low - end.x,
      area.x.high - end.x,
      area.y.low - end.y,
      area.y.high - end.y,
    )
  }
}

// A walk east can't cross an edge that's all behind it, and can't miss one that spans the way
// ahead.
proof fn behind_or_ahead(edge: Segment, spot: Spot) {
  require spot.scale > 0

  spec from_x = spot.scale * edge.from.x - spot.x
  spec to_x = spot.scale * edge.to.x - spot.x
  claim if from_x <= 0 and to_x <= 0 { not spot.is_due_west_of(edge) }
  claim if from_x > 0 and to_x > 0 {
    spot.is_due_west_of(edge) == (spot.is_below(edge.from) != spot.is_below(edge.to))
  }

  from_y = spot.scale * edge.from.y - spot.y
  to_y = spot.scale * edge.to.y - spot.y
  prove spot.scale * spot.side_of(edge) == from_x * to_y - from_y * to_x
}

// A corner that's past a side of the area is past every spot in it.
proof fn past_the_area(area: Rect, spot: Spot, corner: Point) {
  require spot.is_in_rect(area)
  claim if corner.x <= area.x.low { spot.scale * corner.x < spot.x }
  claim if corner.x >= area.x.high { spot.scale * corner.x > spot.x }
  claim if corner.y <= area.y.low { spot.scale * corner.y < spot.y }
  claim if corner.y >= area.y.high { spot.scale * corner.y > spot.y }
}

proof fn off_the_edge(area: Rect, edge: Segment, spot: Spot) {
  require is_apart(area, edge), spot.is_in_rect(area)
  claim not spot.is_on(edge)

  if is_beside(area, edge, 1) { spot_is_beside(area, edge, 1, spot) }
  if is_beside(area, edge, -1) { spot_is_beside(area, edge, -1, spot) }  // Or to its right.
}

// Whether an edge that's apart from the area passes it on the east.
spec fn passes_east(area: Rect, edge: Segment) -> Bool {
  opaque

  Segment { from, to } = edge
  if max(from.x, to.x) <= area.x.low { return false }
  min(from.x, to.x) >= area.x.high or is_beside(area, edge, 1) == (to.y > from.y)
}

proof fn crossed_if_east(area: Rect, edge: Segment, spot: Spot) {
  require is_apart(area, edge), spot.is_in_rect(area)
  claim spot.is_due_west_of(edge)
    == (passes_east(area, edge) and spot.is_below(edge.from) != spot.is_below(edge.to))

  behind_or_ahead(edge, spot)
  if is_beside(area, edge, 1) { spot_is_beside(area, edge, 1, spot) }
  if is_beside(area, edge, -1) { spot_is_beside(area, edge, -1, spot) }  // Or to its right.
}

// Whether the corner is east of the area, between the walks from two spots in it.
spec fn is_between(area: Rect, a: Spot, b: Spot, corner: Point) -> Bool {
  corner.x >= area.x.high and a.is_below(corner) != b.is_below(corner)
}

proof fn between_if_east(area: Rect, edge: Segment, a: Spot, b: Spot, end: Point) {
  require is_apart(area, edge),
    a.is_in_rect(area),
    b.is_in_rect(area),
    end == edge.from or end == edge.to
  claim is_between(area, a, b, end)
    == (passes_east(area, edge) and a.is_below(end) != b.is_below(end))

  if is_beside(area, edge, 1) { end_is_beside(area, edge, 1, end) }
  if is_beside(area, edge, -1) { end_is_beside(area, edge, -1, end) }
}

// A closed outline leaves any part of the plane as often as it enters it. So if `first` and
// `second` differ on just the edges that enter or leave it, their counts are both odd or both even.
proof fn same_parity(
  edges: [Segment],
  first: fn(Segment) -> Bool,
  second: fn(Segment) -> Bool,
  is_in: fn(Point) -> Bool,
) {
  require every i in 1..edges.size { edges[i - 1].to == edges[i].from }
  require every edge in edges {
    (first(edge) != second(edge)) == (is_in(edge.from) != is_in(edge.to))
  }

  claim (edges.count(first) % 2 == edges.count(second) % 2)
    == (edges.size == 0 or is_in(edges[0].from) == is_in(edges[edges.size - 1].to))

  if edges.size > 0 { same_parity(edges[..edges.size - 1], first, second, is_in) }
}

proof fn all_in_or_all_out(polygon: Polygon, area: Rect, a: Spot, b: Spot) {
  require a.is_in_rect(area),
    b.is_in_rect(area),
    every edge in polygon.edges { is_apart(area, edge) }
  claim a.is_in_polygon(polygon) == (b.crossings(polygon.edges) % 2 == 1)

  prove every edge in polygon.edges { not a.is_on(edge) } by { off_the_edge(area, edge, a) }

  // An edge crosses one walk and not the other just when it enters or leaves the strip between
  // them.
  prove every edge in polygon.edges {
    (a.is_due_west_of(edge) != b.is_due_west_of(edge))
      == (is_between(area, a, b, edge.from) != is_between(area, a, b, edge.to))
  } by {
    crossed_if_east(area, edge, a)
    crossed_if_east(area, edge, b)  // The same goes for the other walk.
    between_if_east(area, edge, a, b, edge.from)
    between_if_east(area, edge, a, b, edge.to)  // And for the other end.
  }

  same_parity(
    polygon.edges,
    edge => a.is_due_west_of(edge),
    edge => b.is_due_west_of(edge),
    corner => is_between(area, a, b, corner),
  )
}

proof fn out_of_bounds(polygon: Polygon, area: Rect, spot: Spot) {
  spec bounds = polygon.bounds

  require spot.is_in_rect(area)
  require max(bounds.x.low, area.x.low) >= min(bounds.x.high, area.x.high)
    or max(bounds.y.low, area.y.low) >= min(bounds.y.high, area.y.high)

  claim not spot.is_in_polygon(polygon)

  scale = spot.scale
  past_the_area(area, spot, Point { x: bounds.x.low, y: bounds.y.low })
  past_the_area(area, spot, Point { x: bounds.x.high, y: bounds.y.high })  // And the far corner.
  scaled(scale, area.x.low, area.x.high)  // Scaling keeps the order of the sides.
  scaled(scale, area.y.low, area.y.high)  // So it does on the other axis.
  is_west = spot.x < scale * bounds.x.low
  prove every edge in polygon.edges {
    spot.is_due_west_of(edge) == (is_west and spot.is_below(edge.from) != spot.is_below(edge.to))
  } by {
    behind_or_ahead(edge, spot)
    scaled_within(bounds, edge.from, scale)  // This end is in bounds, and the spot isn't.
    scaled_within(bounds, edge.to, scale)    // The other end is in bounds too.
  }

  same_parity(
    polygon.edges,
    edge => spot.is_due_west_of(edge),
    _ => false,
    corner => is_west and spot.is_below(corner),
  )
}

proof fn scaled_within(bounds: Rect, corner: Point, scale: Int) {
  require scale > 0, is_within(bounds, corner)
  claim scale * bounds.x.low <= scale * corner.x <= scale * bounds.x.high
  claim scale * bounds.y.low <= scale * corner.y <= scale * bounds.y.high
}

// On a line through the origin, `along` is between its values at the band's two ends.
proof fn between_the_ends(
  run: Int,
  rise: Int,
  first: Int,
  last: Int,
  low: Int,
  high: Int,
  scale: Int,
  along: Int,
  across: Int,
) {
  require rise > 0, scale > 0, along * rise == across * run, scale * first <= across <= scale * last
  require low * rise <= min(first * run, last * run), max(first * run, last * run) <= high * rise
  claim scale * low <= along <= scale * high

  scaled(scale, low * rise, first * run)
  scaled(scale, low * rise, last * run)
  scaled(scale, high * rise, first * run)
  scaled(scale, high * rise, last * run)
}

// A segment that makes `length` of headway along an edge is at least that long.
pub proof fn no_shorter_than_its_progress(edge: Segment, segment: Segment, length: Int) {
  spec headway = edge.progress(segment.to) - edge.progress(segment.from)
  spec dx = segment.to.x - segment.from.x
  spec dy = segment.to.y - segment.from.y
  claim if edge.from != edge.to and squared(headway) >= squared(length) * edge.squared_length() {
    squared(dx) + squared(dy) >= squared(length)
  }

  if edge.from != edge.to and squared(headway) >= squared(length) * edge.squared_length() {
    no_shorter(edge.to.x - edge.from.x, edge.to.y - edge.from.y, dx, dy, headway, length)
  }
}

// The Cauchy-Schwarz inequality.
proof fn no_shorter(run: Int, rise: Int, dx: Int, dy: Int, headway: Int, length: Int) {
  spec size = squared(run) + squared(rise)

  require run != 0 or rise != 0, headway.abs() <= (run * dx + rise * dy).abs()
  require squared(headway) >= squared(length) * size

  claim squared(dx) + squared(dy) >= squared(length)

  squares_rise(headway.abs(), run * dx + rise * dy)
  prove squared(run * dx + rise * dy) + squared(run * dy - rise * dx)
    == (squared(dx) + squared(dy)) * size
  prove size > 0
}
