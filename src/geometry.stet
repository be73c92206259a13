// Exact geometry on whole centimeters. Shapes that only touch don't overlap.
import ./spots { Spot, squared }

part proofs/geometry

pub type Axis = x | y

pub fn Axis.other(self) -> Axis {
  if self is :x { :y } else { :x }
}

pub data Point { x: Int, y: Int }

pub fn Point.oriented(axis: Axis, along: Int, across: Int) -> Point {
  if axis is :x { Point { x: along, y: across } } else { Point { x: across, y: along } }
}

pub fn Point.on(self, axis: Axis) -> Int {
  if axis is :x { @x } else { @y }
}

// A stretch of one axis. It's empty if `high` isn't above `low`.
pub data Span { low: Int, high: Int }

pub fn Span.starting_at(low: Int, length: Int) -> Span { Span { low, high: low + length } }

pub fn Span.between(a: Int, b: Int) -> Span { Span { low: min(a, b), high: max(a, b) } }

pub fn Span.length(self) -> Int { @high - @low }

pub fn Span.covers(self, other: Span) -> Bool { @low <= other.low and other.high <= @high }

pub fn Span.overlaps(self, other: Span) -> Bool { max(@low, other.low) < min(@high, other.high) }

pub fn Span.intersection(self, other: Span) -> Span {
  Span { low: max(@low, other.low), high: min(@high, other.high) }
}

pub fn Span.hull(self, other: Span) -> Span {
  Span { low: min(@low, other.low), high: max(@high, other.high) }
}

// How far it goes past the other span, at the end where it goes farther.
pub fn Span.overhang(self, other: Span) -> Int { max(max(other.low - @low, @high - other.high), 0) }

pub fn Span.distance_to(self, at: Int) -> Int { max(max(@low - at, at - @high), 0) }

pub data Rect { x: Span, y: Span }

// The rectangle that takes up `along` on the axis, and `across` on the other one.
pub fn Rect.oriented(axis: Axis, along: Span, across: Span) -> Rect {
  if axis is :x { Rect { x: along, y: across } } else { Rect { x: across, y: along } }
}

pub fn Rect.on(self, axis: Axis) -> Span {
  if axis is :x { @x } else { @y }
}

pub fn Rect.is_empty(self) -> Bool {
  claim every spot: Spot {
    if result { not spot.is_in_rect(self) }
  }

  @x.high <= @x.low or @y.high <= @y.low
}

pub fn Rect.covers(self, other: Rect) -> Bool { @x.covers(other.x) and @y.covers(other.y) }

pub fn Rect.overlaps(self, other: Rect) -> Bool {
  claim every spot: Spot {
    if spot.is_in_rect(self) and spot.is_in_rect(other) { result }
  }

  @x.overlaps(other.x) and @y.overlaps(other.y)
}

pub fn Rect.intersection(self, other: Rect) -> Rect {
  Rect { x: @x.intersection(other.x), y: @y.intersection(other.y) }
}

pub fn Rect.hull(self, other: Rect) -> Rect { Rect { x: @x.hull(other.x), y: @y.hull(other.y) } }

// The square of the distance from the point to the nearest part of the rectangle.
pub fn Rect.squared_distance_to(self, point: Point) -> Int {
  spec east = min(max(point.x, @x.low), @x.high) - point.x
  spec north = min(max(point.y, @y.low), @y.high) - point.y
  claim if not @is_empty() { result == squared(east) + squared(north) }

  dx = @x.distance_to(point.x)
  dy = @y.distance_to(point.y)
  dx * dx + dy * dy
}

pub data Segment { from: Point, to: Point }

pub fn Segment.on(self, axis: Axis) -> Span { Span.between(@from.on(axis), @to.on(axis)) }

pub fn Segment.longer_axis(self) -> Axis {
  if @on(:x).length() >= @on(:y).length() { :x } else { :y }
}

// Whether a slanted segment's y goes up with its x.
pub fn Segment.is_rising(self) -> Bool { (@to.x > @from.x) == (@to.y > @from.y) }

pub fn Segment.squared_length(self) -> Int {
  (@to.x - @from.x) * (@to.x - @from.x) + (@to.y - @from.y) * (@to.y - @from.y)
}

// How far along the segment its nearest part to the point is, from 0 to `squared_length`.
pub fn Segment.progress(self, point: Point) -> Int {
  along = (@to.x - @from.x) * (point.x - @from.x) + (@to.y - @from.y) * (point.y - @from.y)
  along.clamp(0, @squared_length())
}

// Where the segment is on the axis after that much `progress`, to the nearest centimeter.
pub fn Segment.position_at(self, axis: Axis, progress: Int) -> Int {
  run = @to.on(axis) - @from.on(axis)
  moved = run.mul_div(progress, @squared_length(), :half_even) else panic("it's within the segment")
  @from.on(axis) + moved
}

// Positive if the point is to the left of the segment's line, and zero if it's on that line.
pub fn Segment.side(self, point: Point) -> Int {
  (@to.x - @from.x) * (point.y - @from.y) - (@to.y - @from.y) * (point.x - @from.x)
}

// Whether a step up the axis from the segment goes to its left.
pub fn Segment.left_is_high(self, axis: Axis) -> Bool {
  if axis is :y { @to.x > @from.x } else { @to.y < @from.y }
}

// Whether the segments have any point in common, even an end.
pub fn Segment.meets(self, other: Segment) -> Bool {
  Axis.all.all(axis => @on(axis).intersection(other.on(axis)).length() >= 0)
    and @side(other.from).sign() * @side(other.to).sign() <= 0
    and other.side(@from).sign() * other.side(@to).sign() <= 0
}

// Whether the point (x / scale, y / scale) is strictly inside the area.
spec fn is_inside(area: Rect, x: Int, y: Int, scale: Int) -> Bool {
  scale * area.x.low < x < scale * area.x.high and scale * area.y.low < y < scale * area.y.high
}

// Whether any part of the segment is strictly inside the rectangle.
pub fn Segment.enters(self, area: Rect) -> Bool {
  require not area.is_empty(), @from != @to

  // If it says no, then no mix of the two ends, in any proportion, is inside.
  claim every near: Int, far: Int {
    if not result and near >= 0 and far >= 0 and near + far > 0 {
      not is_inside(area, near * @from.x + far * @to.x, near * @from.y + far * @to.y, near + far)
    }
  }

  claim result == not is_apart(area, self)
  claim every spot: Spot {
    if not result and spot.is_in_rect(area) { not spot.is_on(self) }
  } by {
    off_the_edge(area, self, spot)
  }

  for axis in Axis.all {
    if @on(axis).high <= area.on(axis).low or @on(axis).low >= area.on(axis).high { return false }
  }

  a = @side(Point { x: area.x.low, y: area.y.low })
  b = @side(Point { x: area.x.high, y: area.y.low })
  c = @side(Point { x: area.x.low, y: area.y.high })
  d = @side(Point { x: area.x.high, y: area.y.high })
  (a > 0 or b > 0 or c > 0 or d > 0) and (a < 0 or b < 0 or c < 0 or d < 0)
}

// The stretch of the axis that the segment passes over while it's within `band` on the other axis,
// rounded outward. The segment has to reach the band.
pub fn Segment.shadow(self, axis: Axis, band: Span) -> Span {
  claim every spot: Spot {
    if spot.is_on(self) and spot.is_across(axis, band) { spot.is_along(axis, result) }
  }

  rise = @to.on(axis.other()) - @from.on(axis.other())
  if rise == 0 { return @on(axis) }

  run = @to.on(axis) - @from.on(axis)
  within = @on(axis.other()).intersection(band)
  first = (within.low - @from.on(axis.other())) * run * rise.sign()
  last = (within.high - @from.on(axis.other())) * run * rise.sign()
  shadow = Span {
    low: @from.on(axis) + min(first, last).floor_div(rise.abs()),
    high: @from.on(axis) + max(first, last).ceil_div(rise.abs()),
  }

  spec start = @from.on(axis)
  spec level = @from.on(axis.other())
  prove every spot: Spot {
    if spot.is_on(self) and spot.is_across(axis, band) { spot.is_along(axis, shadow) }
  } by {
    (along, across) = if axis is :x { (spot.x, spot.y) } else { (spot.y, spot.x) }
    between_the_ends(
      if rise > 0 { run } else { -run },
      max(rise, -rise),
      within.low - level,
      within.high - level,
      shadow.low - start,
      shadow.high - start,
      spot.scale,
      along - spot.scale * start,
      across - spot.scale * level,
    )
  }

  shadow
}

// A closed outline that never crosses or touches itself. Its edges go counterclockwise, so the
// inside is to the left of each.
pub type Polygon { pub readonly edges: List<Segment>, pub readonly bounds: Rect }
  claim is_closed(@edges)
  claim are_within(@bounds, @edges)

spec fn is_closed(edges: [Segment]) -> Bool {
  (edges.size == 0 or edges[edges.size - 1].to == edges[0].from)
    and every i in 1..edges.size { edges[i - 1].to == edges[i].from }
}

spec fn is_within(bounds: Rect, corner: Point) -> Bool {
  bounds.x.low <= corner.x <= bounds.x.high and bounds.y.low <= corner.y <= bounds.y.high
}

spec fn are_within(bounds: Rect, edges: [Segment]) -> Bool {
  every edge in edges { is_within(bounds, edge.from) and is_within(bounds, edge.to) }
}

pub table OutlineFault | message: Str {
  too_few_corners      | "needs at least three different corners"
  crosses_itself       | "crosses or touches itself"
}

// The corners may go either way around, and the first may be repeated at the end.
pub fn Polygon.new(corners: [Point]) -> Polygon {
  var edges = List<Segment>()
  for i, from in corners {
    to = corners[(i + 1) % corners.size]
    if from != to { edges.push(Segment { from, to }) }
  }

  if edges.size < 3 { fail OutlineFault.too_few_corners }
  if crosses_itself(edges) { fail OutlineFault.crosses_itself }

  var twice_area: i128 = 0, bounds = Rect { x: edges[0].on(:x), y: edges[0].on(:y) }
  for i, edge in edges {
    invariant are_within(bounds, edges[..i])

    twice_area += edge.side(corners[0])
    bounds = bounds.hull(Rect { x: edge.on(:x), y: edge.on(:y) })
  }

  if twice_area < 0 {
    edges = edges.reversed().map(edge => Segment { from: edge.to, to: edge.from })
  }

  Polygon { edges: straightened(edges), bounds }
}

// Joins the edges that continue each other, so that a straight side is always one edge.
fn straightened(edges: [Segment]) -> List<Segment> {
  claim is_closed(result)
  claim every bounds: Rect {
    if are_within(bounds, edges) { are_within(bounds, result) }
  }

  var turns = List<Point>()
  for i, edge in edges {
    invariant every corner in turns {
      any each in edges { each.from == corner }
    }

    if edges[(i - 1).floor_mod(edges.size)].side(edge.to) != 0 { turns.push(edge.from) }
  }

  List.filled_by(turns.size, i => Segment { from: turns[i], to: turns[(i + 1) % turns.size] })
}

pub fn Rect.outline(self) -> Polygon {
  require not @is_empty()

  corners = [(@x.low, @y.low), (@x.high, @y.low), (@x.high, @y.high), (@x.low, @y.high)]
  Polygon(corners.map(((x, y)) => Point { x, y })) catch _ {
    panic("a rectangle is a sound outline")
  }
}

fn crosses_itself(edges: [Segment]) -> Bool {
  // An edge that doubles back meets one that isn't its neighbor, except in a triangle.
  if edges.size == 3 { return edges[0].side(edges[1].to) == 0 }
  for i, edge in edges {
    end = if i == 0 { edges.size - 1 } else { edges.size }
    for j in i + 2..end {
      if edge.meets(edges[j]) { return true }
    }
  }

  false
}

// Whether the rectangle's center is inside. If no edge enters the rectangle, that's the answer for
// all of it.
pub fn Polygon.surrounds_center(self, area: Rect) -> Bool {
  spec middle = Spot { x: area.x.low + area.x.high, y: area.y.low + area.y.high, scale: 2 }
  claim every spot: Spot {
    if spot.is_in_rect(area) and every edge in @edges { is_apart(area, edge) } {
      result == spot.is_in_polygon(self)
    }
  } by {
    all_in_or_all_out(self, area, spot, middle)
  }

  // Everything is doubled, since the center may be at half a centimeter.
  center = Point { x: area.x.low + area.x.high, y: area.y.low + area.y.high }
  var crossings = 0
  for edge in @edges {
    if is_due_east(edge, center) { crossings += 1 }
  }

  crossings % 2 == 1
}

fn is_due_east(edge: Segment, doubled: Point) -> Bool {
  claim result == Spot { x: doubled.x, y: doubled.y, scale: 2 }.is_due_west_of(edge)

  from = Point { x: 2 * edge.from.x, y: 2 * edge.from.y }
  to = Point { x: 2 * edge.to.x, y: 2 * edge.to.y }
  if (from.y > doubled.y) == (to.y > doubled.y) { return false }
  side = Segment { from, to }.side(doubled)
  if to.y > from.y { side > 0 } else { side < 0 }
}

pub fn Polygon.encloses(self, area: Rect) -> Bool {
  claim every spot: Spot {
    if result and spot.is_in_rect(area) { spot.is_in_polygon(self) }
  }

  not @edges.any(edge => edge.enters(area)) and @surrounds_center(area)
}

// No point `at / scale` of the span is nearer to `from` than `distance_to` says.
proof fn no_nearer(span: Span, from: Int, at: Int, scale: Int) {
  spec gap = max(max(span.low - from, from - span.high), 0)
  claim if scale > 0 and scale * span.low < at < scale * span.high {
    squared(at - scale * from) >= squared(scale) * squared(gap)
  }

  if scale > 0 and scale * span.low < at < scale * span.high {
    squares_rise(scale * gap, at - scale * from)
  }
}

proof fn squares_rise(small: Int, large: Int) {
  require 0 <= small <= large.abs()
  claim squared(small) <= squared(large)
}

pub data Circle { center: Point, radius: Int }

pub fn Circle.overlaps(self, area: Rect) -> Bool {
  claim every spot: Spot {
    if not result and spot.is_in_rect(area) { not spot.is_in_circle(self) }
  } by {
    no_nearer(area.x, @center.x, spot.x, spot.scale)
    no_nearer(area.y, @center.y, spot.y, spot.scale)
  }

  area.squared_distance_to(@center) < @radius * @radius
}

fn Polygon.overlaps(self, area: Rect) -> Bool {
  claim every spot: Spot {
    if not result and spot.is_in_rect(area) { not spot.is_in_polygon(self) }
  } by {
    if not @bounds.overlaps(area) { out_of_bounds(self, area, spot) }
  }

  @bounds.overlaps(area) and (@edges.any(edge => edge.enters(area)) or @surrounds_center(area))
}

pub type Shape = circle(Circle) | polygon(Polygon)

pub fn Shape.overlaps(self, area: Rect) -> Bool {
  claim every spot: Spot {
    if not result and spot.is_in_rect(area) { not spot.is_in_shape(self) }
  }

  match self {
    :circle(circle) => circle.overlaps(area)
    :polygon(polygon) => polygon.overlaps(area)
  }
}
