// What it means to be inside a shape, one point at a time. Only claims use these. They call none of
// geometry's code, so that a slip there can't also change what's claimed.
import ./geometry { Axis, Circle, Point, Polygon, Rect, Segment, Shape, Span }

// The point (x / scale, y / scale), which may be at any fraction of a centimeter.
pub spec data Spot { x: Int, y: Int, scale: Int }

pub spec fn squared(n: Int) -> Int { n * n }

// A spot on a shape's outline isn't in the shape, here or below.
pub spec fn Spot.is_in_rect(self, area: Rect) -> Bool {
  @scale > 0
    and @scale * area.x.low < @x < @scale * area.x.high
    and @scale * area.y.low < @y < @scale * area.y.high
}

pub spec fn Spot.is_in_circle(self, circle: Circle) -> Bool {
  squared(@x - @scale * circle.center.x) + squared(@y - @scale * circle.center.y)
    < squared(@scale * circle.radius)
}

// A walk due east from inside an outline crosses it an odd number of times.
pub spec fn Spot.is_in_polygon(self, polygon: Polygon) -> Bool {
  @crossings(polygon.edges) % 2 == 1 and every edge in polygon.edges { not @is_on(edge) }
}

pub spec fn Spot.is_in_shape(self, shape: Shape) -> Bool {
  match shape {
    :circle(circle) => @is_in_circle(circle)
    :polygon(polygon) => @is_in_polygon(polygon)
  }
}

pub spec fn Spot.is_on(self, edge: Segment) -> Bool {
  Segment { from, to } = edge
  @side_of(edge) == 0
    and min(@scale * from.x, @scale * to.x) <= @x <= max(@scale * from.x, @scale * to.x)
    and min(@scale * from.y, @scale * to.y) <= @y <= max(@scale * from.y, @scale * to.y)
}

// Whether the spot is level with the span or one of its ends, on the axis.
pub spec fn Spot.is_along(self, axis: Axis, span: Span) -> Bool {
  @scale > 0 and @scale * span.low <= (if axis is :x { @x } else { @y }) <= @scale * span.high
}

// The same, on the other axis.
pub spec fn Spot.is_across(self, axis: Axis, span: Span) -> Bool {
  @is_along(if axis is :x { :y } else { :x }, span)
}

pub spec fn Spot.crossings(self, edges: [Segment]) -> Int {
  edges.count(edge => @is_due_west_of(edge))
}

pub spec fn Spot.is_due_west_of(self, edge: Segment) -> Bool {
  @is_below(edge.from) != @is_below(edge.to)
    and if @is_below(edge.to) { @side_of(edge) > 0 } else { @side_of(edge) < 0 }
}

pub spec fn Spot.is_below(self, corner: Point) -> Bool { @y < @scale * corner.y }

// Positive to the left of the edge's line, and negative to its right.
pub spec fn Spot.side_of(self, edge: Segment) -> Int {
  Segment { from, to } = edge
  (to.x - from.x) * (@y - @scale * from.y) - (to.y - from.y) * (@x - @scale * from.x)
}
