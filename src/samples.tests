// Shorthand and sample lots that the tests of several modules share.
import ./geometry { Point, Polygon, Rect, Span }

pub fn rect(left: Int, bottom: Int, right: Int, top: Int) -> Rect {
  Rect { x: Span { low: left, high: right }, y: Span { low: bottom, high: top } }
}

pub fn outline(corners: [(Int, Int)]) -> Polygon {
  Polygon(corners.map(((x, y)) => Point { x, y }))
}
