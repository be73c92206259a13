import random
import ./samples { outline, rect }

test "an outline that crosses, touches or doubles back on itself is refused" {
  expect outline([]) fails :too_few_corners
  expect outline([(0, 0), (9, 0), (9, 0), (0, 0)]) fails :too_few_corners
  expect outline([(0, 0), (4, 4), (9, 9)]) fails :crosses_itself
  expect outline([(0, 0), (9, 9), (9, 0), (0, 9)]) fails :crosses_itself
  expect outline([(0, 0), (8, 0), (8, 8), (4, 0), (0, 8)]) fails :crosses_itself
  expect outline([(0, 0), (9, 0), (5, 0), (5, 5)]) fails :crosses_itself
}

test "corners may go either way around, repeat the first, or lie along an edge" {
  polygon = outline(
    each([(0, 0), (4, 0), (9, 0), (9, 5), (0, 0)], [(0, 0), (9, 5), (9, 0), (4, 0), (0, 0)])
  )
  expect polygon.edges.size == 3 and polygon.bounds == rect(0, 0, 9, 5)
  expect polygon.edges.all(edge => edge.side(Point { x: 8, y: 1 }) > 0)
}

test "a rectangle may touch a slanted edge, but not pass it" {
  triangle = outline([(0, 0), (10, 0), (0, 10)])
  expect triangle.encloses(rect(0, 0, 5, 5))
  expect not triangle.encloses(rect(0, 0, 6, 5))
  expect not triangle.encloses(rect(5, 5, 9, 9))
}

test "a rectangle with all its corners inside isn't enclosed if a notch cuts into it" {
  notched = outline([(0, 0), (10, 0), (10, 10), (6, 10), (5, 3), (4, 10), (0, 10)])
  expect not notched.encloses(rect(1, 1, 9, 5))
  expect notched.encloses(rect(1, 1, 9, 3))
}

test "a shape overlaps a rectangle that it holds, lies in or matches, but not one that it touches" {
  shed = Shape.polygon(outline([(2, 2), (6, 2), (6, 6), (2, 6)]))
  expect shed.overlaps(each(rect(3, 3, 4, 4), rect(0, 0, 9, 9), rect(2, 2, 6, 6)))
  expect not shed.overlaps(rect(6, 2, 9, 6))

  tree = Shape.circle(Circle { center: Point { x: 0, y: 0 }, radius: 5 })
  expect tree.overlaps(each(rect(-1, -1, 1, 1), rect(-9, -9, 9, 9), rect(3, 3, 9, 9)))
  expect not tree.overlaps(each(rect(3, 4, 9, 9), rect(-9, 5, 9, 9)))
}

test "a shadow is rounded outward" {
  edge = Segment { from: Point { x: 0, y: 0 }, to: Point { x: -10, y: 3 } }
  expect edge.shadow(:x, Span { low: 1, high: 2 }) == Span { low: -7, high: -3 }
  expect edge.shadow(:x, Span { low: -5, high: 5 }) == Span { low: -10, high: 0 }
}

type Small = Int where 0 <= it <= 5

// Any crossing here is at a multiple of 1/60 of the way along, so steps of 1/120 can't miss a part.
test "a segment enters a rectangle just when a walk along it does" (
  from: (Small, Small),
  to: (Small, Small),
  corner: (Small, Small),
  size: (Small, Small),
) {
  if from == to { return }
  area = rect(corner.0, corner.1, corner.0 + size.0 + 1, corner.1 + size.1 + 1)
  var is_entered = false
  for step in 0..=120 {
    x = from.0 * (120 - step) + to.0 * step
    y = from.1 * (120 - step) + to.1 * step
    if 120 * area.x.low < x < 120 * area.x.high and 120 * area.y.low < y < 120 * area.y.high {
      is_entered = true
    }
  }

  segment = Segment { from: Point { x: from.0, y: from.1 }, to: Point { x: to.0, y: to.1 } }
  expect segment.enters(area) == is_entered
}

// The outline's points on a grid that's 840 times as fine. With corners from 0 to 2, any two edges
// that meet share one of those.
fn walk_around(corners: [(Int, Int)]) -> List<(Int, Int)> {
  var visited = List<(Int, Int)>()
  for i, (x, y) in corners {
    next = corners[(i + 1) % corners.size]
    (run, rise) = (840 * (next.0 - x), 840 * (next.1 - y))
    steps = run.abs().gcd(rise.abs())
    for step in 0..steps {
      visited.push((840 * x + step * run / steps, 840 * y + step * rise / steps))
    }
  }

  visited
}

// The proofs start from a Polygon's edges, so this ties those to the corners that were given.
test "an outline is kept as given, with its inside to the left, unless it passes a point twice" (
  seed: u32,
) {
  var rng = random.new(seed), corners = List<(Int, Int)>()
  for _ in 0..3 + rng.below(4) { corners.push((rng.below(3), rng.below(3))) }
  walk = walk_around(corners)
  is_simple = walk.size > 0 and Set.of(walk).size == walk.size

  polygon = outline(corners) catch _ {
    expect not is_simple
    return
  }

  expect is_simple
  expect Set.of(walk_around(polygon.edges.map(edge => (edge.from.x, edge.from.y)))) == Set.of(walk)
  expect polygon.edges.sum(edge => edge.from.x * edge.to.y - edge.to.x * edge.from.y) > 0
}
