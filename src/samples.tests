// Shorthand and sample lots that the tests of several modules share.
import random
import ./audit
import ./geometry { Axis, Point, Polygon, Rect, Span }
import ./layouts { Layout }
import ./lot_files { LotFile, Pair, rectangle }
import ./lots { Lot }
import ./rows { Pattern }

pub fn rect(left: Int, bottom: Int, right: Int, top: Int) -> Rect {
  Rect { x: Span { low: left, high: right }, y: Span { low: bottom, high: top } }
}

pub fn flipped(point: (Int, Int), is_flipped: Bool) -> (Int, Int) {
  if is_flipped { (point.1, point.0) } else { point }
}

pub fn outline(corners: [(Int, Int)]) -> Polygon {
  Polygon(corners.map(((x, y)) => Point { x, y }))
}

// An entrance, by its gateposts.
pub type Gate = (Pair, Pair)

// A lot with stalls of 250 by 500 and aisles of 600.
pub fn lot_of(corners: [Pair], gates: [Gate]) -> Lot {
  entrances = gates.map(((from, to)) => lot_files.gate(from, to))
  lots.parse(LotFile { boundary: corners, entrances }.text())
}

// It's in line with the aisle of a first row that's flush with the south side.
const west_gate: List<Gate> = [((0, 500), (0, 1100))]

// A rectangular lot whose southwest corner is at (0, 0).
pub fn plain_lot(width: Int, height: Int, gates: [Gate] = west_gate) -> Lot {
  lot_of(rectangle(width, height), gates)
}

// The lot, with a request for accessible stalls that are 360 wide.
pub fn with_doorway(
  lot: Lot,
  x: Int,
  y: Int,
  count: Size,
  max_distance: lots.Length? = none,
) -> Lot {
  request = lots.AccessibleRequest { count, width: 360, doorway: Point { x, y }, max_distance }
  Lot { ..lot, accessible: request }
}

pub fn with_circulation(
  lot: Lot,
  max_dead_end: lots.Distance? = none,
  join_entrances: Bool = false,
) -> Lot {
  Lot { ..lot, circulation: lots.Circulation { join_entrances, max_dead_end } }
}

pub fn tree(x: Int, y: Int, radius: lots.Length) -> lots.Obstacle {
  lots.Obstacle { name: "tree", shape: :circle(geometry.Circle { center: Point { x, y }, radius }) }
}

pub fn shed(corners: [(Int, Int)]) -> lots.Obstacle {
  lots.Obstacle { name: "shed", shape: :polygon(outline(corners)) }
}

// A lot of about 40 m by 40 m with slanted sides, deep notches, trees, sheds and two entrances.
pub fn random_lot(seed: u32) -> Lot {
  var rng = random.new(seed), corners = List<(Int, Int)>()
  for (dx, dy) in [(1, 0), (1, 1), (0, 1), (-1, 1), (-1, 0), (-1, -1), (0, -1), (1, -1)] {
    reach = if rng.below(2) == 0 { 2000 } else { 900 + rng.below(1500) }
    corners.push((dx * reach, dy * reach))
  }

  gates = [rng.below(4), 4 + rng.below(4)].map(i => (corners[i], corners[(i + 1) % 8]))
  var lot = lot_of(corners, gates[..])
  for _ in 0..rng.below(7) {
    x = rng.below(4000) - 2000
    y = rng.below(4000) - 2000
    lot.obstacles.push(
      if rng.below(3) == 0 {
        shed([(x, y), (x + 1 + rng.below(900), y - rng.below(300)), (x, y + 1 + rng.below(900))])
      } else {
        tree(x, y, 1 + rng.below(250))
      }
    )
  }

  limit = if rng.below(2) == 0 { lots.Length.of(300 + rng.below(1500)) } else { none }
  with_doorway(lot, rng.below(4000) - 2000, rng.below(4000) - 2000, rng.below(6), limit)
}

// A pattern for a test's generated number. Those lean toward small ones, so multiplying by 7
// spreads them out. It shares no factor with the 1600 between these lots' aisles, so any offset can
// come up.
pub fn drawn_pattern(axis: Axis, number: u16) -> Pattern {
  Pattern { axis, offset: Int(number) * 7 % 1600 }
}

pub fn expect_each_turning_bay_is_needed(lot: Lot, layout: Layout) {
  for i in 0..layout.turning_bays.size {
    var fewer = copy layout
    _ = fewer.turning_bays.remove(i)
    expect audit.find_fault(lot, fewer) == :dead_end_too_long
  }
}
