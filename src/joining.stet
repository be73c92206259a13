// Joins a layout's separate parts with cross aisles.
import ./circulation
import ./dead_ends
import ./geometry { Axis, Rect }
import ./grid { Grid }
import ./layouts { Aisle, Layout }
import ./lots { Lot }
import ./paths { Pose, Search, legs }
import ./ranking
import ./rows { Bay }
import ./stalls

// Each part in turn is joined to others, for as long as that ranks better. `bays` are all of the
// pattern's, whether or not the layout uses them.
pub fn joined(lot: Lot, axis: Axis, bays: [Bay], take apart: Layout) -> Layout {
  var best = apart, part = 0
  loop {
    parts = circulation.parts(lot, best.aisles)
    if part + 1 >= parts.size { return best }

    var is_joined = false
    for layout in joins(lot, axis, bays, best, parts[part]) {
      if ranking.score(lot, layout).beats(ranking.score(lot, best)) {
        best = layout
        is_joined = true
      }
    }

    if not is_joined { part += 1 }
  }
}

// The layouts that have one more way, from the part with these aisles to another.
fn joins(lot: Lot, axis: Axis, bays: [Bay], layout: Layout, part: [Int]) -> List<Layout> {
  cheapest = cheapest_way(lot, axis, bays, layout, part) else return []
  var ways: List<List<Rect>> = [cheapest]

  // The grid prices an accessible stall like any other, so also try going around them.
  if layout.stalls.any(
    stall => stall.is_accessible and cheapest.any(leg => leg.overlaps(stall.area))
  )
      and cheapest_way(stalls.reserving(lot, layout.stalls), axis, bays, layout, part)
        is some(detour) {
    ways.push(detour)
  }

  ways.map(way => {
    aisles = layout.aisles[..] + way.map(area => Aisle { area, kind: :cross })
    dead_ends.refill(lot, axis, aisles, layout.aprons)
  })
}

fn cheapest_way(lot: Lot, axis: Axis, bays: [Bay], layout: Layout, part: [Int]) -> List<Rect>? {
  places = Grid(
    lot,
    axis,
    dead_ends.open_bays(lot, axis, layout.aisles, layout.aprons),
    layout.aisles.map(aisle => aisle.area) + bays.map(bay => bay.aisle),
  )

  var search = Search(places), is_goal = List.filled(places.cell_count(), false)
  for i, aisle in layout.aisles {
    is_start = part.has(i)
    for cell in places.cells_in(aisle.area) {
      if is_start {
        for is_along in [false, true] { search.add_start(places, Pose { cell, is_along }, 0, i) }
      } else {
        is_goal[places.index_of(cell)] = true
      }
    }
  }

  path = try search.path_to_cell(places, cell => is_goal[places.index_of(cell)])
  legs(path.poses.map(pose => places.square(pose.cell)))
}
