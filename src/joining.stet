// Joins a layout's separate parts with cross aisles.
import ./circulation
import ./clearance { clear_spans }
import ./filling
import ./geometry { Axis, Rect, Span }
import ./grid { Grid }
import ./groups
import ./layouts { Aisle, Layout }
import ./lots { Lot }
import ./paths { Pose, Search, legs }
import ./ranking
import ./rows { RowAisle }
import ./rules { is_no_worse }
import ./stalls

// Each part in turn is joined to others, for as long as that ranks better. `row_aisles` are all of
// the pattern's, whether or not the layout uses them.
pub fn joined(lot: Lot, axis: Axis, row_aisles: [RowAisle], take apart: Layout) -> Layout {
  // It never costs an accessible stall or an entrance.
  claim is_no_worse(lot, result, apart) and result.aprons == apart.aprons
  claim result.accessible_count() <= max(apart.accessible_count(), lot.accessible_wanted())

  var best = apart, part = 0
  loop {
    parts = circulation.parts(lot, best.aisles)
    if part + 1 >= parts.size { return best }

    var is_joined = false
    for layout in joins(lot, axis, row_aisles, best, parts[part]) {
      if ranking.score(lot, layout).beats(ranking.score(lot, best)) {
        best = layout
        is_joined = true
      }
    }

    if not is_joined { part += 1 }
  }
}

// The layouts that have one more way, from the part with these aisles to another.
fn joins(
  lot: Lot,
  axis: Axis,
  row_aisles: [RowAisle],
  layout: Layout,
  part: [Int],
) -> List<Layout> {
  cheapest = cheapest_way(lot, axis, row_aisles, layout, part) else return []
  var ways: List<List<Rect>> = [cheapest]

  // The grid prices an accessible stall like any other, so also try going around them.
  needed = groups.needed_for_accessible(lot, layout.stalls)
  if needed.any(stall => cheapest.any(leg => leg.overlaps(stall.area)))
      and cheapest_way(stalls.reserving(lot, needed), axis, row_aisles, layout, part)
        is some(detour) {
    ways.push(detour)
  }

  for leg in straight_ways(lot, axis, layout.aisles, part) { ways.push_unique([leg]) }

  // The first of equal layouts wins, so the row aisles on a way are only opened if that's better.
  var networks = List<List<Aisle>>()
  for way in ways {
    networks.push(layout.aisles + way.map(leg => Aisle { area: leg, kind: :cross }))
    networks.push_unique(with_way_opened(lot, layout.aisles, way, row_aisles))
  }

  networks.map(aisles => filling.refill(lot, axis, aisles, layout.aprons))
}

// The aisles in driving order, with the way, and any more of `row_aisles` that it passes through.
fn with_way_opened(lot: Lot, aisles: [Aisle], way: [Rect], row_aisles: [RowAisle]) -> List<Aisle> {
  var found = copy aisles
  for leg in way {
    if not row_aisles.any(aisle => aisle.area.covers(leg)) {
      found.push(Aisle { area: leg, kind: :cross })
    }

    for row_aisle in row_aisles {
      if circulation.are_connected(lot, leg, row_aisle.area) {
        found.push_unique(Aisle { area: row_aisle.area, kind: :row })
      }
    }
  }

  found
}

// The first and the last way straight across from each of the part's row aisles to the next one, if
// that's in another part. The grid doesn't know that these may save turning bays, as outlets.
fn straight_ways(lot: Lot, axis: Axis, aisles: [Aisle], part: [Int]) -> List<Rect> {
  var found = List<Rect>()
  for own in part.map(i => aisles[i]).filter(aisle => aisle.kind is :row) {
    for i, other in aisles {
      across = own.area.hull(other.area).on(axis.other())
      is_next = other.kind is :row and across.length() == rows.pitch(lot) + lot.aisle_width
      if not is_next or part.has(i) { continue }

      beside_both = own.area.on(axis).intersection(other.area.on(axis))
      lows = clear_spans(lot, axis, across)
        .map(clear => clear.intersection(beside_both))
        .filter(room => room.length() >= lot.aisle_width)
        .flat_map(room => [room.low, room.high - lot.aisle_width])
      for low in lows.first_items(1) + lows.last_items(1) {
        found.push(Rect.oriented(axis, Span.starting_at(low, lot.aisle_width), across))
      }
    }
  }

  found
}

fn cheapest_way(
  lot: Lot,
  axis: Axis,
  row_aisles: [RowAisle],
  layout: Layout,
  part: [Int],
) -> List<Rect>? {
  places = Grid(
    lot,
    axis,
    filling.open_row_aisles(lot, axis, layout.aisles, layout.aprons),
    layout.aisles.map(aisle => aisle.area) + row_aisles.map(aisle => aisle.area),
  )

  // Searching from the smaller side is quicker.
  is_smaller = 2 * part.size <= layout.aisles.size
  var search = Search(places), is_goal = List.filled(places.cell_count(), false)
  for i, aisle in layout.aisles {
    is_start = part.has(i) == is_smaller
    for cell in places.cells_in(aisle.area) {
      if is_start {
        for is_along in [false, true] { search.add_start(places, Pose { cell, is_along }, 0, i) }
      } else {
        is_goal[places.index_of(cell)] = true
      }
    }
  }

  path = try search.path_to_cell(places, cell => is_goal[places.index_of(cell)])
  legs(path.poses.map(pose => places.square(pose.cell)))
}
