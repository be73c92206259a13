// The rules of NOTES.md, as claims state them. They read a lot's and a layout's fields and call
// none of the program's code, so that a slip there can't also change a rule.
import ./geometry { Axis, Rect, Segment, Span }
import ./layouts { Aisle, Apron, Layout, Side, Stall, TurningBay }
import ./lots { Entrance, Lot }
import ./spots { Spot, squared }

// All that the audit promises of a layout that passes it.
pub spec fn is_sound(lot: Lot, layout: Layout) -> Bool {
  has_no_overlap(layout)
    and has_sound_turning_bays(lot, layout)
    and keeps_max_dead_end(lot, layout)
    and keeps_min_group(lot, layout.stalls)
    and has_sound_ways(lot, layout.aisles, layout.aprons)
    and every stall in layout.stalls {
      is_open_ground(lot, stall.area)
        and can_be_reached(lot, layout.aisles, layout.aprons, stall.area, stall.front)
        and has_its_size(lot, stall)
        and is_near_enough(lot, stall)
    }
}

// Rule 1: every point of the area is within the lot, and in no obstacle.
pub spec fn is_open_ground(lot: Lot, area: Rect) -> Bool {
  every spot: Spot {
    if spot.is_in_rect(area) {
      spot.is_in_polygon(lot.boundary) and is_unobstructed(lot, spot)
    }
  }
}

spec fn is_unobstructed(lot: Lot, spot: Spot) -> Bool {
  every obstacle in lot.obstacles { not spot.is_in_shape(obstacle.shape) }
}

// Rule 2: one aisle holds all the ground in front of the stall, and a car can drive to that aisle.
pub spec fn can_be_reached(
  lot: Lot,
  aisles: [Aisle],
  aprons: [Apron],
  stall: Rect,
  front: Side,
) -> Bool {
  any i, aisle in aisles {
    is_in_front(lot, aisle.area, stall, front) and can_drive_to(lot, aisles, aprons, i)
  }
}

// Whether the area runs along the stall's whole front, and goes out an aisle's width from it.
pub spec fn is_in_front(lot: Lot, area: Rect, stall: Rect, front: Side) -> Bool {
  Rect { x, y } = stall
  match front {
    :north => spans(area.x, x.low, x.high) and spans(area.y, y.high, y.high + lot.aisle_width)
    :south => spans(area.x, x.low, x.high) and spans(area.y, y.low - lot.aisle_width, y.low)
    :east => spans(area.y, y.low, y.high) and spans(area.x, x.high, x.high + lot.aisle_width)
    :west => spans(area.y, y.low, y.high) and spans(area.x, x.low - lot.aisle_width, x.low)
  }
}

// The aisle is clear and of full width, and so is each one on a way to it from an entrance.
pub spec fn can_drive_to(lot: Lot, aisles: [Aisle], aprons: [Apron], index: Int) -> Bool {
  decreases index

  Aisle { area, .. } = aisles.get(index) else return false
  is_open_ground(lot, area)
    and share_a_full_width(lot, area, area)
    and ((any apron in aprons { leads_in(lot, apron, area) }) or any i in 0..index {
      share_a_full_width(lot, aisles[i].area, area) and can_drive_to(lot, aisles, aprons, i)
    })
}

pub spec fn share_a_full_width(lot: Lot, a: Rect, b: Rect) -> Bool {
  min(a.x.high, b.x.high) - max(a.x.low, b.x.low) >= lot.aisle_width
    and min(a.y.high, b.y.high) - max(a.y.low, b.y.low) >= lot.aisle_width
}

// The apron takes a car from its entrance to the aisle, at full width and with nothing in the way.
pub spec fn leads_in(lot: Lot, apron: Apron, aisle: Rect) -> Bool {
  entrance = lot.entrances.get(apron.entrance) else return false
  (depth, width) = along_and_across(apron.area, apron.axis)
  (run, lane) = along_and_across(aisle, apron.axis)
  width.high - width.low >= lot.aisle_width
    and spans(lane, width.low, width.high)
    and (if inward(entrance, apron.axis) > 0 {
      depth.high == run.low
    } else {
      depth.low == run.high
    })
    and passes_the_posts(entrance, apron)
    and reaches_the_street(entrance, apron)
    and is_passable(lot, entrance, apron.area)
}

// 1 if the lot is up the axis from the entrance, or else -1. The lot is to the left of its edges.
spec fn inward(entrance: Entrance, axis: Axis) -> Int {
  Segment { from, to } = entrance.edge
  if (axis is :x and to.y < from.y) or (axis is :y and to.x > from.x) { 1 } else { -1 }
}

// The apron is between the gateposts. Or it takes in their whole gap, which a slant can make
// narrow, and is flush with the one that's farther in.
spec fn passes_the_posts(entrance: Entrance, apron: Apron) -> Bool {
  (_, width) = along_and_across(apron.area, apron.axis)
  (_, gap) = along_and_across(entrance.posts, apron.axis)
  Segment { from, to } = entrance.edge
  slope = if (to.x > from.x) == (to.y > from.y) { 1 } else { -1 }
  inner = if slope == inward(entrance, apron.axis) { gap.high } else { gap.low }
  spans(gap, width.low, width.high)
    or (spans(width, gap.low, gap.high) and (width.low == inner or width.high == inner))
}

// Wherever a car on the apron's line passes between the gateposts, it's already on the apron.
pub spec fn reaches_the_street(entrance: Entrance, apron: Apron) -> Bool {
  (depth, width) = along_and_across(apron.area, apron.axis)
  (_, gap) = along_and_across(entrance.posts, apron.axis)
  every spot: Spot {
    if spot.is_on(entrance.edge)
        and spot.is_across(apron.axis, width)
        and spot.is_across(apron.axis, gap) {
      spot.is_along(apron.axis, depth)
    }
  }
}

// A corner of an apron may be in the street, but no obstacle or other edge of the lot is in it.
pub spec fn is_passable(lot: Lot, entrance: Entrance, area: Rect) -> Bool {
  every spot: Spot {
    if spot.is_in_rect(area) {
      is_unobstructed(lot, spot)
        and every edge in lot.boundary.edges { edge == entrance.edge or not spot.is_on(edge) }
    }
  }
}

spec fn spans(span: Span, low: Int, high: Int) -> Bool { span.low <= low and high <= span.high }

spec fn along_and_across(area: Rect, axis: Axis) -> (Span, Span) {
  if axis is :x { (area.x, area.y) } else { (area.y, area.x) }
}

// Rule 3, for sizes.
pub spec fn has_its_size(lot: Lot, stall: Stall) -> Bool {
  Rect { x, y } = stall.area
  (width, depth) = if stall.front is :north | :south { (x, y) } else { (y, x) }
  depth.high - depth.low == lot.stall_depth
    and if stall.is_accessible {
      lot.accessible is some(request) and width.high - width.low == request.width
    } else {
      width.high - width.low == lot.stall_width
    }
}

// Rule 3, for overlaps.
pub spec fn has_no_overlap(layout: Layout) -> Bool {
  every i, stall in layout.stalls {
    (every j in 0..i { are_apart(layout.stalls[j].area, stall.area) })
      and (every aisle in layout.aisles { are_apart(aisle.area, stall.area) })
      and (every apron in layout.aprons { are_apart(apron.area, stall.area) })
  }
}

pub spec fn are_apart(a: Rect, b: Rect) -> Bool {
  every spot: Spot { not (spot.is_in_rect(a) and spot.is_in_rect(b)) }
}

// An accessible stall's nearest point is within any `max_distance` of the doorway.
pub spec fn is_near_enough(lot: Lot, stall: Stall) -> Bool {
  request = lot.accessible else return true
  limit = request.max_distance else return true
  Rect { x, y } = stall.area
  east = min(max(request.doorway.x, x.low), x.high) - request.doorway.x
  north = min(max(request.doorway.y, y.low), y.high) - request.doorway.y
  not stall.is_accessible or squared(east) + squared(north) <= squared(limit)
}

// Rule 6.
pub spec fn is_within_limits(lot: Lot) -> Bool {
  Rect { x, y } = lot.boundary.bounds
  lot.stall_width >= 50
    and lot.stall_depth >= 50
    and lot.aisle_width >= 50
    and (x.high - x.low) * (y.high - y.low) <= 50_000 * lot.stall_width * lot.stall_depth
}

// Rule 7, apart from paint.
pub spec fn has_sound_turning_bays(lot: Lot, layout: Layout) -> Bool {
  every i, bay in layout.turning_bays {
    (depth, width) = along_and_across(bay.area, if bay.front is :north | :south { :y } else { :x })
    depth.high - depth.low == lot.stall_depth
      and width.high - width.low == lot.aisle_width
      and is_open_ground(lot, bay.area)
      and can_be_reached(lot, layout.aisles, layout.aprons, bay.area, bay.front)
      and (every j in 0..i { are_apart(layout.turning_bays[j].area, bay.area) })
      and (every stall in layout.stalls { are_apart(stall.area, bay.area) })
      and (every aisle in layout.aisles { are_apart(aisle.area, bay.area) })
      and (every apron in layout.aprons { are_apart(apron.area, bay.area) })
  }
}

pub spec fn must_join(lot: Lot) -> Bool { lot.circulation is some(given) and given.join_entrances }

// A car can drive between two aisles, by their indexes. With `stops_at_row_aisles`, it may end on a
// row aisle, but never leaves one.
pub spec fn leads_to(
  lot: Lot,
  aisles: [Aisle],
  from: Int,
  to: Int,
  stops_at_row_aisles: Bool,
) -> Bool {
  any turns: Turns {
    leads_within(lot, aisles, from, to, stops_at_row_aisles, turns.count)
  }
}

pub spec data Turns { count: Int }

pub spec fn leads_within(
  lot: Lot,
  aisles: [Aisle],
  from: Int,
  to: Int,
  stops_at_row_aisles: Bool,
  turns: Int,
) -> Bool {
  decreases turns

  from == to
    or (turns > 0 and any last in 0..aisles.size {
      can_turn(lot, aisles, last, to, stops_at_row_aisles)
        and leads_within(lot, aisles, from, last, stops_at_row_aisles, turns - 1)
    })
}

pub spec fn can_turn(
  lot: Lot,
  aisles: [Aisle],
  from: Int,
  to: Int,
  stops_at_row_aisles: Bool,
) -> Bool {
  0 <= from < aisles.size
    and 0 <= to < aisles.size
    and share_a_full_width(lot, aisles[from].area, aisles[to].area)
    and not (stops_at_row_aisles and aisles[from].kind is :row)
}

// Rule 8, for parts. Each is counted by its first aisle.
pub spec fn part_count(lot: Lot, aisles: [Aisle]) -> Int {
  range_list(0, aisles.size).count(i => starts_a_part(lot, aisles, i))
}

pub spec fn starts_a_part(lot: Lot, aisles: [Aisle], index: Int) -> Bool {
  every earlier in 0..index { not leads_to(lot, aisles, earlier, index, false) }
}

// Every aisle is clear and of full width. If entrances are to be joined, each open one leads to an
// aisle.
pub spec fn has_sound_ways(lot: Lot, aisles: [Aisle], aprons: [Apron]) -> Bool {
  (every i in 0..aisles.size { can_drive_to(lot, aisles, aprons, i) })
    and (not must_join(lot) or every apron in aprons {
      any aisle in aisles { leads_in(lot, apron, aisle.area) }
    })
}

// Rule 9: aisles, which are all clear and within the lot, lead from every open entrance to every
// stall.
pub spec fn is_all_joined(lot: Lot, layout: Layout) -> Bool {
  Layout { stalls, aisles, aprons, .. } = layout
  (every aisle in aisles { is_open_ground(lot, aisle.area) }) and every apron in aprons {
    every stall in stalls {
      any i, first in aisles {
        leads_in(lot, apron, first.area) and any j, last in aisles {
          leads_to(lot, aisles, i, j, false)
            and is_in_front(lot, last.area, stall.area, stall.front)
        }
      }
    }
  }
}

// Rule 8: on each row aisle, no stall goes more than `limit` past the last outlet at either end.
pub spec fn dead_ends_are_within(lot: Lot, layout: Layout, limit: Int) -> Bool {
  every row_aisle, aisle in layout.aisles {
    every stall in layout.stalls {
      if aisle.kind is :row and is_in_front(lot, aisle.area, stall.area, stall.front) {
        is_near_outlets(
          lot, layout.aisles, layout.aprons, layout.turning_bays, row_aisle, stall, limit,
        )
      }
    }
  }
}

pub spec fn is_longest_dead_end(lot: Lot, layout: Layout, length: Int) -> Bool {
  length >= 0
    and dead_ends_are_within(lot, layout, length)
    and (length == 0 or not dead_ends_are_within(lot, layout, length - 1))
}

pub spec fn keeps_max_dead_end(lot: Lot, layout: Layout) -> Bool {
  limit = lot.circulation?.max_dead_end else return true
  dead_ends_are_within(lot, layout, limit)
}

pub spec fn is_near_outlets(
  lot: Lot,
  aisles: [Aisle],
  aprons: [Apron],
  bays: [TurningBay],
  row_aisle: Int,
  stall: Stall,
  limit: Int,
) -> Bool {
  axis: Axis = if stall.front is :north | :south { :x } else { :y }
  (along, _) = along_and_across(stall.area, axis)
  (any first: Span {
    is_outlet(lot, aisles, aprons, bays, row_aisle, axis, first) and first.low - limit <= along.low
  })
    and any last: Span {
      is_outlet(lot, aisles, aprons, bays, row_aisle, axis, last)
        and along.high <= last.high + limit
    }
}

// Whether a row aisle, by its index, has an outlet at this stretch of its axis.
pub spec fn is_outlet(
  lot: Lot,
  aisles: [Aisle],
  aprons: [Apron],
  bays: [TurningBay],
  row_aisle: Int,
  axis: Axis,
  outlet: Span,
) -> Bool {
  Aisle { area, .. } = aisles.get(row_aisle) else return false
  (any side, aisle in aisles {
    joins_from_the_side(lot, area, aisle.area, axis, outlet)
      and leads_elsewhere(lot, aisles, aprons, side, row_aisle)
  })
    or (any apron in aprons {
      holds(area, first_square(lot, apron))
        and is_level_with(first_square(lot, apron), axis, outlet)
    })
    or any bay in bays {
      is_in_front(lot, area, bay.area, bay.front) and along_and_across(bay.area, axis).0 == outlet
    }
}

pub spec fn joins_from_the_side(
  lot: Lot,
  row_aisle: Rect,
  side: Rect,
  axis: Axis,
  at: Span,
) -> Bool {
  (length, width) = along_and_across(row_aisle, axis)
  (along, across) = along_and_across(side, axis)
  share_a_full_width(lot, row_aisle, side)
    and not spans(width, across.low, across.high)
    and at.low == max(length.low, along.low)
    and at.high == min(length.high, along.high)
}

pub spec fn leads_elsewhere(
  lot: Lot,
  aisles: [Aisle],
  aprons: [Apron],
  side: Int,
  row_aisle: Int,
) -> Bool {
  any i, aisle in aisles {
    i != row_aisle
      and leads_to(lot, aisles, side, i, true)
      and (aisle.kind is :row
        or any apron in aprons { holds(aisle.area, first_square(lot, apron)) })
  }
}

pub spec data Square { west: Int, east: Int, south: Int, north: Int }

// The first square inside an entrance, which its apron leads to.
pub spec fn first_square(lot: Lot, apron: Apron) -> Square {
  (depth, width) = along_and_across(apron.area, apron.axis)
  leads_up =
    lot.entrances.get(apron.entrance) is some(entrance) and inward(entrance, apron.axis) > 0
  low = if leads_up { depth.high } else { depth.low - lot.aisle_width }
  match apron.axis {
    :x => Square { west: low, east: low + lot.aisle_width, south: width.low, north: width.high }
    :y => Square { west: width.low, east: width.high, south: low, north: low + lot.aisle_width }
  }
}

pub spec fn holds(area: Rect, square: Square) -> Bool {
  spans(area.x, square.west, square.east) and spans(area.y, square.south, square.north)
}

pub spec fn is_level_with(square: Square, axis: Axis, span: Span) -> Bool {
  if axis is :x {
    span.low == square.west and span.high == square.east
  } else {
    span.low == square.south and span.high == square.north
  }
}

// Rule 10: each stall is in an unbroken line of at least `min_group` of them.
pub spec fn keeps_min_group(lot: Lot, stalls: [Stall]) -> Bool {
  every stall in stalls {
    any line: List<Stall> {
      is_unbroken_line(stalls, line) and line.has(stall) and line.size >= lot.min_group
    }
  }
}

pub spec fn is_unbroken_line(stalls: [Stall], line: [Stall]) -> Bool {
  (every stall in line { stalls.has(stall) })
    and every i in 1..line.size { touches_side_to_side(line[i - 1], line[i]) }
}

// They're in one row, and `b` begins just where `a` ends.
pub spec fn touches_side_to_side(a: Stall, b: Stall) -> Bool {
  a.front == b.front
    and if a.front is :north | :south {
      a.area.y == b.area.y and a.area.x.high == b.area.x.low
    } else {
      a.area.x == b.area.x and a.area.y.high == b.area.y.low
    }
}

pub spec fn accessible_in(layout: Layout) -> Int {
  layout.stalls.count(stall => stall.is_accessible)
}

// Stalls are only given up for accessible ones, or for fewer parts if entrances are to be joined.
pub spec fn is_no_worse(lot: Lot, chosen: Layout, other: Layout) -> Bool {
  if accessible_in(chosen) != accessible_in(other) {
    return accessible_in(chosen) > accessible_in(other)
  }

  saved = part_count(lot, other.aisles) - part_count(lot, chosen.aisles)
  if must_join(lot) and saved != 0 { saved > 0 } else { chosen.stalls.size >= other.stalls.size }
}

pub proof fn order_is_ignored(lot: Lot, layout: Layout, sorted: Layout) {
  require is_sound(lot, layout), is_permutation(sorted.stalls, layout.stalls)
  require sorted.aisles == layout.aisles, sorted.aprons == layout.aprons
  require sorted.turning_bays == layout.turning_bays
  claim is_sound(lot, sorted)
}

pub proof fn needs_an_entrance(lot: Lot, layout: Layout) {
  claim if is_sound(lot, layout) and layout.aprons.size == 0 { layout.stalls.size == 0 }

  if layout.aprons.size == 0 {
    none_is_reached(lot, layout.aisles, layout.aprons, layout.aisles.size)
  }
}

proof fn none_is_reached(lot: Lot, aisles: [Aisle], aprons: [Apron], end: Int) {
  require aprons.size == 0
  decreases end
  claim every i in 0..end { not can_drive_to(lot, aisles, aprons, i) }

  if end > 0 { none_is_reached(lot, aisles, aprons, end - 1) }
}
