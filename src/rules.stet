// The rules of NOTES.md, as claims state them. They read a lot's and a layout's fields and call
// none of the program's code, so that a slip there can't also change a rule.
import ./geometry { Rect }
import ./layouts { Layout, Stall }
import ./lots { Lot }
import ./spots { Spot, squared }

// All that the audit promises of a layout that passes it.
pub spec fn is_sound(lot: Lot, layout: Layout) -> Bool {
  has_no_overlap(layout) and every stall in layout.stalls {
    is_open_ground(lot, stall.area) and has_its_size(lot, stall) and is_near_enough(lot, stall)
  }
}

// Rule 1: every point of the area is within the lot, and in no obstacle.
pub spec fn is_open_ground(lot: Lot, area: Rect) -> Bool {
  every spot: Spot {
    if spot.is_in_rect(area) {
      spot.is_in_polygon(lot.boundary) and is_unobstructed(lot, spot)
    }
  }
}

spec fn is_unobstructed(lot: Lot, spot: Spot) -> Bool {
  every obstacle in lot.obstacles { not spot.is_in_shape(obstacle.shape) }
}

// Rule 3, for sizes.
pub spec fn has_its_size(lot: Lot, stall: Stall) -> Bool {
  Rect { x, y } = stall.area
  (width, depth) = if stall.front is :north | :south { (x, y) } else { (y, x) }
  depth.high - depth.low == lot.stall_depth
    and if stall.is_accessible {
      lot.accessible is some(request) and width.high - width.low == request.width
    } else {
      width.high - width.low == lot.stall_width
    }
}

// Rule 3, for overlaps.
pub spec fn has_no_overlap(layout: Layout) -> Bool {
  every i, stall in layout.stalls {
    (every j in 0..i { are_apart(layout.stalls[j].area, stall.area) })
      and (every aisle in layout.aisles { are_apart(aisle.area, stall.area) })
      and (every apron in layout.aprons { are_apart(apron.area, stall.area) })
  }
}

pub spec fn are_apart(a: Rect, b: Rect) -> Bool {
  every spot: Spot { not (spot.is_in_rect(a) and spot.is_in_rect(b)) }
}

// An accessible stall's nearest point is within any `max_distance` of the doorway.
pub spec fn is_near_enough(lot: Lot, stall: Stall) -> Bool {
  request = lot.accessible else return true
  limit = request.max_distance else return true
  Rect { x, y } = stall.area
  east = min(max(request.doorway.x, x.low), x.high) - request.doorway.x
  north = min(max(request.doorway.y, y.low), y.high) - request.doorway.y
  not stall.is_accessible or squared(east) + squared(north) <= squared(limit)
}
