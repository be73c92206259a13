// Checks a finished layout against the rules, one rectangle at a time. It knows nothing of how the
// layout was found, and has to stay that way, so that a slip in the search can't also hide itself.
import ./circulation
import ./geometry { Rect }
import ./groups
import ./layouts { Aisle, Apron, Layout, Stall }
import ./lots { Lot }
import ./rules

pub type Fault =
  | stall_misshapen
  | stall_blocked
  | stall_overlaps
  | stall_off_aisle
  | stall_far_from_doorway
  | group_too_small
  | aisle_narrow
  | aisle_blocked
  | aisle_cut_off
  | entrance_cut_off
  | turning_bay_misshapen
  | turning_bay_blocked
  | turning_bay_overlaps
  | turning_bay_off_aisle
  | dead_end_too_long

pub fn find_fault(lot: Lot, layout: Layout) -> Fault? {
  claim if result is none { rules.is_sound(lot, layout) }

  for i, aisle in layout.aisles {
    // A car can drive to every earlier aisle, so joining one of them is enough.
    invariant every j in 0..i { rules.can_drive_to(lot, layout.aisles, layout.aprons, j) }

    if not fits_a_car(lot, aisle.area) { return :aisle_narrow }
    if not is_clear(lot, aisle.area) { return :aisle_blocked }
    if not is_connected(lot, aisle, layout.aisles[..i], layout.aprons) { return :aisle_cut_off }
  }

  if lot.joins_entrances()
      and not layout.aprons.all(
        apron => layout.aisles.any(aisle => leads_into(lot, apron, aisle))
      ) {
    return :entrance_cut_off
  }

  for i, stall in layout.stalls {
    if not has_its_size(lot, stall) { return :stall_misshapen }
    if not is_clear(lot, stall.area) { return :stall_blocked }
    if layout.stalls[..i].any(other => other.area.overlaps(stall.area))
        or layout.aisles.any(aisle => aisle.area.overlaps(stall.area))
        or layout.aprons.any(apron => apron.area.overlaps(stall.area)) {
      return :stall_overlaps
    }

    if not layout.aisles.any(aisle => opens_onto(stall, aisle)) { return :stall_off_aisle }
    if stall.is_accessible and not is_near_doorway(lot, stall) { return :stall_far_from_doorway }
  }

  if not groups.are_large_enough(lot, layout.stalls) { return :group_too_small }
  if lot.circulation?.max_dead_end is some(limit)
      and circulation.longest_dead_end(lot, layout) > limit {
    return :dead_end_too_long
  }

  find_turning_bay_fault(lot, layout)
}

fn find_turning_bay_fault(lot: Lot, layout: Layout) -> Fault? {
  proved require every i in 0..layout.aisles.size {
    rules.can_drive_to(lot, layout.aisles, layout.aprons, i)
  }

  claim if result is none { rules.has_sound_turning_bays(lot, layout) }

  for i, bay in layout.turning_bays {
    if bay.area.on(bay.front.axis).length() != lot.stall_depth
        or bay.area.on(bay.front.axis.other()).length() != lot.aisle_width {
      return :turning_bay_misshapen
    }

    if not is_clear(lot, bay.area) { return :turning_bay_blocked }
    if layout.turning_bays[..i].any(other => other.area.overlaps(bay.area))
        or layout.stalls.any(stall => stall.area.overlaps(bay.area))
        or layout.aisles.any(aisle => aisle.area.overlaps(bay.area))
        or layout.aprons.any(apron => apron.area.overlaps(bay.area)) {
      return :turning_bay_overlaps
    }

    if not layout.aisles.any(
      aisle => circulation.is_in_front(lot, aisle.area, bay.area, bay.front)
    ) {
      return :turning_bay_off_aisle
    }
  }

  none
}

fn is_clear(lot: Lot, area: Rect) -> Bool {
  claim if result { rules.is_open_ground(lot, area) }

  lot.boundary.encloses(area) and not lot.obstacles.any(obstacle => obstacle.shape.overlaps(area))
}

// Whether the area is an aisle's width both ways.
fn fits_a_car(lot: Lot, area: Rect) -> Bool {
  area.x.length() >= lot.aisle_width and area.y.length() >= lot.aisle_width
}

fn is_connected(lot: Lot, aisle: Aisle, earlier: [Aisle], aprons: [Apron]) -> Bool {
  earlier.any(other => fits_a_car(lot, other.area.intersection(aisle.area)))
    or aprons.any(apron => leads_into(lot, apron, aisle))
}

fn leads_into(lot: Lot, apron: Apron, aisle: Aisle) -> Bool {
  claim if result { rules.leads_in(lot, apron, aisle.area) }

  entrance = lot.entrances[apron.entrance]
  axis = apron.axis
  width = apron.area.on(axis.other())
  if width.length() < lot.aisle_width or not aisle.area.on(axis.other()).covers(width) {
    return false
  }

  // An entrance is at least an aisle wide, but a slanted one's gap can be less. Then nothing but a
  // driveway that's flush with the inner gatepost leaves a full width to pass that by.
  gap = entrance.gap(axis)
  is_flush = width.covers(gap) and [width.low, width.high].has(entrance.inner_post(axis))
  if not entrance.axes().has(axis) or not (gap.covers(width) or is_flush) { return false }

  depth = apron.area.on(axis)
  run = aisle.area.on(axis)
  meets_aisle = if entrance.leads_up(axis) { depth.high == run.low } else { depth.low == run.high }
  if not meets_aisle or not depth.covers(entrance.edge.shadow(axis, width.intersection(gap))) {
    return false
  }

  apron.area.is_empty()
    or not (lot.boundary.edges.any(edge => edge != entrance.edge and edge.enters(apron.area))
      or lot.obstacles.any(obstacle => obstacle.shape.overlaps(apron.area)))
}

fn has_its_size(lot: Lot, stall: Stall) -> Bool {
  claim result == rules.has_its_size(lot, stall)

  width = if stall.is_accessible {
    lot.accessible?.width else return false
  } else {
    lot.stall_width
  }

  stall.area.on(stall.front.axis).length() == lot.stall_depth
    and stall.area.on(stall.front.axis.other()).length() == width
}

fn opens_onto(stall: Stall, aisle: Aisle) -> Bool {
  // An aisle that stays out of the stall has all its width in front of it.
  claim every lot: Lot {
    if result
        and rules.has_its_size(lot, stall)
        and rules.share_a_full_width(lot, aisle.area, aisle.area)
        and not aisle.area.overlaps(stall.area) {
      rules.is_in_front(lot, aisle.area, stall.area, stall.front)
    }
  }

  front = stall.front_line()
  aisle.area.x.covers(front.x) and aisle.area.y.covers(front.y)
}

fn is_near_doorway(lot: Lot, stall: Stall) -> Bool {
  claim if result and not stall.area.is_empty() { rules.is_near_enough(lot, stall) }

  request = lot.accessible else return false
  limit = request.max_distance else return true
  stall.area.squared_distance_to(request.doorway) <= limit * limit
}
