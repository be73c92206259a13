// Groups: unbroken lines of stalls in one row, each touching the next side to side.
import ./geometry { Span }
import ./layouts { Stall }
import ./lots { Lot }
import ./rules

// The stalls may be in any order. Each group's are from west to east, or south to north.
pub fn of(stalls: [Stall]) -> List<List<Stall>> {
  claim every group in result { rules.is_unbroken_line(stalls, group) }
  claim every stall in stalls {
    any group in result { group.has(stall) }
  }

  var found = List<List<Stall>>()
  for stall in stalls.sorted_by(each => (Int(each.front), across(each).low, along(each).low)) {
    if edit found.last() is some(group) and group.last() is some(last) and is_next(last, stall) {
      group.push(stall)
    } else {
      found.push([stall])
    }
  }

  found
}

pub fn are_large_enough(lot: Lot, stalls: [Stall]) -> Bool {
  claim if result { rules.keeps_min_group(lot, stalls) }

  of(stalls).all(group => group.size >= lot.min_group)
}

// The stalls that stay if each small group is crossed off.
pub fn without_small(lot: Lot, stalls: [Stall]) -> List<Stall> {
  kept = Set.of(of(stalls).filter(group => group.size >= lot.min_group).flat_map(group => group))
  stalls.filter(stall => kept.has(stall))
}

fn is_next(a: Stall, b: Stall) -> Bool {
  claim result == rules.touches_side_to_side(a, b)

  a.front == b.front and across(a) == across(b) and along(a).high == along(b).low
}

fn along(stall: Stall) -> Span { stall.area.on(stall.front.axis.other()) }

fn across(stall: Stall) -> Span { stall.area.on(stall.front.axis) }

// The accessible stalls, with enough of their neighbors to make up `min_group`. Those are taken
// toward the group's nearer end first, which leaves an aisle the longest stretch to cross.
pub fn needed_for_accessible(lot: Lot, stalls: [Stall]) -> List<Stall> {
  of(stalls).flat_map(group => {
    before = group.find_where(stall => stall.is_accessible) else return []
    count = group.count(stall => stall.is_accessible)
    after = group.size - before - count
    lacking = max(lot.min_group - count, 0)
    from_before = if before <= after { min(before, lacking) } else { max(lacking - after, 0) }
    copy group[before - from_before..before + count + lacking - from_before]
  })
}
