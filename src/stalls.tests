import ./samples { plain_lot, rect, with_doorway }

fn run_at(low: Int, high: Int, y: Int = 0) -> Run {
  Run { along: Span { low, high }, across: Span.starting_at(y, 500), front: :north }
}

fn accessible_areas(stalls: [Stall]) -> List<Rect> {
  stalls.filter(stall => stall.is_accessible).map(stall => stall.area)
}

test "a run is cut by an aisle that crosses it, and not by one that touches it" {
  expect outside(run_at(0, 2000), [rect(300, 499, 900, 1100), rect(0, 500, 2000, 1100)])
    == [run_at(0, 300), run_at(900, 2000)]
}

test "accessible stalls go to the nearest runs" {
  lot = with_doorway(plain_lot(9000, 9000), 0, 0, 3)
  stalls = fill(lot, [run_at(0, 2000, y: 3000), run_at(0, 800), run_at(0, 2000, y: 1100)])
  expect accessible_areas(stalls)
    == [rect(0, 0, 360, 500), rect(360, 0, 720, 500), rect(0, 1100, 360, 1600)]
}

test "an ordinary stall is given up only to get within the distance" {
  // There's room for one ordinary stall, but only with the block at an end of the run.
  lot = Lot { ..plain_lot(9000, 9000), stall_width: 300 }
  thrifty = fill(with_doorway(lot, 510, 0, 2), [run_at(0, 1020)])
  expect thrifty.size == 3

  tight = fill(with_doorway(lot, 510, 0, 2, max_distance: 100), [run_at(0, 1020)])
  expect tight.size == 2
    and accessible_areas(tight) == [rect(150, 0, 510, 500), rect(510, 0, 870, 500)]
}

type Place = Int where 0 <= it <= 3000
type Few = Int where 0 <= it <= 9

test "a run holds as many stalls as its length allows" (length: Place, door: Place, count: Few) {
  stalls = fill(with_doorway(plain_lot(9000, 9000), door, 700, count), [run_at(0, length)])
  accessible = min(count, length / 360)
  expect accessible_areas(stalls).size == accessible
  expect stalls.size == accessible + (length - 360 * accessible) / 250
}

test "a request is met if any place in the run meets it" (door: Place, limit: Place, count: Few) {
  if count == 0 { return }
  lot = with_doorway(plain_lot(9000, 9000), door, 600, count, max_distance: limit + 1)
  var can_be_met = false
  for low in 100..=2500 - 360 * count {
    gap = max(max(low + 360 * (count - 1) - door, door - (low + 360)), 0)
    if gap * gap + 100 * 100 <= (limit + 1) * (limit + 1) { can_be_met = true }
  }

  expect (accessible_areas(fill(lot, [run_at(100, 2500)])).size == count) == can_be_met
}

test "a run that holds too few for a group is left bare" (length: Place, most: Few) {
  lot = Lot { ..plain_lot(9000, 9000), min_group: most + 1 }
  runs = [run_at(0, length)]
  all = fill(plain_lot(9000, 9000), runs)
  expect fill(lot, runs) == if all.size > most { all } else { [] }
  expect capacity(lot, runs) == fill(lot, runs).size
}

test "an accessible stall goes past a run where it would stand alone" {
  // The second run has room for it, or for two ordinary stalls.
  lot = Lot { ..with_doorway(plain_lot(9000, 9000), 0, 0, 1), min_group: 2 }
  stalls = fill(lot, [run_at(0, 400), run_at(500, 1109), run_at(1200, 1810)])
  expect accessible_areas(stalls) == [rect(1200, 0, 1560, 500)] and stalls.size == 4
}

test "a run takes as many accessible stalls as any place in it allows with its group kept" (
  length: Place,
  door: Place,
  limit: Place,
) {
  min_group = each(1..=6)
  lot = Lot { ..with_doorway(plain_lot(9000, 9000), door, 500, 4, limit / 4 + 1), min_group }
  var most = 0
  for count in 1..=4 {
    for low in 0..=length - 360 * count {
      gap = max(low + 360 * (count - 1) - door, door - (low + 360))
      size = low / 250 + count + (length - low - 360 * count) / 250
      if gap <= limit / 4 + 1 and size >= min_group { most = count }
    }
  }

  stalls = fill(lot, [run_at(0, length)])
  expect accessible_areas(stalls).size == most
  expect if length / 250 < min_group { stalls.is_empty() } else { stalls.size >= min_group }
}
