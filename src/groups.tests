import ./layouts { Side }
import ./samples { plain_lot, rect }

fn stall_at(x: Int, y: Int = 0, front: Side = :north) -> Stall {
  Stall { area: rect(x, y, x + 250, y + 500), front }
}

test "stalls that touch side to side are a group, and any gap ends it" {
  expect of([stall_at(501), stall_at(250), stall_at(0)])
    == [[stall_at(0), stall_at(250)], [stall_at(501)]]
}

test "stalls in different rows aren't a group, even if they touch" {
  other = stall_at(each(0, 250), each(-500, 1100), each(Side.north, Side.south))
  expect of([stall_at(0), other]).size == 2
}

test "crossing off leaves just the stalls that are in a long enough line" (places: List<u8>) {
  lot = Lot { ..plain_lot(9000, 9000), min_group: each(1, 2, 3, 5) }
  taken = Set.of(places.map(place => Int(place) % 16))
  staying = taken.filter(place => {
    var low = place, high = place
    while taken.has(low - 1) { low -= 1 }
    while taken.has(high + 1) { high += 1 }
    high - low + 1 >= lot.min_group
  })

  expect without_small(lot, taken.map(place => stall_at(250 * place)))
    == staying.map(place => stall_at(250 * place))
}

test "an accessible stall needs its neighbors toward the nearer end first" {
  (accessible, min_group, low, high) =
    each((1, 1, 1, 2), (1, 2, 0, 2), (1, 4, 0, 4), (3, 2, 3, 5), (4, 3, 3, 6), (4, 6, 0, 6))
  var row = List.filled_by(6, i => stall_at(250 * i))
  row[accessible].is_accessible = true

  lot = Lot { ..plain_lot(9000, 9000), min_group }
  expect needed_for_accessible(lot, row + [stall_at(0, 1600)]) == row[low..high]
}
