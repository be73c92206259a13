import ./layouts { Side }
import ./samples { rect }

test "a stall has two sides and a back" {
  expect lines([Stall { area: rect(0, 0, 250, 500), front: :north }]) == [
    Line { axis: :x, at: 0, along: Span { low: 0, high: 250 } },
    Line { axis: :y, at: 0, along: Span { low: 0, high: 500 } },
    Line { axis: :y, at: 250, along: Span { low: 0, high: 500 } },
  ]
}

test "neighbors share a side, and back-to-back stalls share what they have of a back" {
  found = lines([
    Stall { area: rect(0, 0, 250, 500), front: :south },
    Stall { area: rect(250, 0, 500, 500), front: :south },
    Stall { area: rect(400, 500, 760, 1000), front: :north },
  ])
  expect found.size == 6 and total_length(found) == 5 * 500 + 760
}

test "a turning bay has four sides, and shares one with its neighbor" {
  found = lines(
    [Stall { area: rect(0, 0, 250, 500), front: :north }],
    [TurningBay { area: rect(250, 0, 850, 500), front: :north }],
  )
  expect found.size == 5 and total_length(found) == 3 * 500 + 850 + 600
}

type Small = Int where 0 <= it <= 4

test "the length is the number of different centimeters that get paint" (
  drawn: [(Small, Small, Small, Small, Side)],
) {
  var stalls = List<Stall>(), painted = Set<(Int, Int, Int, Int)>()
  for (left, bottom, width, height, front) in drawn {
    right = left + width + 1
    top = bottom + height + 1
    stalls.push(Stall { area: rect(left, bottom, right, top), front })
    for x in left..right {
      if front != :south { painted.add((x, bottom, x + 1, bottom)) }
      if front != :north { painted.add((x, top, x + 1, top)) }
    }

    for y in bottom..top {
      if front != :west { painted.add((left, y, left, y + 1)) }
      if front != :east { painted.add((right, y, right, y + 1)) }
    }
  }

  expect total_length(lines(stalls)) == painted.size
}
