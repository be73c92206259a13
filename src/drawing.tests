import random
import ./lots { Lot }
import ./samples { lot_of, with_doorway }

// The numbers that come between the last `start` and the next `end`.
fn numbers(svg: Str, start: Str, end: Str) -> List<Int> {
  rest = svg.split_text(start).last() else panic("there's always a piece")
  rest.cut_text(end).0.words().map(word => word.to_int() else panic("it's not a number"))
}

test "the whole caption is in the picture, which is only widened if it has to be" (seed: u32) {
  // The lot may be long either way, and on either side of the origin, and so may its doorway.
  var rng = random.new(seed)
  (west, width, height) = (rng.below(6000) - 5000, 600 + rng.below(3000), 1 + rng.below(6000))
  corners = [(west, 0), (west + width, 0), (west + width, height), (west, height)]
  open = lot_of(corners[..], [((west, 0), (west + 600, 0))])
  (door_x, door_y) = (west + rng.below(3000) - 1500, rng.below(10) * rng.below(1000))
  svg = to_svg(Report(Lot { ..with_doorway(open, door_x, door_y, 0), step: 1600 }))

  [left, top, across, down] = numbers(svg, `viewBox="`, `"`) else panic("a view has four numbers")
  size = numbers(svg, `font-size="`, `"`)[0]
  (middle, base) = (numbers(svg, "<text x='", "'")[0], numbers(svg, "' y='", "'")[0])
  caption = (svg.split_text("em'>").last() else "").cut('<').0
  expect caption.ends_with(" cm of paint")
  expect top <= base - 2 * size and base <= top + down

  // These are in tenths of a centimeter.
  half = 3 * size * caption.char_count()
  words = Span { low: 10 * middle - half, high: 10 * middle + half }
  expect Span.starting_at(10 * left, 10 * across).covers(words)

  usual = Span { low: min(west, door_x) - 5 * size, high: max(west + width, door_x) + 5 * size }
  if (Span { low: 10 * usual.low, high: 10 * usual.high }).covers(words) {
    expect Span.starting_at(left, across) == usual
  }
}
