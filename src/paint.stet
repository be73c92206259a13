// The lines to paint. Each stall has a line along both sides and its back, and an open front.
// A turning bay has all four.
import ./geometry { Axis, Point, Rect, Segment, Span }
import ./layouts { Stall, TurningBay }

part proofs/paint

// A line that runs along `axis`, at `at` on the other one.
pub data Line { axis: Axis, at: Int, along: Span }

pub fn Line.segment(self) -> Segment {
  Segment {
    from: Point.oriented(@axis, @along.low, @at),
    to: Point.oriented(@axis, @along.high, @at),
  }
}

// One centimeter of a line, from `along` to `along + 1`.
spec data Mark { axis: Axis, at: Int, along: Int }

spec fn covers(line: Line, mark: Mark) -> Bool {
  line.axis == mark.axis and line.at == mark.at and line.along.low <= mark.along < line.along.high
}

spec fn is_painted(lines: [Line], mark: Mark) -> Bool {
  any line in lines { covers(line, mark) }
}

// Whether the mark is on one of the stall's four sides, other than its front.
spec fn needs_paint(stall: Stall, mark: Mark) -> Bool {
  Rect { x, y } = stall.area
  match mark.axis {
    :x => x.low <= mark.along < x.high
      and ((mark.at == y.low and stall.front != :south)
        or (mark.at == y.high and stall.front != :north))
    :y => y.low <= mark.along < y.high
      and ((mark.at == x.low and stall.front != :west)
        or (mark.at == x.high and stall.front != :east))
  }
}

spec fn is_on_a_side(area: Rect, mark: Mark) -> Bool {
  (along, across) = if mark.axis is :x { (area.x, area.y) } else { (area.y, area.x) }
  along.low <= mark.along < along.high and (mark.at == across.low or mark.at == across.high)
}

spec fn is_needed(stalls: [Stall], bays: [TurningBay], mark: Mark) -> Bool {
  (any stall in stalls { needs_paint(stall, mark) })
    or any bay in bays { is_on_a_side(bay.area, mark) }
}

// Just what the stalls and turning bays need is painted, and no centimeter is in two lines.
pub spec fn are_lines_of(lines: [Line], stalls: [Stall], bays: [TurningBay]) -> Bool {
  share_nothing(lines)
    and every mark: Mark { is_painted(lines, mark) == is_needed(stalls, bays, mark) }
}

spec fn share_nothing(lines: [Line]) -> Bool {
  every mark: Mark {
    every i in 0..lines.size {
      every j in 0..i { not (covers(lines[i], mark) and covers(lines[j], mark)) }
    }
  }
}

// Rule 5: the length is the number of centimeters that need paint, however many stalls share each.
pub spec fn is_length_for(length: Int, stalls: [Stall], bays: [TurningBay]) -> Bool {
  any tally: Tally {
    is_tally_for(tally, stalls, bays) and tally.marks.size == length
  }
}

spec data Tally { marks: List<Mark> }

spec fn is_tally_for(tally: Tally, stalls: [Stall], bays: [TurningBay]) -> Bool {
  every mark: Mark {
    tally.marks.count_of(mark) == Int(is_needed(stalls, bays, mark))
  }
}

spec fn length_of(lines: [Line]) -> Int { lines.sum(line => line.along.high - line.along.low) }

spec fn run_forward(lines: [Line]) -> Bool {
  every line in lines { line.along.low < line.along.high }
}

// All the lines, with those that overlap or continue each other made into one.
pub fn lines(stalls: [Stall], bays: [TurningBay] = []) -> List<Line> {
  claim are_lines_of(result, stalls, bays)
  claim if (every stall in stalls { not stall.area.is_empty() })
      and every bay in bays { not bay.area.is_empty() } {
    is_length_for(length_of(result), stalls, bays)
  } by {
    measured_once(result, stalls, bays)
  }

  merged(stalls.flat_map(stall => outline(stall)) + bays.flat_map(bay => sides(bay.area)))
}

pub fn total_length(lines: [Line]) -> Int {
  claim result == length_of(lines)

  lines.sum(line => line.along.length())
}

fn outline(stall: Stall) -> List<Line> {
  claim every mark: Mark { is_painted(result, mark) == needs_paint(stall, mark) }
  claim stall.area.is_empty() or run_forward(result)

  Rect { x, y } = stall.area
  var found = List<Line>()
  if stall.front != :south { found.push(Line { axis: :x, at: y.low, along: x }) }
  if stall.front != :north { found.push(Line { axis: :x, at: y.high, along: x }) }
  if stall.front != :west { found.push(Line { axis: :y, at: x.low, along: y }) }
  if stall.front != :east { found.push(Line { axis: :y, at: x.high, along: y }) }
  found
}

fn sides(area: Rect) -> List<Line> {
  claim every mark: Mark { is_painted(result, mark) == is_on_a_side(area, mark) }
  claim area.is_empty() or run_forward(result)

  Rect { x, y } = area
  [
    Line { axis: :x, at: y.low, along: x },
    Line { axis: :x, at: y.high, along: x },
    Line { axis: :y, at: x.low, along: y },
    Line { axis: :y, at: x.high, along: y },
  ]
}

fn sort_key(line: Line) -> (Int, Int, Int) { (Int(line.axis), line.at, line.along.low) }

// Whether `a` sorts before `b`, and doesn't reach it.
spec fn is_before(a: Line, b: Line) -> Bool {
  sort_key(a) <= sort_key(b) and (a.axis != b.axis or a.at != b.at or a.along.high < b.along.low)
}

fn merged(pieces: [Line]) -> List<Line> {
  claim every mark: Mark { is_painted(result, mark) == is_painted(pieces, mark) }
  claim if run_forward(pieces) { run_forward(result) }
  claim every i in 0..result.size {
    every j in 0..i { is_before(result[j], result[i]) }
  }

  sorted = pieces.sorted_by(line => sort_key(line))
  var found = List<Line>()
  for done, piece in sorted {
    invariant every mark: Mark { is_painted(found, mark) == is_painted(sorted[..done], mark) }

    // The lines so far are in order and apart, so a piece can only join the last of them.
    invariant every i in 0..found.size {
      every j in 0..i { is_before(found[j], found[i]) }
    }

    invariant every line in found {
      every later in sorted[done..] { sort_key(line) <= sort_key(later) }
    }

    if edit found.last() is some(last)
        and last.axis == piece.axis
        and last.at == piece.at
        and piece.along.low <= last.along.high {
      last.along.high = max(last.along.high, piece.along.high)
    } else {
      found.push(piece)
    }
  }

  found
}
