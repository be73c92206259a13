// The lines to paint. Each stall has a line along both sides and its back, and an open front.
import ./geometry { Axis, Point, Segment, Span }
import ./layouts { Side, Stall }

// A line that runs along `axis`, at `at` on the other one.
pub data Line { axis: Axis, at: Int, along: Span }

pub fn Line.segment(self) -> Segment {
  Segment {
    from: Point.oriented(@axis, @along.low, @at),
    to: Point.oriented(@axis, @along.high, @at),
  }
}

// The stalls' lines, with those that overlap or continue each other made into one.
pub fn lines(stalls: [Stall]) -> List<Line> { merged(stalls.flat_map(stall => outline(stall))) }

pub fn total_length(lines: [Line]) -> Int { lines.sum(line => line.along.length()) }

fn outline(stall: Stall) -> List<Line> {
  Side.all.filter(side => side != stall.front).map(side => edge(stall, side))
}

fn edge(stall: Stall, side: Side) -> Line {
  depth = stall.area.on(side.axis)
  at = if side.is_high { depth.high } else { depth.low }
  Line { axis: side.axis.other(), at, along: stall.area.on(side.axis.other()) }
}

fn merged(pieces: [Line]) -> List<Line> {
  var found = List<Line>()
  for piece in pieces.sorted_by(line => (Int(line.axis), line.at, line.along.low)) {
    if edit found.last() is some(last)
        and last.axis == piece.axis
        and last.at == piece.at
        and piece.along.low <= last.along.high {
      last.along.high = max(last.along.high, piece.along.high)
    } else {
      found.push(piece)
    }
  }

  found
}
