// Row patterns: a row of stalls, an aisle and another row, repeated back to back across the lot.
import ./clearance { clear_spans }
import ./geometry { Axis, Rect, Span }
import ./layouts { Side }
import ./lots { Lot }

// The rows run along `axis`, and the first aisle begins `offset` from the lot's low side.
pub data Pattern { axis: Axis, offset: Int }

// A stretch of a row that's clear, and has an aisle all along its front.
pub data Run { along: Span, across: Span, front: Side }

pub fn Run.axis(self) -> Axis { @front.axis.other() }

pub fn Run.area(self) -> Rect { Rect.oriented(@axis(), @along, @across) }

// A row aisle, with the runs on both sides of it. An obstacle in its way makes it two of these.
pub data RowAisle { area: Rect, runs: List<Run> }

// The distance from one aisle to the next.
pub fn pitch(lot: Lot) -> Int { 2 * lot.stall_depth + lot.aisle_width }

// An edge is nearly straight if it strays from an axis by at most 1 cm in this many.
const straight_run = 50

// Every pattern to try. Besides the stepped offsets, it has those that steps would only hit by
// luck: a row or an aisle flush with a nearly straight edge, and an aisle in line with an entrance.
pub fn patterns(lot: Lot) -> List<Pattern> {
  var found = Set<Pattern>()
  for axis in Axis.all {
    Span { low, high } = lot.boundary.bounds.on(axis.other())

    // The steps go both ways from a first row that's flush with the lot's low side, for as long as
    // the aisle is in the lot.
    var starts: List<Int> = [low + lot.stall_depth]
    end = min(low + pitch(lot), high - lot.aisle_width + 1)
    for start in low + lot.stall_depth % lot.step..end by lot.step { starts.push(start) }

    for edge in lot.boundary.edges {
      reach = edge.on(axis.other())
      if straight_run * reach.length() > edge.on(axis).length() { continue }

      // They're flush with whichever of its ends is farther into the lot.
      if edge.left_is_high(axis.other()) {
        starts += [reach.high, reach.high + lot.stall_depth]
      } else {
        starts += [reach.low - lot.aisle_width, reach.low - lot.aisle_width - lot.stall_depth]
      }
    }

    for entrance in lot.entrances {
      if not entrance.axes().has(axis) { continue }
      starts += [entrance.gap(axis).low, entrance.gap(axis).high - lot.aisle_width]
    }

    for start in starts {
      found.add(Pattern { axis, offset: (start - low).floor_mod(pitch(lot)) })
    }
  }

  found.keys()
}

// The pattern's row aisles that have room for a stall, whether or not a car can get to them.
pub fn row_aisles(lot: Lot, pattern: Pattern) -> List<RowAisle> {
  extent = lot.boundary.bounds.on(pattern.axis.other())
  var found = List<RowAisle>()
  for low in extent.low + pattern.offset..=extent.high - lot.aisle_width by pitch(lot) {
    band = Span.starting_at(low, lot.aisle_width)
    for span in clear_spans(lot, pattern.axis, band) {
      if span.length() < lot.aisle_width { continue }
      aisle = Rect.oriented(pattern.axis, span, band)
      runs = runs_beside(lot, pattern.axis, aisle)
      if not runs.is_empty() { found.push(RowAisle { area: aisle, runs }) }
    }
  }

  found
}

// The runs that have room for a stall, on both sides of an aisle that goes along the axis.
pub fn runs_beside(lot: Lot, axis: Axis, aisle: Rect) -> List<Run> {
  band = aisle.on(axis.other())
  var runs = List<Run>()
  for (low, faces_high) in [(band.low - lot.stall_depth, true), (band.high, false)] {
    across = Span.starting_at(low, lot.stall_depth)
    for span in clear_spans(lot, axis, across) {
      along = span.intersection(aisle.on(axis))
      if along.length() < lot.stall_width { continue }
      runs.push(Run { along, across, front: Side.facing(axis.other(), faces_high) })
    }
  }

  runs
}
