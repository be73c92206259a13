// Row patterns: a row of stalls, an aisle and another row, repeated back to back across the lot.
import ./clearance { clear_spans }
import ./geometry { Axis, Rect, Span }
import ./layouts { Side }
import ./lots { Lot }

// The rows run along `axis`, and the first aisle begins `offset` from the lot's low side.
pub data Pattern { axis: Axis, offset: Int }

// A stretch of a row that's clear, and has an aisle all along its front.
pub data Run { along: Span, across: Span, front: Side }

pub fn Run.axis(self) -> Axis { @front.axis.other() }

pub fn Run.area(self) -> Rect { Rect.oriented(@axis(), @along, @across) }

// An unbroken piece of a row aisle, with the runs on both sides of it.
pub data Bay { aisle: Rect, runs: List<Run> }

// The distance from one aisle to the next.
pub fn pitch(lot: Lot) -> Int { 2 * lot.stall_depth + lot.aisle_width }

// Every pattern to try. Besides the stepped offsets, it has those that steps would only hit by
// luck: a row or an aisle flush with a straight edge, and an aisle in line with an entrance.
pub fn patterns(lot: Lot) -> List<Pattern> {
  var found = Set<Pattern>()
  for axis in Axis.all {
    low = lot.boundary.bounds.on(axis.other()).low
    var starts = List<Int>()
    for shift in 0..pitch(lot) by lot.step { starts.push(low + lot.stall_depth + shift) }
    for edge in lot.boundary.edges {
      reach = edge.on(axis.other())
      if reach.length() > 0 { continue }
      if edge.left_is_high(axis.other()) {
        starts += [reach.low, reach.low + lot.stall_depth]
      } else {
        starts += [reach.low - lot.aisle_width, reach.low - lot.aisle_width - lot.stall_depth]
      }
    }

    for entrance in lot.entrances {
      if entrance.axis == axis {
        starts += [entrance.gap.low, entrance.gap.high - lot.aisle_width]
      }
    }

    for start in starts {
      found.add(Pattern { axis, offset: (start - low).floor_mod(pitch(lot)) })
    }
  }

  found.keys()
}

// The pattern's bays that have room for a stall, whether or not a car can get to them.
pub fn bays(lot: Lot, pattern: Pattern) -> List<Bay> {
  across = pattern.axis.other()
  extent = lot.boundary.bounds.on(across)
  var found = List<Bay>()
  for low in extent.low + pattern.offset..=extent.high - lot.aisle_width by pitch(lot) {
    band = Span.starting_at(low, lot.aisle_width)
    runs = clear_runs(
      lot,
      Span.starting_at(low - lot.stall_depth, lot.stall_depth),
      Side.facing(across, true),
    ) + clear_runs(lot, Span.starting_at(band.high, lot.stall_depth), Side.facing(across, false))
    for span in clear_spans(lot, pattern.axis, band) {
      beside = runs
        .map(run => Run { ..run, along: run.along.intersection(span) })
        .filter(run => run.along.length() >= lot.stall_width)
      if span.length() >= lot.aisle_width and not beside.is_empty() {
        found.push(Bay { aisle: Rect.oriented(pattern.axis, span, band), runs: beside })
      }
    }
  }

  found
}

fn clear_runs(lot: Lot, across: Span, front: Side) -> List<Run> {
  clear_spans(lot, front.axis.other(), across).map(along => Run { along, across, front })
}
