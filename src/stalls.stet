// Divides runs into stalls.
import ./clearance
import ./geometry { Rect, Span }
import ./layouts { Stall }
import ./lots { Lot }
import ./rows { Run }

// What's left of the run when `ground` is kept open.
pub fn outside(run: Run, ground: [Rect]) -> List<Run> {
  cuts =
    ground.filter_map(area => if area.overlaps(run.area()) { area.on(run.axis()) } else { none })
  clearance.without(run.along, cuts).map(along => Run { ..run, along })
}

pub fn fill(lot: Lot, runs: [Run]) -> List<Stall> {
  var stalls = List<Stall>()
  for run in runs {
    for low in run.along.low..=run.along.high - lot.stall_width by lot.stall_width {
      area = Run { ..run, along: Span.starting_at(low, lot.stall_width) }.area()
      stalls.push(Stall { area, front: run.front })
    }
  }

  stalls
}
