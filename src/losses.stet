// What each obstacle costs: the stalls that the plan's rows would gain if it alone were gone.
import parallel
import ./layouts { Layout }
import ./lots { Lot }
import ./planner { Plan }
import ./rows
import ./stalls

// A count for each of the lot's obstacles, in order.
pub fn lost_stalls(lot: Lot, plan: Plan) -> List<Int> {
  parallel.filled_by(lot.obstacles.size, index => {
    var cleared = copy lot
    _ = cleared.obstacles.remove(index)

    // The aisles can stay where they are. Routing them afresh can also reach a bay that was cut
    // off.
    var gain = 0
    for layout in [refilled(cleared, plan), planner.lay_out(cleared, plan.pattern)] {
      if layout.accessible_count() < plan.layout.accessible_count() { continue }
      gain = max(gain, layout.stalls.size - plan.layout.stalls.size)
    }

    gain
  })
}

fn refilled(lot: Lot, plan: Plan) -> Layout {
  Layout { aisles, aprons, .. } = plan.layout
  ground = aisles.map(aisle => aisle.area) + aprons.map(apron => apron.area)
  runs = aisles
    .filter(aisle => aisle.kind is :row)
    .flat_map(aisle => rows.runs_beside(lot, plan.pattern.axis, aisle.area))
    .flat_map(run => stalls.outside(run, ground))
  Layout { stalls: stalls.fill(lot, runs), aisles, aprons }
}
