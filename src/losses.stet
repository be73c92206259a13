// What each obstacle costs: the stalls that the plan's rows would gain if it alone were gone.
import parallel
import ./filling
import ./geometry { Shape }
import ./layouts { Layout }
import ./lots { Lot }
import ./plans { Plan }
import ./ranking
import ./spots { Spot }

// A count for each of the lot's obstacles, in order.
pub fn lost_stalls(lot: Lot, plan: Plan) -> List<Int> {
  planned = ranking.score(lot, plan.layout)
  parallel.filled_by(lot.obstacles.size, index => {
    var cleared = copy lot
    removed = cleared.obstacles.remove(index)

    // The aisles can stay where they are. Routing them afresh can also reach a row aisle that was
    // cut off.
    rerouted = plan.methods.map(method => method.best_layout(cleared, plan.pattern))
    var gain = 0
    for layout in rerouted + [refilled(cleared, plan)] {
      score = ranking.score(cleared, layout)
      if score.accessible < planned.accessible or score.parts > planned.parts { continue }
      if not is_in_the_way(removed.shape, layout) { continue }
      gain = max(gain, layout.stalls.size - plan.layout.stalls.size)
    }

    gain
  })
}

// A fresh search can be luckier than the plan's. If its layout fits with the obstacle standing, the
// obstacle isn't what cost those stalls.
fn is_in_the_way(shape: Shape, layout: Layout) -> Bool {
  // An obstacle is let off only if the layout needs no point of its ground.
  claim every spot: Spot {
    if not result and spot.is_in_shape(shape) {
      (every stall in layout.stalls { not spot.is_in_rect(stall.area) })
        and (every aisle in layout.aisles { not spot.is_in_rect(aisle.area) })
        and (every apron in layout.aprons { not spot.is_in_rect(apron.area) })
        and (every bay in layout.turning_bays { not spot.is_in_rect(bay.area) })
    }
  }

  layout.stalls.any(stall => shape.overlaps(stall.area))
    or layout.aisles.any(aisle => shape.overlaps(aisle.area))
    or layout.aprons.any(apron => shape.overlaps(apron.area))
    or layout.turning_bays.any(bay => shape.overlaps(bay.area))
}

// The turning bays get as full a search as the plan's had, or a gain could go unseen.
fn refilled(lot: Lot, plan: Plan) -> Layout {
  filling.refill(lot, plan.pattern.axis, plan.layout.aisles, plan.layout.aprons, :full)
}
