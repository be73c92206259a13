// A plan, and the work that's too slow to do for any but a winning one.
import ./filling
import ./layouts { Layout }
import ./lots { Lot }
import ./methods { Method }
import ./ranking { is_better }
import ./rows { Pattern }
import ./rules { accessible_in }
import ./trials

pub data Plan {
  pattern: Pattern,
  layout: Layout,
  patterns_tried: Int,
  methods: List<Method> = [Method {}],  // all that led to the layout
}

// The plan, after a step has found a better layout. `vary` says what that step does to a method.
// The methods without the step stay too, since one of them may gain more once an obstacle is gone.
pub fn Plan.improved_to(self, take layout: Layout, vary: fn(Method) -> Method) -> Plan {
  claim result.layout == layout

  Plan { ..self, layout, methods: Set.of(@methods + @methods.map(vary)).keys() }
}

// Fills the rows again, and then tries a detour. Every pattern has had one if it's short of
// accessible stalls. The winner gets one even if it isn't, since that may bring them nearer.
pub fn reworked(lot: Lot, take winner: Plan) -> Plan {
  claim ranking.score(lot, result.layout) returns _
  claim not is_better(lot, winner.layout, result.layout)
  claim accessible_in(result.layout) <= max(accessible_in(winner.layout), lot.accessible_wanted())

  layout = or_refilled(lot, winner.pattern, winner.layout)
  if 0 < lot.accessible_wanted() <= layout.accessible_count() {
    around = or_refilled(lot, winner.pattern, trials.best_layout(lot, winner.pattern, :detour))
    if is_better(lot, around, layout) {
      return winner.improved_to(around, method => Method { ..method, routing: :detour })
    }
  }

  Plan { ..winner, layout }
}

// The layout with its rows filled again, unless that's worse. Its turning bays' places get a full
// search this time, and it can win back ground that was left bare by crossing off.
fn or_refilled(lot: Lot, pattern: Pattern, take layout: Layout) -> Layout {
  claim not is_better(lot, layout, result)
  claim accessible_in(result) <= max(accessible_in(layout), lot.accessible_wanted())

  again = filling.refill(lot, pattern.axis, layout.aisles, layout.aprons, :full)
  if is_better(lot, layout, again) { layout } else { again }
}
