// The methods of finding a pattern's layout. A plan lists those that led to it, so that a loss can
// be counted by the same ones. Otherwise an obstacle could be charged too little.
import ./dead_ends
import ./groups
import ./layouts { Layout }
import ./lots { Lot }
import ./rows { Pattern }
import ./rules { accessible_in }
import ./trials { Routing }

// With `crosses_off`, the aisles are found without `min_group`.
pub data Method { routing: Routing = :usual, crosses_off: Bool = false }

pub fn Method.best_layout(self, lot: Lot, pattern: Pattern) -> Layout {
  if not @crosses_off { return trials.best_layout(lot, pattern, @routing) }
  crossed_off(lot, trials.best_layout(lot.without_min_group(), pattern, @routing))
}

// The layout without its small groups, or the turning bays that only they needed.
pub fn crossed_off(lot: Lot, layout: Layout) -> Layout {
  claim result.stalls == groups.without_small(lot, layout.stalls) and result.aisles == layout.aisles
  claim accessible_in(result) <= accessible_in(layout)

  fewer = Layout { ..layout, stalls: groups.without_small(lot, layout.stalls) }
  Layout { ..fewer, turning_bays: dead_ends.needed_turning_bays(lot, fewer) }
}
