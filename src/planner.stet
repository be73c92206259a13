// Plans a lot. It takes the search's plan, mends what `min_group` and joining may have cost that,
// and audits the result.
import ./audit
import ./joining
import ./layouts { Layout }
import ./lots { Lot }
import ./methods { Method, crossed_off }
import ./network
import ./plans { Plan, reworked }
import ./ranking { is_better }
import ./rows
import ./rules { accessible_in, is_no_worse }
import ./search
import ./trials { lay_out }

// It's no worse, and if the other has just the accessible stalls that were requested, so has it.
spec fn wins_or_ties(lot: Lot, chosen: Layout, other: Layout) -> Bool {
  wanted = lot.accessible_wanted()
  is_no_worse(lot, chosen, other)
    and (accessible_in(other) != wanted or accessible_in(chosen) == wanted)
}

pub fn plan(lot: Lot) -> Plan {
  claim audit.find_fault(lot, result.layout) is none
  claim rules.is_sound(lot, result.layout)
  claim accessible_in(result.layout) <= lot.accessible_wanted()

  // No layout that was tried beats the winner, whether or not it has a driveway pinned.
  claim every pattern in rows.patterns(lot) {
    wins_or_ties(lot, result.layout, lay_out(lot, pattern))
  }

  claim every pattern in rows.patterns(lot) {
    every pin in network.pins(lot) { wins_or_ties(lot, result.layout, lay_out(lot, pattern, pin)) }
  }

  // Nor does one beat it on the nearness of its accessible stalls.
  spec winning = ranking.score(lot, result.layout)
  claim every pattern in rows.patterns(lot) {
    not ranking.score(lot, lay_out(lot, pattern)).beats(winning)
      and every pin in network.pins(lot) {
        not ranking.score(lot, lay_out(lot, pattern, pin)).beats(winning)
      }
  }

  // `crossing_off_is_no_better` puts these together.
  claim if lot.min_group == 1 { result == search.best_plan(lot) }
  claim if lot.min_group > 1 {
    by_hand = crossed_off(lot, search.best_plan(lot.without_min_group()).layout)
    not is_better(lot, by_hand, result.layout)
  }

  best = or_joined_afterward(lot, or_crossed_off(lot, search.best_plan(lot)))
  prove not is_better(lot, search.best_plan(lot).layout, best.layout)
  if audit.find_fault(lot, best.layout) is some(fault) {
    panic("the layout failed its audit: {fault}")
  }

  best
}

// Rule 11: `min_group` never does worse than crossing off small groups by hand.
pub proof fn crossing_off_is_no_better(lot: Lot) {
  require lot.min_group > 1

  claim if plan(lot) returns grouped {
    if plan(Lot { ..lot, min_group: 1 }) returns ungrouped {
      by_hand = crossed_off(lot, ungrouped.layout)
      not is_better(lot, by_hand, grouped.layout) and is_no_worse(lot, grouped.layout, by_hand)
    }
  }
}

// `min_group` changes where detours go, so the search can miss the plan that it finds without it.
// That plan, crossed off, takes the place of `found` if it's better. It's the best of all patterns,
// so it doesn't come from `Method.best_layout`, which only has one.
fn or_crossed_off(lot: Lot, take found: Plan) -> Plan {
  claim if lot.min_group == 1 { result == found }
  claim accessible_in(result.layout) <= max(accessible_in(found.layout), lot.accessible_wanted())
  claim if lot.min_group > 1 {
    by_hand = crossed_off(lot, search.best_plan(lot.without_min_group()).layout)
    not is_better(lot, found.layout, result.layout) and not is_better(lot, by_hand, result.layout)
  }

  if lot.min_group == 1 { return found }

  ungrouped = search.best_plan(lot.without_min_group())
  by_hand = crossed_off(lot, ungrouped.layout)
  if not is_better(lot, by_hand, found.layout) { return found }
  reworked(lot, ungrouped.improved_to(by_hand, method => Method { ..method, crosses_off: true }))
}

// Joining can change which plan is crossed off, and that mustn't cost an accessible stall. So if
// the plan without joining has more of them than `found`, it's joined and takes its place.
fn or_joined_afterward(lot: Lot, take found: Plan) -> Plan {
  claim result == found
    or accessible_in(found.layout) < accessible_in(result.layout) <= lot.accessible_wanted()

  is_short = found.layout.accessible_count() < lot.accessible_wanted()
  if not (is_short and lot.min_group > 1 and lot.joins_entrances()) { return found }

  unjoined = lot.without_joining()
  apart = or_crossed_off(unjoined, search.best_plan(unjoined))
  if apart.layout.accessible_count() <= found.layout.accessible_count() { return found }

  row_aisles = rows.row_aisles(lot, apart.pattern)
  joined = joining.joined(lot, apart.pattern.axis, row_aisles, apart.layout)
  reworked(lot, Plan { ..apart, layout: joined })
}
