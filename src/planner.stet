// Tries each row pattern, and picks the best.
import parallel
import ./audit
import ./dead_ends
import ./joining
import ./layouts { Layout }
import ./lots { Lot }
import ./methods { Method, crossed_off }
import ./network
import ./ranking
import ./rows { Pattern }
import ./rules { accessible_in, is_no_worse }
import ./trials

pub data Plan {
  pattern: Pattern,
  layout: Layout,
  patterns_tried: Int,
  methods: List<Method> = [Method {}],  // all that led to the layout
}

// The plan, after a step has found a better layout. `vary` says what that step does to a method.
fn Plan.improved_to(self, take layout: Layout, vary: fn(Method) -> Method) -> Plan {
  claim result.layout == layout

  Plan { ..self, layout, methods: Set.of(@methods + @methods.map(vary)).keys() }
}

// It's no worse, and if the other has just the accessible stalls that were requested, so has it.
spec fn wins_or_ties(lot: Lot, chosen: Layout, other: Layout) -> Bool {
  wanted = lot.accessible_wanted()
  is_no_worse(lot, chosen, other)
    and (accessible_in(other) != wanted or accessible_in(chosen) == wanted)
}

pub fn plan(lot: Lot) -> Plan {
  claim audit.find_fault(lot, result.layout) is none
  claim rules.is_sound(lot, result.layout)
  claim accessible_in(result.layout) <= lot.accessible_wanted()

  // No layout that was tried beats the winner, whether or not it has a driveway pinned.
  claim every pattern in rows.patterns(lot) {
    wins_or_ties(lot, result.layout, trials.lay_out(lot, pattern))
  }

  claim every pattern in rows.patterns(lot) {
    every pin in network.pins(lot) {
      wins_or_ties(lot, result.layout, trials.lay_out(lot, pattern, pin))
    }
  }

  // Nor does one beat it on the nearness of its accessible stalls.
  spec winning = ranking.score(lot, result.layout)
  claim every pattern in rows.patterns(lot) {
    not ranking.score(lot, trials.lay_out(lot, pattern)).beats(winning)
      and every pin in network.pins(lot) {
        not ranking.score(lot, trials.lay_out(lot, pattern, pin)).beats(winning)
      }
  }

  // `crossing_off_is_no_better` puts these together.
  claim if lot.min_group == 1 { result == searched(lot) }
  claim if lot.min_group > 1 {
    not ranking.is_better(
      lot,
      crossed_off(lot, searched(lot.without_min_group()).layout),
      result.layout,
    )
  }

  best = no_worse_for_joining(lot, searched_both_ways(lot))
  prove not ranking.is_better(lot, searched(lot).layout, best.layout)
  if audit.find_fault(lot, best.layout) is some(fault) {
    panic("the layout failed its audit: {fault}")
  }

  best
}

// Rule 11: `min_group` never does worse than crossing off small groups by hand.
pub proof fn crossing_off_is_no_better(lot: Lot) {
  require lot.min_group > 1

  claim if plan(lot) returns grouped {
    if plan(Lot { ..lot, min_group: 1 }) returns ungrouped {
      by_hand = crossed_off(lot, ungrouped.layout)
      not ranking.is_better(lot, by_hand, grouped.layout)
        and is_no_worse(lot, grouped.layout, by_hand)
    }
  }
}

// `min_group` changes where detours go, so the search can miss the plan that it finds without it.
fn searched_both_ways(lot: Lot) -> Plan {
  claim ranking.score(lot, result.layout) returns _
  claim searched(lot) returns _
  claim if lot.min_group == 1 { result == searched(lot) }
  claim accessible_in(result.layout) <= lot.accessible_wanted()
  claim not ranking.is_better(lot, searched(lot).layout, result.layout)
  claim if lot.min_group > 1 {
    not ranking.is_better(
      lot,
      crossed_off(lot, searched(lot.without_min_group()).layout),
      result.layout,
    )
  }

  own = searched(lot)
  if lot.min_group == 1 { return own }

  ungrouped = searched(lot.without_min_group())
  by_hand = crossed_off(lot, ungrouped.layout)
  if not ranking.is_better(lot, by_hand, own.layout) { return own }
  polished(lot, ungrouped.improved_to(by_hand, method => Method { ..method, crosses_off: true }))
}

// Joining can change which plan is crossed off, and that mustn't cost an accessible stall.
fn no_worse_for_joining(lot: Lot, take best: Plan) -> Plan {
  claim result == best
    or accessible_in(best.layout) < accessible_in(result.layout) <= lot.accessible_wanted()

  is_short = best.layout.accessible_count() < lot.accessible_wanted()
  if not (is_short and lot.min_group > 1 and lot.joins_entrances()) { return best }

  apart = searched_both_ways(lot.without_joining())
  if apart.layout.accessible_count() <= best.layout.accessible_count() { return best }
  joined =
    joining.joined(lot, apart.pattern.axis, rows.row_aisles(lot, apart.pattern), apart.layout)
  polished(lot, Plan { ..apart, layout: joined })
}

fn searched(lot: Lot) -> Plan {
  claim ranking.score(lot, result.layout) returns _
  claim accessible_in(result.layout) <= lot.accessible_wanted()
  spec winning = ranking.score(lot, result.layout)
  claim every pattern in rows.patterns(lot) {
    not ranking.score(lot, trials.lay_out(lot, pattern)).beats(winning)
      and every pin in network.pins(lot) {
        not ranking.score(lot, trials.lay_out(lot, pattern, pin)).beats(winning)
      }
  }

  patterns = rows.patterns(lot)
  tried = trials.all(patterns, network.pins(lot))
  scores =
    parallel.map(tried, trial => ranking.score(lot, trials.lay_out(lot, trial.pattern, trial.pin)))
  best = tried[ranking.find_best(scores)]

  layout = trials.lay_out(lot, best.pattern, best.pin)
  polished(lot, Plan { pattern: best.pattern, layout, patterns_tried: patterns.size })
}

// Every pattern gets a detour if it's short of accessible stalls. The winning one gets it even if
// it isn't, since that may bring them nearer.
fn polished(lot: Lot, take winner: Plan) -> Plan {
  claim ranking.score(lot, result.layout) returns _
  claim not ranking.is_better(lot, winner.layout, result.layout)
  claim accessible_in(result.layout) <= max(accessible_in(winner.layout), lot.accessible_wanted())

  layout = finished(lot, winner.pattern, winner.layout)
  if 0 < lot.accessible_wanted() <= layout.accessible_count() {
    around = finished(lot, winner.pattern, trials.best_layout(lot, winner.pattern, :detour))
    if ranking.is_better(lot, around, layout) {
      return winner.improved_to(around, method => Method { ..method, routing: :detour })
    }
  }

  Plan { ..winner, layout }
}

// The winner alone has its rows filled again, with a full search for its turning bays' places. That
// can also win back ground that was left bare by crossing off.
fn finished(lot: Lot, pattern: Pattern, take winner: Layout) -> Layout {
  claim not ranking.is_better(lot, winner, result)
  claim accessible_in(result) <= max(accessible_in(winner), lot.accessible_wanted())

  again = dead_ends.refill(lot, pattern.axis, winner.aisles, winner.aprons, :full)
  if ranking.is_better(lot, winner, again) { winner } else { again }
}
