// Lays out each row pattern, and picks the best.
import parallel
import ./audit
import ./dead_ends
import ./geometry { Axis, Rect }
import ./groups
import ./joining
import ./layouts { Layout, Stall }
import ./lots { Lot }
import ./network { Branch, Pin }
import ./ranking
import ./rows { Pattern, RowAisle, Run }
import ./rules { accessible_in, is_no_worse }
import ./stalls

pub data Plan {
  pattern: Pattern,
  layout: Layout,
  patterns_tried: Int,
  is_detoured: Bool = false,     // a detour won, though the request was met without it
  is_crossed_off: Bool = false,  // its aisles were found without `min_group`
}

data Trial { pattern: Pattern, pin: Pin? }

// It's no worse, and if the other has just the accessible stalls that were requested, so has it.
spec fn wins_or_ties(lot: Lot, chosen: Layout, other: Layout) -> Bool {
  wanted = lot.accessible_wanted()
  is_no_worse(lot, chosen, other)
    and (accessible_in(other) != wanted or accessible_in(chosen) == wanted)
}

pub fn plan(lot: Lot) -> Plan {
  claim audit.find_fault(lot, result.layout) is none
  claim rules.is_sound(lot, result.layout)
  claim accessible_in(result.layout) <= lot.accessible_wanted()

  // No layout that was tried beats the winner, whether or not it has a driveway pinned.
  claim every pattern in rows.patterns(lot) {
    wins_or_ties(lot, result.layout, lay_out(lot, pattern))
  }

  claim every pattern in rows.patterns(lot) {
    every pin in network.pins(lot) { wins_or_ties(lot, result.layout, lay_out(lot, pattern, pin)) }
  }

  // Nor does one beat it on the nearness of its accessible stalls.
  spec winning = ranking.score(lot, result.layout)
  claim every pattern in rows.patterns(lot) {
    not ranking.score(lot, lay_out(lot, pattern)).beats(winning)
      and every pin in network.pins(lot) {
        not ranking.score(lot, lay_out(lot, pattern, pin)).beats(winning)
      }
  }

  // `crossing_off_is_no_better` puts these together.
  claim if lot.min_group == 1 { result == searched(lot) }
  claim if lot.min_group > 1 {
    not is_better(lot, crossed_off(lot, searched(lot.without_min_group()).layout), result.layout)
  }

  best = no_worse_for_joining(lot, searched_both_ways(lot))
  prove not is_better(lot, searched(lot).layout, best.layout)
  if audit.find_fault(lot, best.layout) is some(fault) {
    panic("the layout failed its audit: {fault}")
  }

  best
}

// Rule 11: `min_group` never does worse than crossing off small groups by hand.
pub proof fn crossing_off_is_no_better(lot: Lot) {
  require lot.min_group > 1

  claim if plan(lot) returns grouped {
    if plan(Lot { ..lot, min_group: 1 }) returns ungrouped {
      by_hand = crossed_off(lot, ungrouped.layout)
      not is_better(lot, by_hand, grouped.layout) and is_no_worse(lot, grouped.layout, by_hand)
    }
  }
}

// `min_group` changes where detours go, so the search can miss the plan that it finds without it.
fn searched_both_ways(lot: Lot) -> Plan {
  claim ranking.score(lot, result.layout) returns _
  claim searched(lot) returns _
  claim if lot.min_group == 1 { result == searched(lot) }
  claim accessible_in(result.layout) <= lot.accessible_wanted()
  claim not is_better(lot, searched(lot).layout, result.layout)
  claim if lot.min_group > 1 {
    not is_better(lot, crossed_off(lot, searched(lot.without_min_group()).layout), result.layout)
  }

  own = searched(lot)
  if lot.min_group == 1 { return own }

  ungrouped = searched(lot.without_min_group())
  by_hand = crossed_off(lot, ungrouped.layout)
  if not is_better(lot, by_hand, own.layout) { return own }
  polished(lot, Plan { ..ungrouped, layout: by_hand, is_crossed_off: true })
}

// Joining can change which plan is crossed off, and that mustn't cost an accessible stall.
fn no_worse_for_joining(lot: Lot, take best: Plan) -> Plan {
  claim result == best
    or accessible_in(best.layout) < accessible_in(result.layout) <= lot.accessible_wanted()

  is_short = best.layout.accessible_count() < lot.accessible_wanted()
  if not (is_short and lot.min_group > 1 and lot.joins_entrances()) { return best }

  apart = searched_both_ways(lot.without_joining())
  if apart.layout.accessible_count() <= best.layout.accessible_count() { return best }
  joined =
    joining.joined(lot, apart.pattern.axis, rows.row_aisles(lot, apart.pattern), apart.layout)
  polished(lot, Plan { ..apart, layout: joined })
}

// The layout without its small groups, or the turning bays that only they needed.
fn crossed_off(lot: Lot, layout: Layout) -> Layout {
  claim result.stalls == groups.without_small(lot, layout.stalls) and result.aisles == layout.aisles
  claim accessible_in(result) <= accessible_in(layout)

  fewer = Layout { ..layout, stalls: groups.without_small(lot, layout.stalls) }
  Layout { ..fewer, turning_bays: dead_ends.needed_bays(lot, fewer) }
}

fn is_better(lot: Lot, layout: Layout, other: Layout) -> Bool {
  ranking.score(lot, layout).beats(ranking.score(lot, other))
}

fn searched(lot: Lot) -> Plan {
  claim ranking.score(lot, result.layout) returns _
  claim accessible_in(result.layout) <= lot.accessible_wanted()
  spec winning = ranking.score(lot, result.layout)
  claim every pattern in rows.patterns(lot) {
    not ranking.score(lot, lay_out(lot, pattern)).beats(winning)
      and every pin in network.pins(lot) {
        not ranking.score(lot, lay_out(lot, pattern, pin)).beats(winning)
      }
  }

  patterns = rows.patterns(lot)
  trials = trials_of(patterns, network.pins(lot))
  scores = parallel.map(trials, trial => ranking.score(lot, lay_out(lot, trial.pattern, trial.pin)))
  best = trials[ranking.find_best(scores)]

  layout = lay_out(lot, best.pattern, best.pin)
  polished(lot, Plan { pattern: best.pattern, layout, patterns_tried: patterns.size })
}

// Every pattern gets a detour if it's short of accessible stalls. The winning one gets it even if
// it isn't, since that may bring them nearer.
fn polished(lot: Lot, take winner: Plan) -> Plan {
  claim ranking.score(lot, result.layout) returns _
  claim not is_better(lot, winner.layout, result.layout)
  claim accessible_in(result.layout) <= max(accessible_in(winner.layout), lot.accessible_wanted())

  layout = finished(lot, winner.pattern, winner.layout)
  if 0 < lot.accessible_wanted() <= layout.accessible_count() {
    around = finished(lot, winner.pattern, best_detour(lot, winner.pattern))
    if is_better(lot, around, layout) {
      return Plan { ..winner, layout: around, is_detoured: true }
    }
  }

  Plan { ..winner, layout }
}

// The winner alone has its rows filled again, with a full search for its turning bays' places. That
// can also win back ground that was left bare by crossing off.
fn finished(lot: Lot, pattern: Pattern, take winner: Layout) -> Layout {
  claim not is_better(lot, winner, result)
  claim accessible_in(result) <= max(accessible_in(winner), lot.accessible_wanted())

  again = dead_ends.refill(lot, pattern.axis, winner.aisles, winner.aprons, :full)
  if is_better(lot, winner, again) { winner } else { again }
}

// The first of equal layouts wins, so every pattern comes unpinned before any comes with a pin.
fn trials_of(patterns: [Pattern], pins: [Pin]) -> List<Trial> {
  claim every pattern in patterns {
    result.has(Trial { pattern, pin: none })
      and every pin in pins { result.has(Trial { pattern, pin }) }
  }

  patterns.map(pattern => Trial { pattern, pin: none })
    + patterns.flat_map(pattern => pins.map(pin => Trial { pattern, pin }))
}

// The layout that would win if this were the only pattern.
pub fn best_layout(lot: Lot, pattern: Pattern) -> Layout {
  tried = trials_of([pattern], network.pins(lot)).map(trial => lay_out(lot, pattern, trial.pin))
  tried[ranking.find_best(tried.map(layout => ranking.score(lot, layout)))]
}

// The same, of the pattern's layouts that go around the nearest accessible places.
fn best_detour(lot: Lot, pattern: Pattern) -> Layout {
  claim accessible_in(result) <= lot.accessible_wanted()

  tried = parallel.map(
    trials_of([pattern], network.pins(lot)),
    trial => lay_out_around(lot, pattern, trial.pin),
  )
  tried[ranking.find_best(tried.map(layout => ranking.score(lot, layout)))]
}

// What a fresh search finds with the plan's pattern, in each way that led to the plan.
pub fn rerouted(lot: Lot, chosen: Plan) -> List<Layout> {
  var found: List<Layout> = [best_layout(lot, chosen.pattern)]
  if chosen.is_detoured { found.push(best_detour(lot, chosen.pattern)) }
  if chosen.is_crossed_off and lot.min_group > 1 {
    found += rerouted(lot.without_min_group(), chosen).map(layout => crossed_off(lot, layout))
  }

  found
}

pub fn lay_out(lot: Lot, pattern: Pattern, pin: Pin? = none) -> Layout {
  claim accessible_in(result) <= lot.accessible_wanted()

  // Joining never costs an accessible stall or an entrance.
  claim every unjoined(_, _, _) returned tried {
    is_no_worse(lot, result, tried) and result.aprons == tried.aprons
  }

  if not lot.joins_entrances() { return unjoined(lot, pattern, pin) }

  apart = unjoined(lot.without_joining(), pattern, pin)
  joining.joined(lot, pattern.axis, rows.row_aisles(lot, pattern), apart)
}

fn lay_out_around(lot: Lot, pattern: Pattern, pin: Pin?) -> Layout {
  claim accessible_in(result) <= lot.accessible_wanted()

  row_aisles = rows.row_aisles(lot, pattern)
  branches = network.connect(lot, pattern.axis, row_aisles, pin)
  apart = detoured(lot.without_joining(), pattern.axis, row_aisles, pin, branches)
  if lot.joins_entrances() { joining.joined(lot, pattern.axis, row_aisles, apart) } else { apart }
}

fn unjoined(lot: Lot, pattern: Pattern, pin: Pin?) -> Layout {
  // No layout that's built on the way, in pruning or for a detour, is better than the result.
  claim every build(_, _) returned tried { is_no_worse(lot, result, tried) }

  // The ranking relies on this when it takes more accessible stalls to be better.
  claim accessible_in(result) <= lot.accessible_wanted()

  row_aisles = rows.row_aisles(lot, pattern)
  branches = network.connect(lot, pattern.axis, row_aisles, pin)
  plain = pruned(lot, branches)
  if build(lot, branches).accessible_count() >= lot.accessible_wanted() { return plain }

  // A cross aisle may have taken the only room near the doorway. Pruning wins that back by giving
  // up the row aisles beyond it, so also try routing around it.
  around = detoured(lot, pattern.axis, row_aisles, pin, branches)
  if is_better(lot, around, plain) { around } else { plain }
}

// Routes the branches again, around the places that the accessible stalls would have without them.
fn detoured(lot: Lot, axis: Axis, row_aisles: [RowAisle], pin: Pin?, branches: [Branch]) -> Layout {
  reserved =
    stalls.reserving(lot, groups.needed_for_accessible(lot, uncrossed_stalls(lot, branches)))
  layout = pruned(lot, network.connect(reserved, axis, row_aisles, pin))
  if layout.aprons.size < branches.count(branch => branch.root is :apron(_)) {
    panic("no driveway's ground is reserved")
  }

  layout
}

// Where the stalls would be if cross aisles took no room.
fn uncrossed_stalls(lot: Lot, branches: [Branch]) -> List<Stall> {
  driveways =
    branches.filter(branch => branch.root is :apron(_)).flat_map(branch => branch.ground())
  stalls.fill(lot, runs_of(branches, driveways))
}

// Drops each cross aisle, with all that's reached by it, unless the layout is better for having it.
fn pruned(lot: Lot, branches: [Branch]) -> Layout {
  claim every build(_, _) returned tried { is_no_worse(lot, result, tried) }
  claim is_no_worse(lot, result, build(lot, branches))
  claim accessible_in(result) <= lot.accessible_wanted()

  var kept = Set.of(List.filled_by(branches.size, i => i))
  var best = build(lot, branches)
  for dropped, branch in reverse branches {
    if branch.root is :apron(_) { continue }

    var trial = Set<Int>()
    for i in kept {
      is_cut_off = i == dropped or (branches[i].root is :branch(parent) and not trial.has(parent))
      if not is_cut_off { trial.add(i) }
    }

    layout = build(lot, trial.map(i => branches[i]))
    if not is_better(lot, best, layout) {
      kept = trial
      best = layout
    }
  }

  best
}

fn build(lot: Lot, branches: [Branch]) -> Layout {
  dead_ends.fill(
    lot,
    aisles: branches.flat_map(branch => branch.aisles()),
    aprons: branches.filter_map(branch => if branch.root is :apron(apron) { apron } else { none }),
    runs: runs_of(branches, branches.flat_map(branch => branch.ground())),
  )
}

// The runs of the branches' row aisles, less the ground that's kept open.
fn runs_of(branches: [Branch], ground: [Rect]) -> List<Run> {
  runs = branches.filter_map(branch => branch.row_aisle).flat_map(aisle => aisle.runs)
  runs.flat_map(run => stalls.outside(run, ground))
}
