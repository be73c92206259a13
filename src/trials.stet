// Trials, each of which lays out one pattern with its driveways in one place.
import parallel
import ./filling
import ./geometry { Axis, Rect }
import ./groups
import ./joining
import ./layouts { Layout, Stall }
import ./lots { Lot }
import ./network { Branch, Pin }
import ./ranking
import ./rows { Pattern, RowAisle, Run }
import ./rules { accessible_in, is_no_worse }
import ./stalls

pub data Trial { pattern: Pattern, pin: Pin? }

// A detour takes the cross aisles around the nearest accessible places. The usual routing only
// tries one if it's short of accessible stalls.
pub type Routing = usual | detour

// The first of equal layouts wins, so every pattern comes unpinned before any comes with a pin.
pub fn all(patterns: [Pattern], pins: [Pin]) -> List<Trial> {
  claim every pattern in patterns {
    result.has(Trial { pattern, pin: none })
      and every pin in pins { result.has(Trial { pattern, pin }) }
  }

  patterns.map(pattern => Trial { pattern, pin: none })
    + patterns.flat_map(pattern => pins.map(pin => Trial { pattern, pin }))
}

// The layout that would win if this were the only pattern.
pub fn best_layout(lot: Lot, pattern: Pattern, routing: Routing = :usual) -> Layout {
  claim accessible_in(result) <= lot.accessible_wanted()

  tried = parallel.map(
    all([pattern], network.pins(lot)),
    trial => lay_out(lot, pattern, trial.pin, routing),
  )
  tried[ranking.find_best(tried.map(layout => ranking.score(lot, layout)))]
}

pub fn lay_out(lot: Lot, pattern: Pattern, pin: Pin? = none, routing: Routing = :usual) -> Layout {
  claim accessible_in(result) <= lot.accessible_wanted()

  // Joining never costs an accessible stall or an entrance.
  claim every unjoined(_, _, _, _, _) returned tried {
    is_no_worse(lot, result, tried) and result.aprons == tried.aprons
  }

  row_aisles = rows.row_aisles(lot, pattern)
  if not lot.joins_entrances() { return unjoined(lot, pattern.axis, row_aisles, pin, routing) }

  apart = unjoined(lot.without_joining(), pattern.axis, row_aisles, pin, routing)
  joining.joined(lot, pattern.axis, row_aisles, apart)
}

fn unjoined(lot: Lot, axis: Axis, row_aisles: [RowAisle], pin: Pin?, routing: Routing) -> Layout {
  // No layout that's built on the way, in pruning or for a detour, is better than the result.
  claim every build(_, _) returned tried { is_no_worse(lot, result, tried) }

  // The ranking relies on this when it takes more accessible stalls to be better.
  claim accessible_in(result) <= lot.accessible_wanted()

  branches = network.connect(lot, axis, row_aisles, pin)
  if routing is :detour { return detoured(lot, axis, row_aisles, pin, branches) }

  plain = pruned(lot, branches)
  if build(lot, branches).accessible_count() >= lot.accessible_wanted() { return plain }

  // A cross aisle may have taken the only room near the doorway. Pruning wins that back by giving
  // up the row aisles beyond it, so also try routing around it.
  around = detoured(lot, axis, row_aisles, pin, branches)
  if ranking.is_better(lot, around, plain) { around } else { plain }
}

// Routes the branches again, around the places that the accessible stalls would have without them.
fn detoured(lot: Lot, axis: Axis, row_aisles: [RowAisle], pin: Pin?, branches: [Branch]) -> Layout {
  needed = groups.needed_for_accessible(lot, stalls_without_cross_aisles(lot, branches))
  layout = pruned(lot, network.connect(stalls.reserving(lot, needed), axis, row_aisles, pin))
  if layout.aprons.size < branches.count(branch => branch.root is :apron(_)) {
    panic("no driveway's ground is reserved")
  }

  layout
}

// Where the stalls would be if cross aisles took no room.
fn stalls_without_cross_aisles(lot: Lot, branches: [Branch]) -> List<Stall> {
  driveways =
    branches.filter(branch => branch.root is :apron(_)).flat_map(branch => branch.ground())
  stalls.fill(lot, runs_of(branches, driveways))
}

// Drops each cross aisle, with all that's reached by it, unless the layout is better for having it.
fn pruned(lot: Lot, branches: [Branch]) -> Layout {
  claim every build(_, _) returned tried { is_no_worse(lot, result, tried) }
  claim is_no_worse(lot, result, build(lot, branches))
  claim accessible_in(result) <= lot.accessible_wanted()

  var kept = Set.of(List.filled_by(branches.size, i => i))
  var best = build(lot, branches)
  for dropped, branch in reverse branches {
    if branch.root is :apron(_) { continue }

    var fewer = Set<Int>()
    for i in kept {
      is_cut_off = i == dropped or (branches[i].root is :branch(parent) and not fewer.has(parent))
      if not is_cut_off { fewer.add(i) }
    }

    layout = build(lot, fewer.map(i => branches[i]))
    if not ranking.is_better(lot, best, layout) {
      kept = fewer
      best = layout
    }
  }

  best
}

fn build(lot: Lot, branches: [Branch]) -> Layout {
  filling.fill(
    lot,
    aisles: branches.flat_map(branch => branch.aisles()),
    aprons: branches.filter_map(branch => if branch.root is :apron(apron) { apron } else { none }),
    runs: runs_of(branches, branches.flat_map(branch => branch.ground())),
  )
}

// The runs of the branches' row aisles, less the ground that's kept open.
fn runs_of(branches: [Branch], ground: [Rect]) -> List<Run> {
  runs = branches.filter_map(branch => branch.row_aisle).flat_map(aisle => aisle.runs)
  runs.flat_map(run => stalls.outside(run, ground))
}
