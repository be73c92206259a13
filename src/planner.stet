// Lays out each row pattern, and picks the best.
import parallel
import ./audit
import ./geometry { Rect }
import ./layouts { Layout }
import ./lots { Lot, Obstacle }
import ./network { Branch }
import ./ranking
import ./rows { Pattern, Run }
import ./rules
import ./stalls

pub data Plan { pattern: Pattern, layout: Layout, patterns_tried: Int }

spec fn accessible_in(layout: Layout) -> Int { layout.stalls.count(stall => stall.is_accessible) }

spec fn is_no_worse(chosen: Layout, other: Layout) -> Bool {
  accessible_in(chosen) > accessible_in(other)
    or (accessible_in(chosen) == accessible_in(other) and chosen.stalls.size >= other.stalls.size)
}

pub fn plan(lot: Lot) -> Plan {
  claim audit.find_fault(lot, result.layout) is none
  claim rules.is_sound(lot, result.layout)

  // No layout that was tried has more accessible stalls, or as many of those and more in all.
  claim every pattern in rows.patterns(lot) { is_no_worse(result.layout, lay_out(lot, pattern)) }

  // So if any of them has just the accessible stalls that were requested, the winner has too.
  claim every pattern in rows.patterns(lot) {
    if accessible_in(lay_out(lot, pattern)) == lot.accessible_wanted() {
      accessible_in(result.layout) == lot.accessible_wanted()
    }
  }

  patterns = rows.patterns(lot)
  scores = parallel.map(patterns, pattern => ranking.score(lot, lay_out(lot, pattern)))
  best = ranking.find_best(scores)

  layout = lay_out(lot, patterns[best])
  if audit.find_fault(lot, layout) is some(fault) { panic("the layout failed its audit: {fault}") }
  Plan { pattern: patterns[best], layout, patterns_tried: patterns.size }
}

pub fn lay_out(lot: Lot, pattern: Pattern) -> Layout {
  // No layout that's built on the way, in pruning or for a detour, is better than the result.
  claim every build(_, _) returned tried { is_no_worse(result, tried) }

  // The ranking relies on this when it takes more accessible stalls to be better.
  claim accessible_in(result) <= lot.accessible_wanted()

  bays = rows.bays(lot, pattern)
  branches = network.connect(lot, pattern.axis, bays)
  plain = pruned(lot, branches)
  if build(lot, branches).accessible_count() >= lot.accessible_wanted() { return plain }

  // A cross aisle may have taken the only room near the doorway. Pruning wins that back by giving
  // up the bays beyond it, so also try routing around it.
  reserved = Lot { ..lot, obstacles: lot.obstacles + accessible_places(lot, branches) }
  detoured = pruned(lot, network.connect(reserved, pattern.axis, bays))
  if detoured.aprons.size < plain.aprons.size { panic("no driveway's ground is reserved") }
  if ranking.score(lot, detoured).beats(ranking.score(lot, plain)) { detoured } else { plain }
}

// Where the accessible stalls would be if cross aisles took no room.
fn accessible_places(lot: Lot, branches: [Branch]) -> List<Obstacle> {
  driveways =
    branches.filter(branch => branch.root is :apron(_)).flat_map(branch => branch.ground())
  stalls.fill(lot, runs_of(branches, driveways))
    .filter(stall => stall.is_accessible)
    .map(stall => Obstacle { name: "accessible stall", shape: :polygon(stall.area.outline()) })
}

// Drops each cross aisle, with all that's reached by it, unless the layout is better for having it.
fn pruned(lot: Lot, branches: [Branch]) -> Layout {
  claim every build(_, _) returned tried { is_no_worse(result, tried) }
  claim is_no_worse(result, build(lot, branches))
  claim accessible_in(result) <= lot.accessible_wanted()

  var kept = Set.of(List.filled_by(branches.size, i => i))
  var best = build(lot, branches)
  for dropped, branch in reverse branches {
    if branch.root is :apron(_) { continue }

    var trial = Set<Int>()
    for i in kept {
      is_cut_off = i == dropped or (branches[i].root is :branch(parent) and not trial.has(parent))
      if not is_cut_off { trial.add(i) }
    }

    layout = build(lot, trial.map(i => branches[i]))
    if not ranking.score(lot, best).beats(ranking.score(lot, layout)) {
      kept = trial
      best = layout
    }
  }

  best
}

fn build(lot: Lot, branches: [Branch]) -> Layout {
  Layout {
    stalls: stalls.fill(lot, runs_of(branches, branches.flat_map(branch => branch.ground()))),
    aisles: branches.flat_map(branch => branch.aisles()),
    aprons: branches.filter_map(branch => if branch.root is :apron(apron) { apron } else { none }),
  }
}

// The runs of the branches' bays, less the ground that's kept open.
fn runs_of(branches: [Branch], ground: [Rect]) -> List<Run> {
  runs = branches.filter_map(branch => branch.bay).flat_map(bay => bay.runs)
  runs.flat_map(run => stalls.outside(run, ground))
}
