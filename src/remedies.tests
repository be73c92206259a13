import random
import ./clearance
import ./layouts { Layout, Side }
import ./rivals { Rivals }
import ./samples { plain_lot, rect, with_doorway }

fn filled_score(lot: Lot, runs: [Run]) -> Score {
  ranking.score(lot, Layout { stalls: stalls.fill(lot, runs), aisles: [], aprons: [] })
}

// What's left of the runs if `outlet` is the outermost one, and `kept_free` has no stalls.
fn left_by(aisle: LimitedAisle, end: End, outlet: Span, kept_free: [Rect]) -> List<Run> {
  allowed = match end {
    :low => Span { low: outlet.low - aisle.limit, high: 99_999 }
    :high => Span { low: -99_999, high: outlet.high + aisle.limit }
  }

  aisle.runs.flat_map(
    run => stalls.outside(Run { ..run, along: run.along.intersection(allowed) }, kept_free)
  )
}

// The rule, tried at every centimeter. The later of two equal remedies is the one to take.
fn slow_remedy(lot: Lot, aisle: LimitedAisle, end: End, others: [Run]) -> Remedy {
  // A bay costs nothing on ground that's left bare, but a dead end that's short enough gets none.
  if left_by(aisle, end, aisle.outlets, []) == aisle.runs { return :cut }

  var best = Remedy.cut, score = filled_score(lot, left_by(aisle, end, aisle.outlets, []) + others)
  for shift in 1..4000 {
    along = Span.starting_at(aisle.outlets.low + if end is :low { -shift } else { shift }, 600)
    for run in reverse aisle.runs {
      if not run.along.covers(along) { continue }
      bay = Run { ..run, along }
      found = filled_score(lot, left_by(aisle, end, along, [bay.area()]) + others)
      if not score.beats(found) {
        best = :turning_bay(bay)
        score = found
      }
    }
  }

  best
}

// An aisle of up to 40 m with one outlet, one or two broken rows, and maybe a third row behind
// them.
fn random_aisle(seed: u32) -> (Lot, LimitedAisle, List<Run>) {
  var rng = random.new(seed), runs = List<Run>()
  whole = Span { low: 0, high: 1500 + rng.below(2500) }
  for (y, front) in [(0, Side.north), (1100, Side.south)][rng.below(2)..] {
    posts =
      List.filled_by(rng.below(3), _ => Span.starting_at(rng.below(whole.high), rng.below(300)))
    runs += clearance.without(whole, posts)
      .map(along => Run { along, across: Span.starting_at(y, 500), front })
  }

  outlets = Span.starting_at(rng.below(whole.high - 600), 600)
  aisle = LimitedAisle {
    area: rect(0, 500, whole.high, 1100),
    runs,
    outlets,
    limit: max(rng.below(1800) - 300, 0),
  }

  behind = Run { along: whole, across: Span.starting_at(1600, 500), front: :north }
  reach = if rng.below(2) == 0 { lots.Length.of(1 + rng.below(1200)) } else { none }
  lot = with_doorway(
    plain_lot(4000, 3200),
    rng.below(whole.high + 600) - 300,
    rng.below(2100),
    rng.below(5),
    reach,
  )
  (lot, aisle, List.filled(rng.below(2), behind))
}

test "with no accessible stalls, the remedy is the best at any centimeter" (seed: u32, end: End) {
  (_, aisle, others) = random_aisle(seed)
  lot = Lot { ..plain_lot(4000, 3200), min_group: each(1, 2, 4) }
  expect aisle.best_remedy(lot, end, :quick, runs => filled_score(lot, runs + others))
    == slow_remedy(lot, aisle, end, others)
}

test "no remedy keeps more accessible stalls" (seed: u32, end: End) {
  (open, aisle, others) = random_aisle(seed)
  lot = Lot { ..open, min_group: each(1, 2, 4) }
  chosen = aisle.best_remedy(lot, end, :quick, runs => filled_score(lot, runs + others))
  counts = [chosen, slow_remedy(lot, aisle, end, others)].map(
    remedy => filled_score(lot, aisle.shortened(aisle.runs, end, remedy) + others).accessible
  )
  expect counts[0] == counts[1]
}

test "a full search finds the best remedy among accessible stalls too" {
  set_time_limit(120s)
  for seed in 0..1000 {
    (lot, aisle, others) = random_aisle(u32(seed))
    rivals = Rivals(lot, [], others)
    for end in End.all {
      expect aisle.best_remedy(lot, end, :full, runs => rivals.score(lot, runs))
        == slow_remedy(lot, aisle, end, others)
    }
  }
}

test "a full search finds the best remedy with small groups left out" {
  set_time_limit(120s)
  for seed in 0..300 {
    (open, aisle, others) = random_aisle(u32(seed))
    lot = Lot { ..open, min_group: 2 + seed % 4 }
    rivals = Rivals(lot, [], others)
    for end in End.all {
      expect aisle.best_remedy(lot, end, :full, runs => rivals.score(lot, runs))
        == slow_remedy(lot, aisle, end, others)
    }
  }
}
