// Fills a layout's rows so that no dead end is longer than the lot allows.
import ./circulation
import ./geometry { Rect, Span }
import ./layouts { Layout, Stall, TurningBay }
import ./lots { Lot }
import ./ranking { Score }
import ./remedies { Effort, End, LimitedAisle }
import ./rivals { Rivals }
import ./rows { Run }
import ./stalls

// `bare` has the aisles and aprons, and `runs` are those of its row aisles, in the same order.
pub fn fill_within(lot: Lot, limit: Int, take bare: Layout, runs: [Run], effort: Effort) -> Layout {
  claim result.stalls.count(stall => stall.is_accessible) <= lot.accessible_wanted()
  claim result.aisles == bare.aisles and result.aprons == bare.aprons

  var limited = limited_aisles(lot, bare, runs, limit)
  settle(lot, edit limited, effort)

  // Dropping a turning bay can shift the stalls that another was needed for.
  loop {
    placed = stalls.fill(lot, free_runs(limited))
    if not drop_an_idle_bay(lot, edit limited, placed) {
      return Layout { ..bare, stalls: placed, turning_bays: turning_bays(limited) }
    }
  }
}

fn limited_aisles(lot: Lot, bare: Layout, runs: [Run], limit: Int) -> List<LimitedAisle> {
  var found = List<LimitedAisle>()
  for i, aisle in bare.aisles {
    if aisle.kind is not :row { continue }
    own = runs.filter(run => circulation.is_in_front(lot, aisle.area, run.area(), run.front))
    axis = own.first()?.axis() else continue
    found.push(LimitedAisle {
      area: aisle.area,
      runs: own,
      outlets: circulation.between_outlets(lot, bare, i, axis),
      limit,
    })
  }

  found
}

fn free_runs(limited: [LimitedAisle]) -> List<Run> { limited.flat_map(aisle => aisle.free_runs()) }

// Dead ends share their rows' spare room and the accessible stalls. So each is looked at again once
// the rest are settled, for as long as that helps.
fn settle(lot: Lot, edit limited: List<LimitedAisle>, effort: Effort) {
  var before = settle_each(lot, edit limited, :quick)
  loop {
    after = settle_each(lot, edit limited, effort)
    if not after.beats(before) { return }
    before = after
  }
}

fn settle_each(lot: Lot, edit limited: List<LimitedAisle>, effort: Effort) -> Score {
  var current = rivals.score_of(lot, free_runs(limited))
  for i in 0..limited.size {
    if could_hold_accessible(lot, limited[i], current) {
      others = Rivals(lot, free_runs(limited[..i]), free_runs(limited[i + 1..]))
      settle_ends(lot, edit limited[i], effort, runs => others.score(lot, runs))
      current = others.score(lot, limited[i].free_runs())
    } else {
      settle_ends(lot, edit limited[i], effort, runs => Score {
        accessible: 0,
        stalls: stalls.capacity(lot, runs),
        farthest: 0,
      })
    }
  }

  rivals.score_of(lot, free_runs(limited))
}

fn settle_ends(lot: Lot, edit aisle: LimitedAisle, effort: Effort, score: fn([Run]) -> Score) {
  for end in End.all {
    aisle.remedy(end) = aisle.best_remedy(lot, end, effort, score)
  }
}

// Once the request is met, no accessible stall goes farther away than the farthest is now.
fn could_hold_accessible(lot: Lot, aisle: LimitedAisle, current: Score) -> Bool {
  request = lot.accessible else return false
  reach = if current.accessible == request.count {
    current.farthest
  } else {
    request.max_distance.map(limit => limit * limit) else return true
  }

  aisle.runs.any(run => run.area().squared_distance_to(request.doorway) <= reach)
}

// Returns false if the limit needs every turning bay.
fn drop_an_idle_bay(lot: Lot, edit limited: List<LimitedAisle>, placed: [Stall]) -> Bool {
  for edit aisle in limited {
    for end in End.all {
      bay = aisle.turning_bay(end) else continue
      if not is_needed(lot, bay, aisle.area, aisle.outlets, aisle.limit, placed) {
        aisle.remedy(end) = :cut
        return true
      }
    }
  }

  false
}

// The turning bays that the layout's stalls need, just as they stand. Unlike `fill_within`, this
// moves no stall, so dropping one bay can't change whether another is needed.
pub fn needed_turning_bays(lot: Lot, layout: Layout) -> List<TurningBay> {
  limit = lot.circulation?.max_dead_end else return []
  bare = Layout { stalls: [], aisles: layout.aisles, aprons: layout.aprons }
  layout.turning_bays.filter(bay => {
    i = bare.aisles.find_where(aisle => {
      aisle.kind is :row and circulation.is_in_front(lot, aisle.area, bay.area, bay.front)
    }) else panic("a turning bay opens onto a row aisle")

    outlets = circulation.between_outlets(lot, bare, i, bay.front.axis.other())
    is_needed(lot, bay, bare.aisles[i].area, outlets, limit, layout.stalls)
  })
}

// Whether a stall on the bay's aisle would be past the limit at the bay's end, were the bay gone.
// `outlets` is the stretch between that aisle's outlets, with no turning bay.
fn is_needed(
  lot: Lot,
  bay: TurningBay,
  aisle: Rect,
  outlets: Span,
  limit: Int,
  placed: [Stall],
) -> Bool {
  axis = bay.front.axis.other()
  end: End = if bay.area.on(axis).high > outlets.high { :high } else { :low }
  last = end.outward(outlets).high + limit
  placed.any(stall => {
    end.outward(stall.area.on(axis)).high > last
      and circulation.is_in_front(lot, aisle, stall.area, stall.front)
  })
}

// They're in the order that a report gives the stalls.
fn turning_bays(limited: [LimitedAisle]) -> List<TurningBay> {
  limited
    .flat_map(aisle => End.all.filter_map(end => aisle.turning_bay(end)))
    .sorted_by(bay => (bay.area.on(bay.front.axis).low, bay.area.on(bay.front.axis.other()).low))
}
