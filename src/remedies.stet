// The ways to shorten one dead end, and the choice among them.
import ./geometry { Rect, Span }
import ./layouts { TurningBay }
import ./lots { Lot }
import ./ranking { Score }
import ./rows { Run }
import ./stalls

pub type End = low | high

// Mirrors a span for the low end, so that higher is always farther into the dead end. Doing it
// again undoes it.
pub fn End.outward(self, span: Span) -> Span {
  if self is :high { span } else { Span { low: -span.high, high: -span.low } }
}

// `cut` leaves out the stalls past the limit. So does a turning bay, for those too far beyond it.
pub type Remedy = undecided | cut | turning_bay(Run)

// A row aisle whose dead ends have a limit. `runs` are those of both of its rows before any remedy,
// and `outlets` is the stretch between its outlets, with no turning bay.
pub data LimitedAisle {
  area: Rect,
  runs: List<Run>,
  outlets: Span,
  limit: Int,
  remedies: [Remedy; 2] = [:undecided, :undecided],  // by end
}

pub fn LimitedAisle.remedy(self, end: End) -> edit Remedy { @remedies[Int(end)] }

pub fn LimitedAisle.turning_bay(self, end: End) -> TurningBay? {
  :turning_bay(bay) = @remedy(end) else return none
  TurningBay { area: bay.area(), front: bay.front }
}

// What's left for stalls.
pub fn LimitedAisle.free_runs(self) -> List<Run> {
  @shortened(@open_at(:high), :high, @remedy(:high))
}

// The runs, with only the other end's remedy applied.
fn LimitedAisle.open_at(self, end: End) -> List<Run> {
  other: End = if end is :low { :high } else { :low }
  @shortened(@runs, other, @remedy(other))
}

fn LimitedAisle.shortened(self, runs: [Run], end: End, remedy: Remedy) -> List<Run> {
  match remedy {
    :undecided => runs
    :cut => end.cut_at(runs, end.outward(@outlets).high + @limit)
    :turning_bay(bay) => end.cut_at(runs, end.outward(bay.along).high + @limit, bay)
  }
}

// What's left of the runs up to `last`, which is measured outward, and on both sides of any bay.
fn End.cut_at(self, runs: [Run], last: Int, bay: Run? = none) -> List<Run> {
  var kept = List<Run>()
  kept.reserve(runs.size + 1)
  for run in runs {
    Span { low, high } = @outward(run.along)
    if last <= low { continue }

    var along = @outward(Span { low, high: min(high, last) })
    if bay is some(hole) and hole.front == run.front and along.covers(hole.along) {
      kept.push(Run { ..run, along: Span { ..along, high: hole.along.low } })
      along.low = hole.along.high
    }

    kept.push(Run { ..run, along })
  }

  kept
}

// Among accessible stalls, a quick search can miss a place that shifts them or crowds one out to
// good effect. A full one can't, but is too slow for every layout.
pub type Effort = quick | full

// `score` ranks the whole layout, given what's left of this aisle's runs.
pub fn LimitedAisle.best_remedy(
  self,
  lot: Lot,
  end: End,
  effort: Effort,
  score: fn([Run]) -> Score,
) -> Remedy {
  runs = @open_at(end)
  edge = end.outward(@outlets).high
  if runs.all(run => end.outward(run.along).high <= edge + @limit) { return :cut }

  dead_end = DeadEnd { lot, runs, end, edge, limit: @limit }
  chosen = dead_end.best_choice(effort, score) else return :cut
  if score(@shortened(runs, end, :cut)).beats(chosen.score) { return :cut }
  :turning_bay(dead_end.bay_at(chosen.run, chosen.place))
}

// `edge` is the outer edge of the outermost outlet, measured outward.
data DeadEnd { lot: read Lot, runs: [Run], end: End, edge: Int, limit: Int }

// A turning bay's place is the far side of it, measured outward.
data Choice { score: Score, place: Int, run: Run }

// Of places that rank equally, the farthest wins, and then the one in the south or west row.
fn Choice.beats(self, other: Choice) -> Bool {
  if @score != other.score { return @score.beats(other.score) }
  (@place, @run.front.is_high) > (other.place, other.run.front.is_high)
}

fn DeadEnd.best_choice(self, effort: Effort, score: fn([Run]) -> Score) -> Choice? {
  roomy = @runs.filter(run => @places_in(run).length() >= 0)

  // For ordinary stalls, no place in a run is better than its far end.
  var best: Choice? = none
  for run in roomy {
    choice = @choice_at(run, @places_in(run).high, score)
    if best is not some(known) or choice.beats(known) { best = choice }
  }

  var chosen = try copy best
  untouched = score(@runs)
  if untouched.accessible == 0 { return chosen }

  for run in roomy {
    @try_tight_places(run, untouched, edit chosen, score)
    if effort is :full { @try_every_place(run, edit chosen, score) }
  }

  @slid(chosen, @places_in(chosen.run).high, score)
}

// That's every centimeter of a run of up to 1 km. The steps are longer in a longer one.
fn DeadEnd.try_every_place(self, run: Run, edit best: Choice, score: fn([Run]) -> Score) {
  range = @places_in(run)
  for place in range.low..range.high by run.along.length().ceil_div(100_000) {
    choice = @choice_at(run, place, score)
    if choice.beats(best) { best = choice }
  }
}

fn DeadEnd.try_tight_places(
  self,
  run: Run,
  untouched: Score,
  edit best: Choice,
  score: fn([Run]) -> Score,
) {
  for place in @tight_places(run, untouched) {
    choice = @choice_at(run, place, score)

    // Sliding may bring the accessible stalls nearer, so a place isn't given up for its distance.
    if not best.score.beats_on_counts(choice.score) {
      nearer = @slid(choice, @places_in(run).low, score)
      if nearer.beats(best) { best = nearer }
    } else if best.score.beats_on_counts(score(@end.cut_at(@runs, place + @limit))) {
      return  // Too many stalls are past the limit, even if the bay itself took no room.
    }
  }
}

// The first and the last place in the run.
fn DeadEnd.places_in(self, run: Run) -> Span {
  Span { low, high } = @end.outward(run.along)
  Span { low: max(low + @lot.aisle_width, @edge + 1), high }
}

// The places that leave just enough room beyond them for some accessible stalls, farthest first.
// `untouched` is the score with this dead end left as it is.
fn DeadEnd.tight_places(self, run: Run, untouched: Score) -> List<Int> {
  request = @lot.accessible else panic("accessible stalls are only placed on request")
  range = @places_in(run)
  var bounds: List<Int> = [range.high]
  if stalls.accessible_zone(request, run) is some(zone) and @end.outward(zone).high < range.high {
    bounds.push(@end.outward(zone).high)
  }

  // A bay that's any farther out has no accessible stall beyond it.
  door = @end.outward(Span.starting_at(request.doorway.on(run.axis()), 0)).high
  last = door + untouched.farthest.isqrt() + request.width + @lot.aisle_width

  var found = List<Int>()
  for bound in bounds {
    for count in 1..=min(untouched.accessible, @limit / request.width) {
      for room in count * request.width..=bound - range.low by @lot.stall_width {
        if bound - room <= last { found.push(bound - room) }
      }
    }
  }

  found.sort()
  found.dedup()
  found.reversed()
}

// Slides a bay toward another place, by steps that grow while they make a better choice, and then
// shrink.
fn DeadEnd.slid(self, start: Choice, toward: Int, score: fn([Run]) -> Score) -> Choice {
  var best = start, step = 1, has_overshot = false
  while step > 0 and best.place != toward {
    next = @choice_at(start.run, toward.clamp(best.place - step, best.place + step), score)
    if next.beats(best) { best = next } else { has_overshot = true }
    step = if has_overshot { step / 2 } else { step * 2 }
  }

  best
}

fn DeadEnd.choice_at(self, run: Run, place: Int, score: fn([Run]) -> Score) -> Choice {
  Choice { score: score(@end.cut_at(@runs, place + @limit, @bay_at(run, place))), place, run }
}

fn DeadEnd.bay_at(self, run: Run, place: Int) -> Run {
  Run { ..run, along: @end.outward(Span { low: place - @lot.aisle_width, high: place }) }
}
