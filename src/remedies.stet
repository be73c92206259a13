// The ways to shorten one dead end, and the choice among them.
import ./geometry { Span }
import ./layouts { Stall }
import ./lots { Lot }
import ./ranking { Score }
import ./rows { Run }
import ./stalls

pub type End = low | high

// Mirrors a span for the low end, so that higher is always farther into the dead end. Doing it
// again undoes it.
fn End.outward(self, span: Span) -> Span {
  if self is :high { span } else { Span { low: -span.high, high: -span.low } }
}

// `cut` leaves out the stalls past the limit. So does a turning bay, for those too far beyond it.
pub type Remedy = undecided | cut | turning_bay(Run)

// A row aisle's runs before any remedy, and the stretch between its outlets, with no turning bay.
pub data Row {
  runs: List<Run>,
  outlets: Span,
  limit: Int,
  remedies: [Remedy; 2] = [:undecided, :undecided],  // by end
}

pub fn Row.remedy(self, end: End) -> edit Remedy { @remedies[Int(end)] }

// What's left for stalls.
pub fn Row.free_runs(self) -> List<Run> { @shortened(@open_at(:high), :high, @remedy(:high)) }

// The runs, with only the other end's remedy applied.
fn Row.open_at(self, end: End) -> List<Run> {
  other: End = if end is :low { :high } else { :low }
  @shortened(@runs, other, @remedy(other))
}

fn Row.shortened(self, runs: [Run], end: End, remedy: Remedy) -> List<Run> {
  outlet = match remedy {
    :undecided => return runs
    :cut => @outlets
    :turning_bay(bay) => bay.along
  }

  last = end.outward(outlet).high + @limit
  var kept = List<Run>()
  for run in runs {
    Span { low, high } = end.outward(run.along)
    if last <= low { continue }
    cut = Run { ..run, along: end.outward(Span { low, high: min(high, last) }) }
    if remedy is :turning_bay(bay) {
      kept += stalls.outside(cut, [bay.area()])
    } else {
      kept.push(cut)
    }
  }

  kept
}

// Whether any of the stalls would make this dead end too long, if it had no turning bay.
pub fn Row.needs_a_bay(self, end: End, placed: [Stall]) -> Bool {
  last = end.outward(@outlets).high + @limit
  placed.any(stall => {
    end.outward(stall.area.on(stall.front.axis.other())).high > last
      and @runs.any(run => run.area().covers(stall.area))
  })
}

// A turning bay's place is the far side of it, measured outward.
data Choice { score: Score, place: Int, run: Run }

// Of places that rank equally, the farthest wins, and then the one in the south or west row.
fn Choice.beats(self, other: Choice) -> Bool {
  if @score != other.score { return @score.beats(other.score) }
  (@place, @run.front.is_high) > (other.place, other.run.front.is_high)
}

// `score` ranks the whole layout, given what's left of this aisle's runs.
pub fn Row.best_remedy(self, lot: Lot, end: End, score: fn([Run]) -> Score) -> Remedy {
  runs = @open_at(end)
  edge = end.outward(@outlets).high
  if runs.all(run => end.outward(run.along).high <= edge + @limit) { return :cut }

  var best: Choice? = none
  for run in runs {
    // No other place in a run leaves room for more ordinary stalls than its far end.
    place = end.outward(run.along).high
    if place <= edge or run.along.length() < lot.aisle_width { continue }
    choice = Choice {
      score: score(@shortened(runs, end, bay_at(lot, end, run, place))),
      place,
      run,
    }

    if best is not some(known) or choice.beats(known) { best = choice }
  }

  chosen = best else return :cut
  if score(@shortened(runs, end, :cut)).beats(chosen.score) { return :cut }
  bay_at(lot, end, chosen.run, chosen.place)
}

fn bay_at(lot: Lot, end: End, run: Run, place: Int) -> Remedy {
  :turning_bay(Run {
    ..run,
    along: end.outward(Span { low: place - lot.aisle_width, high: place }),
  })
}
