// The ways to shorten one dead end, and the choice among them.
import ./geometry { Span }
import ./layouts { Stall }
import ./lots { Lot }
import ./ranking { Score }
import ./rows { Run }
import ./stalls

pub type End = low | high

// Mirrors a span for the low end, so that higher is always farther into the dead end. Doing it
// again undoes it.
fn End.outward(self, span: Span) -> Span {
  if self is :high { span } else { Span { low: -span.high, high: -span.low } }
}

// What's left of the runs up to `last`, which is measured outward.
fn End.cut_at(self, runs: [Run], last: Int) -> List<Run> {
  runs.filter_map(run => {
    Span { low, high } = @outward(run.along)
    if last <= low { return none }
    Run { ..run, along: @outward(Span { low, high: min(high, last) }) }
  })
}

// `cut` leaves out the stalls past the limit. So does a turning bay, for those too far beyond it.
pub type Remedy = undecided | cut | turning_bay(Run)

// A row aisle's runs before any remedy, and the stretch between its outlets, with no turning bay.
pub data Row {
  runs: List<Run>,
  outlets: Span,
  limit: Int,
  remedies: [Remedy; 2] = [:undecided, :undecided],  // by end
}

pub fn Row.remedy(self, end: End) -> edit Remedy { @remedies[Int(end)] }

// What's left for stalls.
pub fn Row.free_runs(self) -> List<Run> { @shortened(@open_at(:high), :high, @remedy(:high)) }

// The runs, with only the other end's remedy applied.
fn Row.open_at(self, end: End) -> List<Run> {
  other: End = if end is :low { :high } else { :low }
  @shortened(@runs, other, @remedy(other))
}

fn Row.shortened(self, runs: [Run], end: End, remedy: Remedy) -> List<Run> {
  match remedy {
    :undecided => runs
    :cut => end.cut_at(runs, end.outward(@outlets).high + @limit)
    :turning_bay(bay) => end.cut_at(runs, end.outward(bay.along).high + @limit)
      .flat_map(run => stalls.outside(run, [bay.area()]))
  }
}

// Whether any of the stalls would make this dead end too long, if it had no turning bay.
pub fn Row.needs_a_bay(self, end: End, placed: [Stall]) -> Bool {
  last = end.outward(@outlets).high + @limit
  placed.any(stall => {
    end.outward(stall.area.on(stall.front.axis.other())).high > last
      and @runs.any(run => run.area().covers(stall.area))
  })
}

// `score` ranks the whole layout, given what's left of this aisle's runs.
pub fn Row.best_remedy(self, lot: Lot, end: End, score: fn([Run]) -> Score) -> Remedy {
  runs = @open_at(end)
  edge = end.outward(@outlets).high
  if runs.all(run => end.outward(run.along).high <= edge + @limit) { return :cut }

  accessible = score(runs).accessible
  var best: Choice? = none
  for run in runs {
    Span { low, high } = end.outward(run.along)
    range = Span { low: max(low + lot.aisle_width, edge + 1), high }
    if range.length() < 0 { continue }

    for start in @starts(lot, end, run, range, accessible) {
      // From here in, the stalls past the limit lose it, even if the bay itself took no room.
      if best is some(known) and has_more(known.score, score(end.cut_at(runs, start + @limit))) {
        break
      }

      choice = refined(start, range, place => Choice {
        score: score(@shortened(runs, end, bay_at(lot, end, run, place))),
        place,
        run,
      })

      if best is not some(known) or choice.beats(known) { best = choice }
    }
  }

  chosen = best else return :cut
  if score(@shortened(runs, end, :cut)).beats(chosen.score) { return :cut }
  bay_at(lot, end, chosen.run, chosen.place)
}

fn has_more(a: Score, b: Score) -> Bool { (a.accessible, a.stalls) > (b.accessible, b.stalls) }

// A turning bay's place is the far side of it, measured outward.
data Choice { score: Score, place: Int, run: Run }

// Of places that rank equally, the farthest wins, and then the one in the south or west row.
fn Choice.beats(self, other: Choice) -> Bool {
  if @score != other.score { return @score.beats(other.score) }
  (@place, @run.front.is_high) > (other.place, other.run.front.is_high)
}

// The places in a run from which one more centimeter could cost a stall, farthest first. For
// ordinary stalls, none is better than the far end.
fn Row.starts(self, lot: Lot, end: End, run: Run, range: Span, accessible: Int) -> List<Int> {
  var found: List<Int> = [range.high]
  request = lot.accessible else return found
  if accessible == 0 { return found }

  var stretches: List<Span> = [end.outward(run.along)]
  if stalls.accessible_zone(request, run) is some(zone) {
    stretches.push_unique(end.outward(zone.intersection(run.along)))
  }

  for stretch in stretches {
    for count in 0..=min(accessible, stretch.length() / request.width) {
      // Just too little room before the bay sends one to another run, where it may cost less.
      length = count * request.width
      found.push(stretch.low + length + lot.aisle_width - 1)

      // These leave just enough room beyond it.
      if length > @limit { continue }
      for shift in 0..=stretch.high - length - range.low by lot.stall_width {
        found.push(stretch.high - length - shift)
      }
    }
  }

  found.retain(place => range.low <= place <= range.high)
  found.sort()
  found.dedup()
  found.reversed()
}

// Slides a bay inward while that brings the accessible stalls nearer, and outward while that's
// free.
fn refined(start: Int, range: Span, choice_at: fn(Int) -> Choice) -> Choice {
  var best = choice_at(start)
  for direction in [-1, 1] {
    var step = 1
    while step > 0 {
      place = best.place + direction * step
      if range.low <= place <= range.high {
        next = choice_at(place)
        if next.beats(best) and (step == 1 or next.beats(choice_at(place - direction))) {
          best = next
          step *= 2
          continue
        }
      }

      step /= 2
    }
  }

  best
}

fn bay_at(lot: Lot, end: End, run: Run, place: Int) -> Remedy {
  :turning_bay(Run {
    ..run,
    along: end.outward(Span { low: place - lot.aisle_width, high: place }),
  })
}
