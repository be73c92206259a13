// Scores a layout as one aisle's runs change, without filling it each time. The other aisles only
// matter as rivals for the accessible stalls.
import ./lots { Lot }
import ./ranking { Score }
import ./rows { Run }
import ./stalls { Placement }

// The score that the runs would have once they were filled, if they were the whole layout.
pub fn score_of(lot: Lot, runs: [Run]) -> Score {
  var score = Score { accessible: 0, stalls: stalls.capacity(lot, runs), farthest: 0 }
  stalls.place_while(lot, runs, placement => {
    add(edit score, placement)
    true
  })

  score
}

pub type Rivals {
  placements: List<Placement>,  // the accessible stalls, if the aisle takes none
  earlier_runs: Int,
  capacity: Int,
}

// These are the runs that come before the aisle's own in the layout, and after them.
pub fn Rivals.new(lot: Lot, earlier: [Run], later: [Run]) -> Rivals {
  runs = earlier + later
  var placements = List<Placement>()
  stalls.place_while(lot, runs, placement => {
    placements.push(placement)
    true
  })

  Rivals { placements, earlier_runs: earlier.size, capacity: stalls.capacity(lot, runs) }
}

pub fn Rivals.score(self, lot: Lot, runs: [Run]) -> Score {
  var score = Score { accessible: 0, stalls: @capacity + stalls.capacity(lot, runs), farthest: 0 }
  stalls.place_while(lot, runs, own => {
    // It takes the place of the rivals' last stall. On a tie, the earlier run has it.
    if @placements.get(lot.accessible_wanted() - score.accessible - 1) is some(rival)
        and (rival.farthest, rival.run) < (own.farthest, @earlier_runs) {
      return false
    }

    add(edit score, own)
    true
  })

  left = lot.accessible_wanted() - score.accessible
  for rival in @placements.first_items(left) { add(edit score, rival) }
  score
}

fn add(edit score: Score, placement: Placement) {
  score.accessible += 1
  score.stalls += 1 - placement.displaced
  score.farthest = max(score.farthest, placement.farthest)
}
