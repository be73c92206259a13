// Decides which of two layouts is better.
import ./circulation
import ./layouts { Layout }
import ./lots { Lot }
import ./rules

// `farthest` is the square of the distance from the doorway to the farthest accessible stall.
// `parts` is 0 unless the entrances are to be joined.
pub data Score { accessible: Int, parts: Int = 0, stalls: Int, farthest: Int }

pub fn score(lot: Lot, layout: Layout) -> Score {
  claim result.accessible == layout.stalls.count(stall => stall.is_accessible)
  claim result.stalls == layout.stalls.size
  claim result.parts == if rules.must_join(lot) { rules.part_count(lot, layout.aisles) } else { 0 }

  var farthest = 0
  if lot.accessible is some(request) {
    for stall in layout.stalls {
      if stall.is_accessible {
        farthest = max(farthest, stall.area.squared_distance_to(request.doorway))
      }
    }
  }

  parts = if lot.joins_entrances() { circulation.parts(lot, layout.aisles).size } else { 0 }
  Score { accessible: layout.accessible_count(), parts, stalls: layout.stalls.size, farthest }
}

// No layout has more accessible stalls than were requested, so more of them is always better.
pub fn Score.beats(self, other: Score) -> Bool {
  if @accessible != other.accessible { return @accessible > other.accessible }
  if @parts != other.parts { return @parts < other.parts }
  if @stalls != other.stalls { return @stalls > other.stalls }
  @farthest < other.farthest
}

// Whether it would still win if both had their accessible stalls equally near.
pub fn Score.beats_on_counts(self, other: Score) -> Bool {
  @beats(Score { ..other, farthest: @farthest })
}

pub fn is_better(lot: Lot, layout: Layout, other: Layout) -> Bool {
  score(lot, layout).beats(score(lot, other))
}

// The index of the best score. Of equal ones, it's the first.
pub fn find_best(scores: [Score]) -> Size {
  require not scores.is_empty()
  claim result < scores.size
  claim every other in scores { not other.beats(scores[result]) }

  var best = 0
  for i, each in scores {
    if each.beats(scores[best]) { best = i }
  }

  best
}

test "accessible stalls come first, then the total, and then nearness" {
  best = Score { accessible: 2, stalls: 10, farthest: 900 }
  others = [
    Score { accessible: 1, stalls: 99, farthest: 0 },
    Score { accessible: 2, stalls: 9, farthest: 0 },
    Score { accessible: 2, stalls: 10, farthest: 901 },
  ]
  expect find_best(others[..] + [best, best]) == 3
}

test "fewer parts come after accessible stalls, and before the total" {
  best = Score { accessible: 2, parts: 2, stalls: 10, farthest: 900 }
  expect best.beats(Score { accessible: 1, parts: 1, stalls: 99, farthest: 0 })
  expect best.beats(Score { accessible: 2, parts: 3, stalls: 99, farthest: 0 })
}
