// Divides runs into stalls, with the accessible ones as near to the doorway as they can be.
import ./clearance
import ./geometry { Rect, Span }
import ./layouts { Stall }
import ./lots { AccessibleRequest, Lot }
import ./rows { Run }

// What's left of the run when `ground` is kept open.
pub fn outside(run: Run, ground: [Rect]) -> List<Run> {
  cuts =
    ground.filter_map(area => if area.overlaps(run.area()) { area.on(run.axis()) } else { none })
  clearance.without(run.along, cuts).map(along => Run { ..run, along })
}

// A run's accessible stalls, side by side. `farthest` is the square of the farthest one's distance
// from the doorway.
data Block { along: Span, count: Int, farthest: Int }

pub fn fill(lot: Lot, runs: [Run]) -> List<Stall> {
  var stalls = List<Stall>()
  for i, block in accessible_blocks(lot, runs) {
    // Ordinary stalls are packed against the block, so that they share its lines.
    run = runs[i]
    var low = run.along.low + (block.along.low - run.along.low) % lot.stall_width
    loop {
      is_accessible = block.along.low <= low < block.along.high
      width = if is_accessible { block.along.length() / block.count } else { lot.stall_width }
      if low + width > run.along.high { break }
      stalls.push(Stall { area: slot(run, low, width), front: run.front, is_accessible })
      low += width
    }
  }

  stalls
}

fn slot(run: Run, low: Int, width: Int) -> Rect {
  Rect.oriented(run.axis(), Span.starting_at(low, width), run.across)
}

// A block for each run, most of them empty. Each stall goes to the run that can take it nearest to
// the doorway, until there are enough or no run can take another.
fn accessible_blocks(lot: Lot, runs: [Run]) -> List<Block> {
  var blocks =
    runs.map(run => Block { along: Span.starting_at(run.along.low, 0), count: 0, farthest: 0 })
  request = lot.accessible else return blocks

  var offers = runs.map(run => nearest_block(lot, request, run, 1))
  for _ in 0..request.count {
    i = offers.find_min_by(offer => offer?.farthest else Int.max_value()) else break
    blocks[i] = offers[i] else break
    offers[i] = nearest_block(lot, request, runs[i], blocks[i].count + 1)
  }

  blocks
}

// The nearest place for the block that wastes no ordinary stall, unless only one that does is near
// enough.
fn nearest_block(lot: Lot, request: AccessibleRequest, run: Run, count: Int) -> Block? {
  length = count * request.width
  spare = run.along.length() - length
  if spare < 0 { return none }

  ideal = (request.doorway.on(run.axis()) - length / 2 - run.along.low).clamp(0, spare)
  excess = ideal % lot.stall_width - spare % lot.stall_width
  if excess > 0 {
    down = block_at(request, run, ideal - excess, count)
    up = block_at(request, run, ideal.round_up(lot.stall_width), count)
    thrifty = if down.farthest <= up.farthest { down } else { up }
    if is_near_enough(request, thrifty) { return thrifty }
  }

  nearest = block_at(request, run, ideal, count)
  if is_near_enough(request, nearest) { nearest } else { none }
}

fn block_at(request: AccessibleRequest, run: Run, shift: Int, count: Int) -> Block {
  along = Span.starting_at(run.along.low + shift, count * request.width)
  first = slot(run, along.low, request.width).squared_distance_to(request.doorway)
  last = slot(run, along.high - request.width, request.width).squared_distance_to(request.doorway)
  Block { along, count, farthest: max(first, last) }
}

fn is_near_enough(request: AccessibleRequest, block: Block) -> Bool {
  limit = request.max_distance else return true
  block.farthest <= limit * limit
}
