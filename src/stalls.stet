// Divides runs into stalls, with the accessible ones as near to the doorway as they can be.
// A run's stalls touch each other and no other run's, so they're one group.
import ./clearance
import ./geometry { Rect, Span }
import ./layouts { Stall }
import ./lots { AccessibleRequest, Lot, Obstacle }
import ./rows { Run }

// What's left of the run when `ground` is kept open.
pub fn outside(run: Run, ground: [Rect]) -> List<Run> {
  cuts =
    ground.filter_map(area => if area.overlaps(run.area()) { area.on(run.axis()) } else { none })
  clearance.without(run.along, cuts).map(along => Run { ..run, along })
}

// The lot, with an obstacle on each of the stalls, for a detour to go around.
pub fn reserving(lot: Lot, needed: [Stall]) -> Lot {
  reserved =
    needed.map(stall => Obstacle { name: "reserved stall", shape: :polygon(stall.area.outline()) })
  Lot { ..lot, obstacles: lot.obstacles + reserved }
}

// A run's accessible stalls, side by side. `farthest` is the square of the farthest one's distance
// from the doorway.
data Block { along: Span, count: Int, farthest: Int }

spec fn has_its_length(lot: Lot, block: Block) -> Bool {
  block.count >= 0
    and block.along.high - block.along.low == block.count * (lot.accessible?.width else 1)
}

pub fn fill(lot: Lot, runs: [Run]) -> List<Stall> {
  claim result.count(stall => stall.is_accessible) <= lot.accessible_wanted()

  var stalls = List<Stall>()
  blocks = accessible_blocks(lot, runs, (_, _, _) => true)
  for i, block in blocks {
    invariant stalls.count(stall => stall.is_accessible) <= blocks[..i].sum(each => each.count)

    stalls += fill_run(lot, runs[i], block)
  }

  stalls
}

fn fill_run(lot: Lot, run: Run, block: Block) -> List<Stall> {
  proved require has_its_length(lot, block)
  claim result.count(stall => stall.is_accessible) <= block.count

  // Ordinary stalls are packed against the block, so that they share its lines.
  var stalls = List<Stall>()
  var low = run.along.low + (block.along.low - run.along.low) % lot.stall_width
  spec wide = lot.accessible?.width else 1
  loop {
    spec placed = stalls.count(stall => stall.is_accessible)

    invariant placed == 0 or low >= block.along.low + placed * wide

    is_accessible = block.along.low <= low < block.along.high
    width = if is_accessible { block.along.length() / block.count } else { lot.stall_width }
    if low + width > run.along.high {
      return if stalls.size < lot.min_group { [] } else { stalls }
    }

    stalls.push(Stall { area: slot(run, low, width), front: run.front, is_accessible })
    low += width
  }
}

fn slot(run: Run, low: Int, width: Int) -> Rect {
  Rect.oriented(run.axis(), Span.starting_at(low, width), run.across)
}

// A block for each run, most of them empty. Each stall goes to the run that can take it nearest to
// the doorway, until there are enough, no run can take another, or `accept` refuses one. That's
// given the run's index, and its block before and after.
fn accessible_blocks(lot: Lot, runs: [Run], accept: fn(Int, Block, Block) -> Bool) -> List<Block> {
  claim result.sum(each => each.count) <= lot.accessible_wanted()
  claim every block in result { has_its_length(lot, block) }

  var blocks =
    runs.map(run => Block { along: Span.starting_at(run.along.low, 0), count: 0, farthest: 0 })
  request = lot.accessible else return blocks

  var offers = runs.map(run => nearest_block(lot, request, run, 1))
  for placed in 0..request.count {
    invariant blocks.size == offers.size and blocks.sum(each => each.count) == placed
    invariant every at, offer in offers {
      if offer is some(block) {
        has_its_length(lot, block) and block.count == blocks[at].count + 1
      }
    }

    i = offers.find_min_by(offer => offer?.farthest else Int.max_value()) else break
    grown = offers[i] else break
    if not accept(i, blocks[i], grown) { break }
    blocks[i] = grown
    offers[i] = nearest_block(lot, request, runs[i], blocks[i].count + 1)
  }

  blocks
}

// How many stalls the runs hold if none is accessible.
pub fn capacity(lot: Lot, runs: [Run]) -> Int {
  runs.sum(run => {
    count = run.along.length() / lot.stall_width
    if count < lot.min_group { 0 } else { count }
  })
}

// One more accessible stall in a run, by its index. `farthest` is that of the run's block, and
// `displaced` counts the ordinary stalls that give way to it.
pub data Placement { run: Int, farthest: Int, displaced: Int }

// Goes through the accessible stalls in the order that `fill` places them, until one is refused.
pub fn place_while(lot: Lot, runs: [Run], accept: fn(Placement) -> Bool) {
  _ = accessible_blocks(lot, runs, (i, before, after) => {
    had = if before.count == 0 {
      capacity(lot, [runs[i]])
    } else {
      ordinary_beside(lot, runs[i], before)
    }

    displaced = had - ordinary_beside(lot, runs[i], after)
    accept(Placement { run: i, farthest: after.farthest, displaced })
  })
}

// The nearest place for the block that wastes no ordinary stall, unless only one that does is near
// enough. It's none if the run's group would be too small, and so be left out.
fn nearest_block(lot: Lot, request: AccessibleRequest, run: Run, count: Int) -> Block? {
  claim if result is some(block) {
    block.count == count and block.along.high - block.along.low == count * request.width
  }

  length = count * request.width
  spare = run.along.length() - length
  if spare < 0 { return none }

  ideal = (request.doorway.on(run.axis()) - length / 2 - run.along.low).clamp(0, spare)
  excess = ideal % lot.stall_width - spare % lot.stall_width
  if excess > 0 {
    down = block_at(request, run, ideal - excess, count)
    up = block_at(request, run, ideal.round_up(lot.stall_width), count)
    thrifty = if down.farthest <= up.farthest { down } else { up }
    if is_usable(lot, request, run, thrifty) { return thrifty }
  }

  nearest = block_at(request, run, ideal, count)
  if is_usable(lot, request, run, nearest) { nearest } else { none }
}

fn block_at(request: AccessibleRequest, run: Run, shift: Int, count: Int) -> Block {
  along = Span.starting_at(run.along.low + shift, count * request.width)
  first = slot(run, along.low, request.width).squared_distance_to(request.doorway)
  last = slot(run, along.high - request.width, request.width).squared_distance_to(request.doorway)
  Block { along, count, farthest: max(first, last) }
}

// The stretch of the run's row that `max_distance` keeps accessible stalls in. It's none if there's
// no such limit, or the whole row is past it.
pub fn accessible_zone(request: AccessibleRequest, run: Run) -> Span? {
  limit = try request.max_distance
  across = run.across.distance_to(request.doorway.on(run.front.axis))
  if across > limit { return none }
  reach = (limit * limit - across * across).isqrt() + request.width
  Span.starting_at(request.doorway.on(run.axis()) - reach, 2 * reach)
}

fn ordinary_beside(lot: Lot, run: Run, block: Block) -> Int {
  (block.along.low - run.along.low) / lot.stall_width
    + (run.along.high - block.along.high) / lot.stall_width
}

fn is_usable(lot: Lot, request: AccessibleRequest, run: Run, block: Block) -> Bool {
  is_near_enough(request, block) and block.count + ordinary_beside(lot, run, block) >= lot.min_group
}

fn is_near_enough(request: AccessibleRequest, block: Block) -> Bool {
  limit = request.max_distance else return true
  block.farthest <= limit * limit
}
