// Cheapest paths on the grid, by Dijkstra's method. Starts can be added between searches, and the
// work that's already done is kept.
import ./geometry { Rect }
import ./grid { Cell, Grid }

// A cell, and whether the square is heading along the rows there or across them.
pub data Pose { cell: Cell, is_along: Bool }

// `origin` is the tag of the start that the path leaves from.
pub data Path { origin: Int, poses: List<Pose> }

type Link = start(origin: Int) | after(Int)
data Visit { cost: Int, link: Link }
data Queued { cost: Int, index: Int }

pub type Search { visits: List<Visit?>, queue: Heap<Queued> }

pub fn Search.new(grid: Grid) -> Search {
  Search { visits: List.filled(2 * grid.cell_count(), none), queue: Heap() }
}

pub fn Search.add_start(edit self, grid: Grid, pose: Pose, cost: Int, origin: Int) {
  @offer(index_of(grid, pose), Visit { cost, link: :start(origin) })
}

// The cheapest path from a start to a row aisle that's wanted, if there's any.
pub fn Search.path_to_row_aisle(edit self, grid: Grid, is_wanted: fn(Int) -> Bool) -> Path? {
  @path_to_cell(grid, cell => grid.row_aisle_at(cell) is some(index) and is_wanted(index))
}

// The same, to any cell that's wanted.
pub fn Search.path_to_cell(edit self, grid: Grid, is_wanted: fn(Cell) -> Bool) -> Path? {
  loop {
    Queued { cost, index } = try @queue.pop(is_cheaper)
    if @visit(index).cost < cost { continue }

    Pose { cell, is_along } = pose_at(grid, index)
    if is_wanted(cell) { return @path_to(grid, index) }

    turned = index_of(grid, Pose { cell, is_along: not is_along })
    @offer(turned, Visit { cost: cost + bend_cost(grid, cell), link: :after(index) })

    for step in [-1, 1] {
      next = if is_along {
        Cell { ..cell, column: cell.column + step }
      } else {
        Cell { ..cell, lane: cell.lane + step }
      }

      if not grid.has_room_at(next) { continue }
      visit = Visit { cost: cost + grid.step_cost(cell, next), link: :after(index) }
      @offer(index_of(grid, Pose { cell: next, is_along }), visit)
    }
  }
}

// A bend among the stalls spoils more of them than the steps are charged for, so it costs half a
// stall. One in a row aisle spoils none. It costs a fiftieth of a stall, which is too little to
// give up a stall for, but makes the straighter of two paths win.
fn bend_cost(grid: Grid, cell: Cell) -> Int {
  if grid.row_aisle_at(cell) is none { grid.stall_cost() / 2 } else { grid.stall_cost() / 50 }
}

fn is_cheaper(a: Queued, b: Queued) -> Bool { a.cost < b.cost }

fn Search.offer(edit self, index: Int, visit: Visit) {
  if @visits[index] is some(known) and known.cost <= visit.cost { return }
  @visits[index] = visit
  @queue.push(Queued { cost: visit.cost, index }, is_cheaper)
}

fn Search.visit(self, index: Int) -> Visit {
  @visits[index] else panic("a pose is visited before it's queued or linked to")
}

fn Search.path_to(self, grid: Grid, end: Int) -> Path {
  var poses = List<Pose>(), index = end
  loop {
    poses.push(pose_at(grid, index))
    match @visit(index).link {
      :after(previous) => index = previous
      :start(origin) => return Path { origin, poses: poses.reversed() }
    }
  }
}

fn index_of(grid: Grid, pose: Pose) -> Int {
  2 * grid.index_of(pose.cell) + if pose.is_along { 1 } else { 0 }
}

fn pose_at(grid: Grid, index: Int) -> Pose {
  Pose { cell: grid.cell_at(index / 2), is_along: index % 2 == 1 }
}

// Joins a trail of squares into straight legs. Each leg shares a whole square with the one before.
pub fn legs(squares: [Rect]) -> List<Rect> {
  var found = List<Rect>()
  for i, square in squares {
    if edit found.last() is some(leg) and (leg.x == square.x or leg.y == square.y) {
      leg = leg.hull(square)
    } else {
      found.push(squares[max(i - 1, 0)].hull(square))
    }
  }

  found
}
