// The places where an aisle-wide square fits, and what it costs in stalls to move it between them.
// Cross aisles and driveways are the tracks of that square, so they're always of full width.
import ./clearance { clear_spans }
import ./geometry { Axis, Rect, Span }
import ./lots { Lot }
import ./rows { RowAisle, Run }

// A place in the grid: `column` counts along the rows of stalls, and `lane` counts across them.
pub data Cell { column: Int, lane: Int }

pub type Grid {
  pub readonly axis: Axis,
  aisle_width: Int,
  stall_width: Int,
  columns: List<Int>,  // the square's low side in each column, in order
  lanes: List<Int>,
  is_open: List<Bool>,      // by cell
  row_aisles: List<Int?>,   // by cell, the row aisle that holds the square
  rows_under: List<Span>,   // by lane, the indexes of the rows that the square covers
  losses: List<List<Int>>,  // by row and column, the stalls that the row would lose to the square
}

// How fine the grid is. A finer one fits more ways, but its cells take most of the search's time.
// Columns are the closer, since a cross aisle's place along a row decides how many stalls it costs.
// With stalls of 250 by 500 and aisles of 600, columns are 50 cm apart and lanes 100 cm.
const columns_per_stall = 5
const lanes_per_pitch = 16

// Each of `landings` is on the grid, and so is each row aisle's lane.
pub fn Grid.new(lot: Lot, axis: Axis, row_aisles: [RowAisle], landings: [Rect]) -> Grid {
  width = lot.aisle_width
  stepped_columns = positions(lot, axis, lot.stall_width.ceil_div(columns_per_stall), landings)
  stepped_lanes = positions(
    lot,
    axis.other(),
    rows.pitch(lot).ceil_div(lanes_per_pitch),
    landings + row_aisles.map(aisle => aisle.area),
  )

  columns = with_narrow_gaps(lot, axis, stepped_columns, stepped_lanes)
  lanes = with_narrow_gaps(lot, axis.other(), stepped_lanes, stepped_columns)

  var is_open = List.filled(columns.size * lanes.size, false)
  for lane, low in lanes {
    for span in clear_spans(lot, axis, Span.starting_at(low, width)) {
      inside = fitting(columns, width, span)
      for column in inside.low..inside.high { is_open[lane * columns.size + column] = true }
    }
  }

  var owners: List<Int?> = List.filled(is_open.size, none)
  for index, row_aisle in row_aisles {
    lane = fitting(lanes, width, row_aisle.area.on(axis.other())).low
    inside = fitting(columns, width, row_aisle.area.on(axis))
    for column in inside.low..inside.high { owners[lane * columns.size + column] = index }
  }

  runs = row_aisles.flat_map(aisle => aisle.runs)
  bands = Set.of(runs.map(run => run.across)).keys().sorted_by(band => band.low)
  Grid {
    axis,
    aisle_width: width,
    stall_width: lot.stall_width,
    rows_under: lanes.map(low => Span {
      low: bands.partition_point(band => band.high <= low),
      high: bands.partition_point(band => band.low < low + width),
    }),
    losses: bands.map(band => row_losses(lot, columns, runs.filter(run => run.across == band))),
    columns,
    lanes,
    is_open,
    row_aisles: owners,
  }
}

// Evenly spaced positions, with more that are flush with each straight edge and each of `aligned`.
fn positions(lot: Lot, axis: Axis, spacing: Int, aligned: [Rect]) -> List<Int> {
  extent = lot.boundary.bounds.on(axis)
  var found = aligned.map(area => area.on(axis).low)

  // Neighbors are at most a square apart, so nothing can stand between two that are both open.
  for at in extent.low..=extent.high - lot.aisle_width by min(spacing, lot.aisle_width) {
    found.push(at)
  }

  for edge in lot.boundary.edges {
    if edge.on(axis).length() > 0 { continue }
    found.push(edge.from.on(axis) - if edge.left_is_high(axis) { 0 } else { lot.aisle_width })
  }

  found.sort()
  found.dedup()
  found
}

// Steps can miss a gap that's barely an aisle wide, such as a gate in a fence. This looks along the
// axis from each of `across`, and adds a position for each gap that has room for a square but none
// of `starts`.
fn with_narrow_gaps(lot: Lot, axis: Axis, starts: [Int], across: [Int]) -> List<Int> {
  width = lot.aisle_width
  var found = Set.of(starts)
  for low in across {
    for gap in clear_spans(lot, axis, Span.starting_at(low, width)) {
      if gap.length() >= width and fitting(starts, width, gap).length() <= 0 { found.add(gap.low) }
    }
  }

  found.keys().sorted()
}

// The indexes of the positions at which a square of this width lies within the span.
fn fitting(starts: [Int], width: Int, span: Span) -> Span {
  Span {
    low: starts.partition_point(at => at < span.low),
    high: starts.partition_point(at => at + width <= span.high),
  }
}

fn row_losses(lot: Lot, columns: [Int], runs: [Run]) -> List<Int> {
  columns.map(low => {
    cut = Span.starting_at(low, lot.aisle_width)
    runs.sum(run => {
      if not run.along.overlaps(cut) { return 0 }
      before = max(cut.low - run.along.low, 0) / lot.stall_width
      after = max(run.along.high - cut.high, 0) / lot.stall_width
      run.along.length() / lot.stall_width - before - after
    })
  })
}

pub fn Grid.cell_count(self) -> Int { @is_open.size }

pub fn Grid.index_of(self, cell: Cell) -> Int { cell.lane * @columns.size + cell.column }

pub fn Grid.cell_at(self, index: Int) -> Cell {
  Cell { column: index % @columns.size, lane: index / @columns.size }
}

pub fn Grid.has_room_at(self, cell: Cell) -> Bool {
  0 <= cell.column < @columns.size and 0 <= cell.lane < @lanes.size and @is_open[@index_of(cell)]
}

pub fn Grid.row_aisle_at(self, cell: Cell) -> Int? { @row_aisles[@index_of(cell)] }

pub fn Grid.square(self, cell: Cell) -> Rect {
  along = Span.starting_at(@columns[cell.column], @aisle_width)
  Rect.oriented(@axis, along, Span.starting_at(@lanes[cell.lane], @aisle_width))
}

// The grid's positions on one of the lot's axes.
pub fn Grid.positions_on(self, axis: Axis) -> [Int] {
  if axis == @axis { @columns } else { @lanes }
}

// The cells whose squares lie within the area, from its low corner on.
pub fn Grid.cells_in(self, area: Rect) -> List<Cell> {
  columns = fitting(@columns, @aisle_width, area.on(@axis))
  lanes = fitting(@lanes, @aisle_width, area.on(@axis.other()))
  var cells = List<Cell>()
  for lane in lanes.low..lanes.high {
    for column in columns.low..columns.high { cells.push(Cell { column, lane }) }
  }

  cells
}

// Costs are in centimeters of driving, and a centimeter of stalls is worth this many of those.
const row_worth = 100

pub fn Grid.stall_cost(self) -> Int { @stall_width * row_worth }

// What it costs to put the square down on this cell.
pub fn Grid.standing_cost(self, cell: Cell) -> Int {
  under = @rows_under[cell.lane]
  @losses[under.low..under.high].sum(row => row[cell.column]) * @stall_cost()
}

// What it costs to move the square to a neighboring cell. Across the rows, it's charged the stalls
// of each row as it enters it. Along them, it's charged an estimate, by the length that it takes.
pub fn Grid.step_cost(self, from: Cell, to: Cell) -> Int {
  under = @rows_under[to.lane]
  if from.lane == to.lane {
    distance = (@columns[to.column] - @columns[from.column]).abs()
    return distance
      * (1 + row_worth * @losses[under.low..under.high].count(row => row[to.column] > 0))
  }

  before = @rows_under[from.lane]
  var cost = (@lanes[to.lane] - @lanes[from.lane]).abs()
  for row in under.low..under.high {
    if not (before.low <= row < before.high) { cost += @losses[row][to.column] * @stall_cost() }
  }

  cost
}
