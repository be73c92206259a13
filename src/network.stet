// Connects a pattern's row aisles to the entrances, with driveways and cross aisles.
import ./approaches { Approach, approach_at, outermost_approaches }
import ./geometry { Axis, Rect, Span }
import ./grid { Grid }
import ./layouts { Aisle, Apron }
import ./lots { Entrance, Lot }
import ./paths { Path, Pose, Search, legs }
import ./rows { RowAisle }

// A driveway leaves from an apron, and a cross aisle from an earlier branch, by its index.
pub type Root = apron(Apron) | branch(Int)

// A way from a root to a row aisle. `row_aisle` is none if a driveway finds no row aisle that isn't
// connected already.
pub data Branch { root: Root, legs: List<Rect>, row_aisle: RowAisle? }

// The ground that stalls have to keep off for the branch's sake.
pub fn Branch.ground(self) -> List<Rect> {
  if @root is :apron(apron) { @legs + [apron.area] } else { @legs }
}

// The branch's aisles in driving order, leaving out a leg that only runs along its row aisle.
pub fn Branch.aisles(self) -> List<Aisle> {
  kind: layouts.AisleKind = if @root is :apron(_) { :driveway } else { :cross }
  var found = @legs.map(area => Aisle { area, kind })
  if @row_aisle is some(row_aisle) {
    found.retain(aisle => row_aisle.area.hull(aisle.area) != row_aisle.area)
    found.push(Aisle { area: row_aisle.area, kind: :row })
  }

  found
}

// Holds the driveway of one entrance, by its index, at one of its outermost approaches.
pub data Pin { entrance: Size, approach: Approach }

// The first and the last place in each entrance that has room in more than one.
pub fn pins(lot: Lot) -> List<Pin> {
  claim every index, entrance in lot.entrances {
    ends = outermost_approaches(lot, entrance)
    ends.size == 1 or every approach in ends { result.has(Pin { entrance: index, approach }) }
  }

  var found = List<Pin>()
  for index, entrance in lot.entrances {
    ends = outermost_approaches(lot, entrance)
    if ends.size > 1 {
      found += ends.map(approach => Pin { entrance: index, approach })
    }
  }

  found
}

type Builder {
  grid: Grid,
  unconnected: List<RowAisle?>,
  branches: List<Branch>,
  onward: Search,  // starts from everywhere that the branches have reached
}

// Gives each entrance that isn't blocked a driveway, at its cheapest place unless it's pinned. Then
// it keeps adding the cheapest cross aisle to another row aisle, until no more can be reached.
pub fn connect(lot: Lot, axis: Axis, row_aisles: [RowAisle], pin: Pin? = none) -> List<Branch> {
  ways = lot.entrances.map(entrance => outermost_approaches(lot, entrance))

  // Each open entrance has its outermost approaches on the grid, whatever the pattern is.
  places = Grid(lot, axis, row_aisles, ways.flat_map(found => found.map(way => way.landing)))
  var builder = Builder {
    onward: Search(places),
    grid: places,
    unconnected: row_aisles.map(aisle => some(aisle)),
    branches: [],
  }

  for index, found in ways {
    if found.first() is some(first) { builder.add_driveway(lot, index, first.axis, pin) }
  }

  builder.add_cross_aisles()
  builder.branches
}

fn Builder.add_driveway(edit self, lot: Lot, index: Size, axis: Axis, pin: Pin?) {
  entrance = lot.entrances[index]
  choices: List<Approach> = if pin is some(held) and held.entrance == index {
    [held.approach]
  } else {
    @grid.positions_on(axis.other()).filter_map(lane => approach_at(lot, entrance, axis, lane))
  }

  var search = Search(@grid)
  for choice, approach in choices {
    cell = @first_cell(entrance, approach) else continue
    pose = Pose { cell, is_along: axis == @grid.axis }
    search.add_start(@grid, pose, @grid.standing_cost(cell), origin: choice)
  }

  // With no row aisle in reach, the driveway is just its landing.
  path = search.path_to_row_aisle(@grid, _ => true) else Path { origin: 0, poses: [] }
  approach = choices[path.origin]
  @add_branch(
    :apron(Apron { entrance: index, axis, area: approach.apron }),
    [approach.landing],
    path,
  )
}

// The first cell from the landing inward, which is at most a square away from it.
fn Builder.first_cell(self, entrance: Entrance, approach: Approach) -> grid.Cell? {
  Approach { axis, landing, .. } = approach
  Span { low, high } = landing.on(axis)
  leads_up = entrance.leads_up(axis)
  ahead = Span.starting_at(if leads_up { low } else { low - (high - low) }, 2 * (high - low))
  cells = @grid.cells_in(Rect.oriented(axis, ahead, landing.on(axis.other())))
  cell = try if leads_up { cells.first() } else { cells.last() }
  if @grid.has_room_at(cell) { cell } else { none }
}

fn Builder.add_cross_aisles(edit self) {
  while @unconnected.any(aisle => aisle is not none) {
    path = @onward.path_to_row_aisle(@grid, index => @unconnected[index] is not none) else return
    @add_branch(:branch(path.origin), [], path)
  }
}

fn Builder.add_branch(edit self, root: Root, lead_in: [Rect], path: Path) {
  origin = @branches.size
  for pose in path.poses { @onward.add_start(@grid, pose, 0, origin) }

  var row_aisle: RowAisle? = none
  if path.poses.last() is some(end) and @grid.row_aisle_at(end.cell) is some(index) {
    row_aisle = @unconnected[index].take()
  }

  if row_aisle is some(reached) {
    for cell in @grid.cells_in(reached.area) {
      @onward.add_start(@grid, Pose { cell, is_along: true }, 0, origin)
    }
  }

  trail = lead_in + path.poses.map(pose => @grid.square(pose.cell))
  @branches.push(Branch { root, legs: legs(trail), row_aisle })
}
