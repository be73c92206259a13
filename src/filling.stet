// Makes a layout of some aisles, by filling the rows beside them.
import ./dead_ends
import ./geometry { Axis }
import ./layouts { Aisle, Apron, Layout }
import ./lots { Lot }
import ./remedies { Effort }
import ./rows { RowAisle, Run }
import ./stalls

// `runs` are those of the row aisles, in the same order. `effort` goes into placing turning bays.
pub fn fill(
  lot: Lot,
  take aisles: List<Aisle>,
  take aprons: List<Apron>,
  runs: [Run],
  effort: Effort = :quick,
) -> Layout {
  claim result.stalls.count(stall => stall.is_accessible) <= lot.accessible_wanted()
  claim result.aisles == aisles and result.aprons == aprons

  limit = lot.circulation?.max_dead_end
    else return Layout { stalls: stalls.fill(lot, runs), aisles, aprons }

  dead_ends.fill_within(lot, limit, Layout { stalls: [], aisles, aprons }, runs, effort)
}

// The same, with the runs found afresh beside row aisles that go along the axis.
pub fn refill(
  lot: Lot,
  axis: Axis,
  aisles: [Aisle],
  aprons: [Apron],
  effort: Effort = :quick,
) -> Layout {
  runs = open_row_aisles(lot, axis, aisles, aprons).flat_map(aisle => aisle.runs)
  fill(lot, aisles, aprons, runs, effort)
}

// Each row aisle with its runs, less the ground that the aisles and aprons keep open.
pub fn open_row_aisles(lot: Lot, axis: Axis, aisles: [Aisle], aprons: [Apron]) -> List<RowAisle> {
  ground = aisles.map(aisle => aisle.area) + aprons.map(apron => apron.area)
  aisles.filter(aisle => aisle.kind is :row).map(aisle => RowAisle {
    area: aisle.area,
    runs: rows.runs_beside(lot, axis, aisle.area).flat_map(run => stalls.outside(run, ground)),
  })
}
