import ./audit
import ./geometry { Axis }
import ./samples { expect_each_turning_bay_is_needed, random_lot, with_circulation }

test "a layout that's crossed off passes the audit, and needs each of its turning bays" (
  seed: u32,
  axis: Axis,
) {
  open = with_circulation(random_lot(seed), each(0, 700))
  lot = Lot { ..open, min_group: each(2, 6) }
  layout = crossed_off(lot, trials.lay_out(open, Pattern { axis, offset: 500 }))
  expect audit.find_fault(lot, layout) is none
  expect_each_turning_bay_is_needed(lot, layout)
}
