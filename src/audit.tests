import ./geometry { Point }
import ./samples { lot_of, plain_lot, rect, tree, with_circulation }

// One aisle straight in from `plain_lot`'s entrance, with one stall on it.
fn sound_layout() -> Layout {
  Layout {
    stalls: [Stall { area: rect(0, 0, 250, 500), front: :north }],
    aisles: [Aisle { area: rect(0, 500, 2000, 1100), kind: :row }],
    aprons: [Apron { entrance: 0, axis: :x, area: rect(0, 500, 0, 1100) }],
  }
}

fn fault_with_stall(stall: Stall) -> Fault? {
  var lot = plain_lot(3000, 1550), layout = sound_layout()
  lot.obstacles.push(tree(1000, 250, 10))
  lot.accessible = lots.AccessibleRequest {
    count: 1,
    width: 360,
    doorway: Point { x: 0, y: 0 },
    max_distance: 500,
  }

  layout.stalls.push(stall)
  find_fault(lot, layout)
}

fn fault_with_aisle(area: Rect) -> Fault? {
  var lot = plain_lot(3000, 3000), layout = sound_layout()
  lot.obstacles.push(tree(100, 2000, 10))
  layout.aisles.push(Aisle { area, kind: :cross })
  find_fault(lot, layout)
}

test "each way for a stall to be wrong is found" {
  cases: List<(Rect, layouts.Side, Fault?)> = [
    (rect(250, 0, 500, 500), :north, none),
    (rect(250, 0, 499, 500), :north, :stall_misshapen),
    (rect(250, 1, 500, 500), :north, :stall_misshapen),
    (rect(250, 1100, 500, 1600), :south, :stall_blocked),
    (rect(900, 0, 1150, 500), :north, :stall_blocked),
    (rect(249, 0, 499, 500), :north, :stall_overlaps),
    (rect(250, 1, 500, 501), :north, :stall_overlaps),
    (rect(250, 0, 500, 500), :south, :stall_off_aisle),
    (rect(1751, 0, 2001, 500), :north, :stall_off_aisle),
  ]
  for (area, front, fault) in cases { expect fault_with_stall(Stall { area, front }) == fault }
}

test "an accessible stall has to be wide, and near enough" {
  stall = Stall { area: rect(500, 0, 860, 500), front: :north, is_accessible: true }
  expect fault_with_stall(stall) is none
  expect fault_with_stall(Stall { ..stall, area: rect(500, 0, 750, 500) }) == :stall_misshapen
  expect fault_with_stall(Stall { ..stall, area: rect(501, 0, 861, 500) })
    == :stall_far_from_doorway
}

test "an accessible stall that nobody asked for is found" {
  var layout = sound_layout()
  layout.stalls[0].is_accessible = true
  expect find_fault(plain_lot(3000, 1550), layout) == :stall_misshapen
}

test "an aisle has to be wide, clear, and joined over its full width" {
  expect fault_with_aisle(rect(1400, 500, 2000, 3000)) is none
  expect fault_with_aisle(rect(1401, 500, 2000, 3000)) == :aisle_narrow
  expect fault_with_aisle(each(rect(1400, 500, 2000, 3001), rect(0, 500, 600, 3000)))
    == :aisle_blocked
  expect fault_with_aisle(each(rect(1401, 500, 2001, 3000), rect(1400, 1100, 2000, 3000)))
    == :aisle_cut_off
}

test "an apron has to lead from between the gateposts to its aisle" {
  lot = lot_of([(0, 0), (3000, 0), (3000, 3000), (300, 3000)], [((50, 500), (110, 1100))])
  var layout = Layout {
    stalls: [],
    aisles: [Aisle { area: rect(110, 500, 2000, 1100), kind: :driveway }],
    aprons: [Apron { entrance: 0, axis: :x, area: rect(50, 500, 110, 1100) }],
  }

  expect find_fault(lot, layout) is none
  expect find_fault(Lot { ..lot, obstacles: [tree(90, 600, 5)] }, layout) == :aisle_cut_off

  layout.aprons[0].area = each(
    rect(51, 500, 110, 1100),
    rect(50, 500, 109, 1100),
    rect(50, 501, 110, 1100),
    rect(40, 499, 110, 1099),
  )
  expect find_fault(lot, layout) == :aisle_cut_off
}

test "a slanted entrance isn't pinched between its inner post and the driveway's far side" {
  lot = lot_of([(0, 0), (4000, 3000), (0, 3000)], [((2000, 1500), (2480, 1860))])
  (left, right) = each((1880, 2480), (2000, 2480), (2000, 2600))
  layout = Layout {
    stalls: [],
    aisles: [Aisle { area: rect(right - 600, 1950, right, 3000), kind: :driveway }],
    aprons: [Apron { entrance: 0, axis: :y, area: rect(left, 1500, right, 1950) }],
  }

  expect find_fault(lot, layout) == if left == 1880 { none } else { :aisle_cut_off }
}

test "each way for a turning bay to be wrong is found" {
  cases: List<(Rect, layouts.Side, Fault?)> = [
    (rect(250, 0, 850, 500), :north, none),
    (rect(250, 0, 849, 500), :north, :turning_bay_misshapen),
    (rect(250, 1, 850, 500), :north, :turning_bay_misshapen),
    (rect(250, 1100, 850, 1600), :south, :turning_bay_blocked),
    (rect(500, 0, 1100, 500), :north, :turning_bay_blocked),
    (rect(249, 0, 849, 500), :north, :turning_bay_overlaps),
    (rect(250, 1, 850, 501), :north, :turning_bay_overlaps),
    (rect(1100, 0, 1700, 500), :north, :turning_bay_overlaps),
    (rect(250, 0, 850, 500), :south, :turning_bay_off_aisle),
    (rect(1900, 0, 2500, 500), :north, :turning_bay_off_aisle),
  ]
  lot = Lot { ..plain_lot(3000, 1550), obstacles: [tree(1000, 250, 10)] }
  first = layouts.TurningBay { area: rect(1300, 0, 1900, 500), front: :north }
  for (area, front, fault) in cases {
    layout = Layout { ..sound_layout(), turning_bays: [first, layouts.TurningBay { area, front }] }
    expect find_fault(lot, layout) == fault
  }
}

test "an entrance that's to be joined has to lead to an aisle" {
  gates = [((0, 500), (0, 1100)), ((3000, 500), (3000, 1100))]
  open = plain_lot(3000, 1600, gates[..])
  lot = with_circulation(open, join_entrances: true)
  var layout = sound_layout()
  layout.aprons.push(Apron { entrance: 1, axis: :x, area: rect(3000, 500, 3000, 1100) })
  expect find_fault(lot, layout) == :entrance_cut_off

  layout.aisles[0].area.x.high = 3000
  expect find_fault(lot, layout) is none
}

test "a group that's too small is found" {
  cases: List<(Rect, layouts.Side, Fault?)> = [
    (rect(250, 0, 500, 500), :north, none),
    (rect(251, 0, 501, 500), :north, :group_too_small),
    (rect(250, 1100, 500, 1600), :south, :group_too_small),
  ]
  lot = Lot { ..plain_lot(3000, 1600), min_group: 2 }
  for (area, front, fault) in cases {
    var layout = sound_layout()
    layout.stalls.insert(0, Stall { area, front })
    expect find_fault(lot, layout) == fault
  }
}
