import random
import ./audit
import ./geometry { Axis }
import ./lots { Obstacle }
import ./planner
import ./rows { Pattern }
import ./samples { lot_of, plain_lot, random_lot, shed, tree, with_circulation, with_doorway }
import ./trials

// The losses in a lot that holds two rows of 20 when it's clear.
fn losses_to(take obstacles: List<Obstacle>) -> List<Int> {
  lot = Lot { ..plain_lot(5000, 1600), obstacles }
  lost_stalls(lot, planner.plan(lot))
}

test "an obstacle is charged the stalls that it takes from its row" {
  expect losses_to([tree(1100, 200, 20), tree(3000, 1400, 200)]) == [1, 2]
}

test "an obstacle that's outside the lot, or only touches it, costs nothing" {
  expect losses_to([tree(-500, 0, 100), tree(1000, 1700, 100)]) == [0, 0]
}

test "an obstacle that blocks the way is charged all that's behind it" {
  expect losses_to([shed([(4000, 0), (4010, 0), (4010, 1600), (4000, 1600)])]) == [8]
  expect losses_to([tree(0, 800, 20)]) == [40]
}

test "a bollard on the apron of the only entrance is charged every stall" {
  open = lot_of([(0, 0), (2400, 300), (2400, 2000), (0, 2000)], [((800, 100), (1440, 180))])
  lot = Lot { ..open, obstacles: [tree(1000, 145, 10)] }
  plan = planner.plan(lot)
  expect plan.layout.aprons.is_empty() and lost_stalls(lot, plan) == [9]
}

test "a post on any ground that a layout needs is charged for it" (seed: u32, axis: Axis) {
  open = Lot { ..random_lot(seed), obstacles: [] }
  pattern = Pattern { axis, offset: 500 }
  full = trials.best_layout(open, pattern)
  empty = Plan { pattern, layout: Layout { stalls: [], aisles: [], aprons: [] }, patterns_tried: 1 }

  var rng = random.new(seed)
  for areas in [
    full.stalls.map(stall => stall.area),
    full.aisles.map(aisle => aisle.area),
    full.aprons.map(apron => apron.area),
  ] {
    area = rng.choice(areas.filter(each => not each.is_empty())) else continue
    post = tree((area.x.low + area.x.high) / 2, (area.y.low + area.y.high) / 2, 1)
    expect lost_stalls(Lot { ..open, obstacles: [post] }, empty) == [full.stalls.size]
  }
}

test "a stall beside the plan's own aisles is charged, even if a fresh search does worse" {
  lot = Lot { ..plain_lot(5000, 1600), obstacles: [tree(1100, 200, 20)] }
  one_row = Pattern { axis: :x, offset: 0 }
  expect lost_stalls(lot, Plan { ..planner.plan(lot), pattern: one_row }) == [1]
}

test "two obstacles in the same stall are each charged nothing" {
  expect losses_to([tree(1100, 100, 20), tree(1100, 300, 20)]) == [0, 0]
}

test "a tree isn't charged for stalls that fit with it standing" {
  open = lot_of([(0, 0), (5000, 0), (6000, 2600), (500, 3500)], [((0, 0), (700, 0))])
  trees: List<Obstacle> = [tree(2900, 900, 200), tree(3600, 2200, 200), tree(100, 1700, 200)]
  lot = Lot { ..open, obstacles: trees, step: 100 }
  plan = planner.plan(lot)

  // Without the last tree, the search happens on a better route that's nowhere near it.
  luckier = trials.lay_out(Lot { ..lot, obstacles: trees[..2] }, plan.pattern)
  expect luckier.stalls.size > plan.layout.stalls.size and audit.find_fault(lot, luckier) is none
  expect lost_stalls(lot, plan)[2] == 0
}

test "an obstacle that frees no ground is never charged, however poor the plan is" (
  seed: u32,
  axis: Axis,
) {
  // One is far outside the lot, and one is hidden in a larger tree.
  idle: List<Obstacle> = [tree(9000, 0, 100), tree(500, 500, 50)]
  open = random_lot(seed)
  lot = Lot { ..open, obstacles: idle + [tree(500, 500, 100)] + open.obstacles }

  pattern = Pattern { axis, offset: 500 }
  poor = trials.lay_out(Lot { ..lot, obstacles: lot.obstacles + [tree(-500, 0, 400)] }, pattern)
  expect lost_stalls(lot, Plan { pattern, layout: poor, patterns_tried: 1 })[..2] == [0, 0]
}

fn counts(layout: Layout) -> (Int, Int) { (layout.accessible_count(), layout.stalls.size) }

test "stalls that could only be gained by giving up an accessible one aren't a loss" {
  // Without the tree, a fresh search finds two more stalls in all, but two fewer accessible ones.
  clear = with_doorway(plain_lot(2400, 3200, [((500, 0), (1300, 0))]), 1100, 2000, 5, 400)
  lot = Lot { ..clear, obstacles: [tree(1500, 1700, 50)] }
  pattern = Pattern { axis: :x, offset: 500 }
  layout = trials.best_layout(lot, pattern)

  fuller = trials.best_layout(clear, pattern)
  expect counts(layout) == (5, 26) and counts(fuller) == (3, 28)
  expect is_in_the_way(lot.obstacles[0].shape, fuller)
  expect lost_stalls(lot, Plan { pattern, layout, patterns_tried: 1 }) == [0]
}

test "a loss is counted with a driveway moved, if that keeps the accessible stalls" {
  // The gate is wide and beside the doorway, so the driveway's place decides how many fit there.
  clear = with_doorway(plain_lot(2700, 3200, [((1100, 0), (2000, 0))]), 700, 0, 3, 300)
  lot = Lot { ..clear, obstacles: [tree(1600, 2700, 150)] }
  pattern = Pattern { axis: :x, offset: 500 }
  layout = trials.best_layout(lot, pattern)

  expect counts(layout) == (3, 26)
  expect counts(trials.lay_out(clear, pattern)) == (2, 33)
  expect counts(trials.best_layout(clear, pattern)) == (3, 32)
  expect lost_stalls(lot, Plan { pattern, layout, patterns_tried: 1 }) == [6]
}

test "the layout that a loss is counted from passes the audit" (seed: u32, axis: Axis) {
  var lot = random_lot(seed)
  pattern = Pattern { axis, offset: 500 }
  plan = Plan { pattern, layout: trials.lay_out(lot, pattern), patterns_tried: 1 }
  expect refilled(lot, plan) == plan.layout

  lot.obstacles.truncate(lot.obstacles.size / 2)
  expect audit.find_fault(lot, refilled(lot, plan)) is none
}

test "a loss is counted within the limit on dead ends" {
  // Without the lamp, the turning bay takes its ground, and that makes room for one more stall.
  open = plain_lot(3100, 1100, [((0, 0), (0, 600))])
  lot = with_circulation(Lot { ..open, obstacles: [tree(2900, 850, 50)] }, 0)
  expect lost_stalls(lot, planner.plan(lot)) == [1]
}

test "a refilled layout keeps the limit on dead ends" (seed: u32, axis: Axis) {
  var lot = with_circulation(random_lot(seed), each(0, 700))
  pattern = Pattern { axis, offset: 500 }
  plan = Plan { pattern, layout: trials.lay_out(lot, pattern), patterns_tried: 1 }
  expect filling.refill(lot, axis, plan.layout.aisles, plan.layout.aprons) == plan.layout

  lot.obstacles.truncate(lot.obstacles.size / 2)
  expect audit.find_fault(lot, refilled(lot, plan)) is none
}

test "a refilled layout keeps a stall that only the winner's full search found" {
  lot = with_circulation(with_doorway(plain_lot(3000, 1600), 3000, 0, 3), 500)
  plan = planner.plan(lot)
  expect refilled(lot, plan) == plan.layout
}

test "stalls that could only be gained in a separate part aren't a loss, if parts are to be joined" {
  gates = [((0, 500), (0, 1100)), ((0, 2100), (0, 2700))]
  open = plain_lot(2000, 3200, gates[..])
  wall = shed([(0, 1600), (2000, 1600), (2000, 1610), (0, 1610)])
  is_joined = each(false, true)
  lot = with_circulation(Lot { ..open, obstacles: [tree(0, 2400, 20), wall] }, none, is_joined)
  expect lost_stalls(lot, planner.plan(lot))[0] == if is_joined { 0 } else { 8 }
}

test "if the plan was found without min_group, a loss is counted that way too" {
  open = plain_lot(3700, 2500, [((0, 700), (0, 100))])
  near = with_doorway(open, 2100, 0, 3, max_distance: 1000)
  lot = Lot { ..near, obstacles: [tree(1800, 750, 25)], min_group: each(1, 2) }
  plan = planner.plan(lot)
  expect plan.layout.stalls.size == 29 and lost_stalls(lot, plan) == [1]
}

test "if a detour won, a loss is counted with a detour too" {
  open = lot_of([(0, 0), (3600, 0), (3300, 2700), (0, 2700)], [((500, 0), (1100, 0))])
  clear = Lot { ..with_doorway(open, 850, 2300, 2, max_distance: 500), step: 200, min_group: 3 }
  lot = Lot { ..clear, obstacles: [tree(2400, 2200, 25)] }
  plan = planner.plan(lot)
  expect plan.layout.stalls.size == 31 and planner.plan(clear).layout.stalls.size == 35
  expect lost_stalls(lot, plan) == [4]
}
