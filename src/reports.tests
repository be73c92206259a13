import random
import ./samples { plain_lot, shed, tree, with_circulation, with_doorway }

test "a shortage of stalls names any min_group, and no other shortfall does" (seed: u32) {
  // A wall keeps the two entrances apart, and posts may block them.
  var rng = random.new(seed)
  gates = [((0, 500), (0, 1100)), ((3000, 500), (3000, 1100))]
  open = plain_lot(3000, 1600, gates[..])
  var lot = with_doorway(open, rng.below(3000), 0, rng.below(3), lots.Length.of(rng.below(500)))
  lot = Lot { ..with_circulation(lot, join_entrances: true), step: 1600 }
  lot.min_group = each(1, 2, 5, 100)
  lot.obstacles.push(shed([(1500, 0), (1510, 0), (1510, 1600), (1500, 1600)]))
  for x in [0, 3000] {
    if rng.below(3) == 0 { lot.obstacles.push(tree(x, 800, 20)) }
  }

  report = Report(lot)
  message = report.shortfall() else return
  is_short =
    report.layout.stalls.is_empty() or report.layout.accessible_count() < lot.accessible_wanted()
  if is_short and lot.min_group > 1 and not report.layout.aprons.is_empty() {
    expect message.ends_with(", in groups of at least {lot.min_group} (min_group)")
  } else {
    expect not message.contains("group")
  }
}
