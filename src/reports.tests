import ./samples { random_lot, with_circulation }

test "a shortage of stalls names any min_group, and no other shortfall does" (
  seed: u32,
  min_group: lots.GroupSize,
) {
  set_time_limit(120s)
  open = with_circulation(random_lot(seed), join_entrances: seed % 2 == 0)
  lot = Lot { ..open, step: 1600, min_group }
  report = Report(lot)
  message = report.shortfall() else return

  is_short = report.stalls.is_empty() or report.accessible_count() < lot.accessible_wanted()
  if is_short and min_group > 1 and not report.aprons.is_empty() {
    expect message.ends_with(", in groups of at least {min_group} (min_group)")
  } else {
    expect not message.contains("group")
  }
}
