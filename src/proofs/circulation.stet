// Why a search that follows every turn finds just the aisles that a car can drive to.
part of circulation

spec fn turns_stay_in(
  lot: Lot,
  aisles: [Aisle],
  sources: [Int],
  reached: [Int],
  stops: Bool,
) -> Bool {
  every from in sources {
    every to in 0..aisles.size {
      if can_turn(lot, aisles, from, to, stops) { reached.has(to) }
    }
  }
}

proof fn ways_extend(lot: Lot, aisles: [Aisle], start: Int, stops: Bool) {
  claim leads_to(lot, aisles, start, start, stops)
  claim every from: Int, to: Int {
    if leads_to(lot, aisles, start, from, stops) and can_turn(lot, aisles, from, to, stops) {
      leads_to(lot, aisles, start, to, stops)
    }
  }

  is_a_way(lot, aisles, start, start, stops, Turns { count: 0 })
  prove every from: Int, to: Int, turns: Turns {
    if leads_within(lot, aisles, start, from, stops, turns.count)
        and can_turn(lot, aisles, from, to, stops) {
      leads_to(lot, aisles, start, to, stops)
    }
  } by {
    is_a_way(lot, aisles, start, to, stops, Turns { count: max(turns.count, 0) + 1 })
  }
}

proof fn is_a_way(lot: Lot, aisles: [Aisle], from: Int, to: Int, stops: Bool, turns: Turns) {
  require leads_within(lot, aisles, from, to, stops, turns.count)
  claim leads_to(lot, aisles, from, to, stops)
}

proof fn ways_stay_in(lot: Lot, aisles: [Aisle], start: Int, reached: [Int], stops: Bool) {
  require reached.has(start), turns_stay_in(lot, aisles, reached, reached, stops)
  claim every to: Int, turns: Turns {
    if leads_within(lot, aisles, start, to, stops, turns.count) { reached.has(to) }
  } by {
    way_stays_in(lot, aisles, start, reached, stops, to, turns)
  }
}

proof fn way_stays_in(
  lot: Lot,
  aisles: [Aisle],
  start: Int,
  reached: [Int],
  stops: Bool,
  to: Int,
  turns: Turns,
) {
  require reached.has(start), turns_stay_in(lot, aisles, reached, reached, stops)
  require leads_within(lot, aisles, start, to, stops, turns.count)
  decreases turns.count
  claim any i in reached { i == to }

  if to != start {
    last = last_turn(lot, aisles, start, to, stops, turns)
    way_stays_in(lot, aisles, start, reached, stops, last, Turns { count: turns.count - 1 })
  }
}

// The aisle that a way turns off, to get to its end.
spec fn last_turn(lot: Lot, aisles: [Aisle], from: Int, to: Int, stops: Bool, turns: Turns) -> Int {
  claim if from != to and leads_within(lot, aisles, from, to, stops, turns.count) {
    can_turn(lot, aisles, result, to, stops)
      and leads_within(lot, aisles, from, result, stops, turns.count - 1)
  }

  range_list(0, aisles.size).find_where(last => {
    can_turn(lot, aisles, last, to, stops)
      and leads_within(lot, aisles, from, last, stops, turns.count - 1)
  }) else from
}

proof fn ways_chain(lot: Lot, aisles: [Aisle]) {
  claim every a: Int, b: Int, c: Int {
    if leads_to(lot, aisles, a, b, false) and leads_to(lot, aisles, b, c, false) {
      leads_to(lot, aisles, a, c, false)
    }
  }

  prove every a: Int, b: Int, c: Int, turns: Turns {
    if leads_to(lot, aisles, a, b, false) and leads_within(lot, aisles, b, c, false, turns.count) {
      leads_to(lot, aisles, a, c, false)
    }
  } by {
    way_chains(lot, aisles, a, b, c, turns)
  }
}

proof fn way_chains(lot: Lot, aisles: [Aisle], a: Int, b: Int, c: Int, turns: Turns) {
  require leads_to(lot, aisles, a, b, false), leads_within(lot, aisles, b, c, false, turns.count)
  decreases turns.count
  claim leads_to(lot, aisles, a, c, false)

  if c != b {
    last = last_turn(lot, aisles, b, c, false, turns)
    way_chains(lot, aisles, a, b, last, Turns { count: turns.count - 1 })
    ways_extend(lot, aisles, a, false)
  }
}

pub proof fn one_part_joins_all(lot: Lot, layout: Layout) {
  require rules.is_sound(lot, layout), rules.must_join(lot)
  require rules.part_count(lot, layout.aisles) <= 1
  claim rules.is_all_joined(lot, layout)

  aisles = layout.aisles
  ways_chain(lot, aisles)
  first_leads_to_all(lot, aisles, aisles.size)
  prove every i in 0..aisles.size {
    every turns: Turns {
      if leads_within(lot, aisles, 0, i, false, turns.count) { leads_to(lot, aisles, i, 0, false) }
    }
  } by {
    way_reverses(lot, aisles, 0, i, turns)
  }

  // So a car can get from any aisle to any other, by way of the first.
  prove every i in 0..aisles.size {
    every j in 0..aisles.size { leads_to(lot, aisles, i, j, false) }
  }
}

proof fn first_leads_to_all(lot: Lot, aisles: [Aisle], end: Int) {
  require 0 <= end <= aisles.size <= Int.max_value()
  decreases end

  spec count = range_list(0, end).count(i => rules.starts_a_part(lot, aisles, i))
  claim end == 0 or count >= 1
  claim if count <= 1 {
    every i in 0..end { leads_to(lot, aisles, 0, i, false) }
  }

  ways_chain(lot, aisles)
  if end > 0 { first_leads_to_all(lot, aisles, end - 1) }
}

proof fn way_reverses(lot: Lot, aisles: [Aisle], from: Int, to: Int, turns: Turns) {
  require leads_within(lot, aisles, from, to, false, turns.count),
    0 <= from < aisles.size <= Int.max_value()
  decreases turns.count
  claim leads_to(lot, aisles, to, from, false)

  ways_extend(lot, aisles, to, false)
  if to != from {
    last = last_turn(lot, aisles, from, to, false, turns)
    way_reverses(lot, aisles, from, last, Turns { count: turns.count - 1 })
    ways_chain(lot, aisles)
  }
}
