test "a plan lists each mix of the steps that led to it once, whichever came first" {
  bare = Layout { stalls: [], aisles: [], aprons: [] }
  var plan = Plan { pattern: Pattern { axis: :x, offset: 0 }, layout: bare, patterns_tried: 1 }
  first = each(false, true)
  for is_detour in [first, not first, first] {
    plan = plan.improved_to(bare, method => if is_detour {
      Method { ..method, routing: :detour }
    } else {
      Method { ..method, crosses_off: true }
    })
  }

  expect plan.methods.size == 4
    and Set.of(plan.methods) == Set.of([
      Method {},
      Method { routing: :detour },
      Method { crosses_off: true },
      Method { routing: :detour, crosses_off: true },
    ])
}
