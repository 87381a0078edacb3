test "the best way is the quickest, unless a slower one takes in an unswept run" {
  var plan = Plan.sample()
  gap = Leg { from: :saddle, to: :midway_hut }
  expect best_way(plan, gap) == some([:sundog])
  plan.set_open(:keyhole, true)
  expect best_way(plan, gap) == some([:keyhole, :lantern])
}

test "a closed run is never suggested" {
  expect best_way(Plan.sample(), Leg { from: :saddle, to: :bowl_floor }) is none
}

test "filling any gap adds its way, and keeps the lift and every run" (
  lift: mountain.Lift,
  runs: List<Run>,
) {
  plan = Plan { ..Plan.sample(), closed: [] }
  route = Route(lift, runs)
  for gap in route.legs().filter(leg => leg.run is none) {
    way = best_way(plan, gap) else panic("with every run open, any gap can be crossed")
    filled = Route(route.lift, route.runs + way)
    expect filled.lift == route.lift and filled.runs.size == route.runs.size + way.size
    expect not filled.legs().has(gap)
  }
}
