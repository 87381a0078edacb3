test "the best way is the quickest, unless a slower one takes in an unswept run" {
  var plan = Plan.sample()
  gap = Leg { from: :saddle, to: :midway_hut }
  expect best_way(plan, gap) == some([:sundog])
  plan.set_open(:keyhole, true)
  expect best_way(plan, gap) == some([:keyhole, :lantern])
}

test "a closed run is never suggested" {
  expect best_way(Plan.sample(), Leg { from: :saddle, to: :bowl_floor }) is none
}

test "filling any gap adds its way, and keeps the lift and every run" (
  lift: mountain.Lift,
  runs: List<Run>,
) {
  plan = Plan { ..Plan.sample(), closed: [] }
  route = Route(lift, runs)
  for gap in route.legs().filter(leg => leg.run is none) {
    way = best_way(plan, gap) else panic("with every run open, any gap can be crossed")
    filled = Route(route.lift, route.runs + way)
    expect filled.lift == route.lift and filled.runs.size == route.runs.size + way.size
    expect not filled.legs().has(gap)
  }
}

test "a run that's on an early lap doesn't draw the best way to it" {
  var plan = Plan.sample()
  plan.set_open(:keyhole, true)
  plan.crew[5].early_lap = Route(:summit_chair, [:keyhole])
  expect best_way(plan, Leg { from: :saddle, to: :midway_hut }) == some([:sundog])
}

test "an early lap takes the most unswept runs, and the next takes what's left" {
  var plan = Plan { ..Plan.sample(), crew: Plan.sample().crew[1..5] }
  first = best_early_lap(plan)
  expect first == Route(:summit_chair, [:skyline, :high_road, :tea_road, :snowshoe, :meadow])
  plan.crew[0].early_lap = first
  expect best_early_lap(plan) == Route(:larch_tow, [:larch_glade, :meadow])
}

test "with nothing unswept, an early lap is the quickest way down" {
  expect best_early_lap(Plan.sample()) == Route(:larch_tow, [:tea_road, :main_street])
}

fn with_only(open: [Run]) -> Plan {
  Plan { ..Plan.sample(), closed: Run.all.filter(run => not open.has(run)) }
}

test "of two early laps that are as good and as quick, the first in the box's order wins" {
  // Each takes 15 minutes.
  plan = with_only([:wingtip, :lantern, :main_street, :larch_glade, :meadow])
  expect best_early_lap(plan) == Route(:raven_chair, [:wingtip, :lantern, :main_street])
}

test "with no open way down, an early lap is the Summit Chair and no runs" {
  expect best_early_lap(with_only([:tea_road, :keyhole, :meadow])) == Route(:summit_chair)
}
