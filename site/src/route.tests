fn west_side() -> Route {
  Route(:summit_chair, [:skyline, :high_road, :larch_glade, :meadow])
}

test "a whole route has no gaps" { expect west_side().gap_before(each(0..=4)) is none }

test "removing the first, a middle or the last run leaves a gap of just that run" {
  index = each(0..4)
  var route = west_side()
  run = route.runs[index]
  route.remove(run)
  expect route.runs == west_side().runs.filter(other => other != run)
  expect route.gap_before(index) == Leg { from: run.top, to: run.bottom }
}

test "a route that's left beginning at another lift's top still has a gap" {
  var route = Route(:summit_chair, [:cornice, :ore_chute, :last_light])
  route.remove(:cornice)
  expect route.gap_before(0) == Leg { from: :summit, to: :raven_knob }
}

test "runs fall into place in whatever order they're added, and only once" {
  expect Route(:summit_chair, [:meadow, :skyline, :larch_glade, :high_road, :meadow]) == west_side()
}

test "a run pushes out only those that can't be skied with it" {
  var route = west_side()
  route.add(:sundog)
  expect route.runs == [:skyline, :sundog, :meadow]
}

test "a run that the lift doesn't serve moves the start to the summit" {
  expect Route(:larch_tow, [:meadow]).lift == :larch_tow
  expect Route(:larch_tow, [:prospector]).lift == :summit_chair
}

test "a lower lift drops the runs above it" {
  var route = west_side()
  route.ride(:larch_tow)
  expect route.runs == [:larch_glade, :meadow] and route.gap_before(0) is none
}
