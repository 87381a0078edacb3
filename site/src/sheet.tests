import ./route { Leg }

test "the sample plan sweeps every open run, and has no faults" {
  plan = Plan.sample()
  expect Sheet(plan).unswept.is_empty() and Sheet(plan).faults.is_empty()
}

test "a run that's opened is unswept until someone takes it" {
  var plan = Plan.sample()
  plan.set_open(:cutoff, true)
  expect Sheet(plan).unswept == [:cutoff]
  plan.crew[4].route.add(:cutoff)
  expect Sheet(plan).unswept.is_empty()
}

test "with nobody on duty, every open run is unswept" {
  expect Sheet(Plan { ..Plan.sample(), crew: [] }).unswept.size == 16
}

test "gaps and closed runs are faults of each route that has them" {
  var plan = Plan.sample()
  plan.set_open(:skyline, false)
  plan.crew[5].route.remove(:meadow)
  skyline = Leg { from: :summit, to: :saddle, run: :skyline }
  expect Sheet(plan).faults == [
    Fault { who: 0, lap: :sweep, leg: skyline },
    Fault { who: 1, lap: :sweep, leg: skyline },
    Fault { who: 5, lap: :sweep, leg: Leg { from: :beaver_pond, to: :base } },
  ]
}
