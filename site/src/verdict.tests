import ./plan { Plan }

test "the verdict counts every gap, but a closed run only once however many have it" {
  var plan = Plan.sample()
  expect Verdict(Sheet(plan)) == Verdict { is_ready: true, words: "Ready to print" }
  plan.set_open(:skyline, false)
  expect Verdict(Sheet(plan)) == Verdict { is_ready: false, words: "1 closed run in use" }
  plan.set_open(:home_run, false)
  plan.set_open(:cutoff, true)
  plan.crew[0].route.remove(:meadow)
  plan.crew[5].route.remove(:meadow)
  plan.crew[1].route.remove(:main_street)
  expect Verdict(Sheet(plan)).words == "2 runs unswept, 3 gaps, 2 closed runs in use"
}
