// Who may not begin their sweep until the leader radios that the early lap is down.
import ./mountain { Junction, Run }
import ./plan { Patroller, Plan }
import ./route { Route, stops_at }

// They have an early lap, or their sweep shares a run with one, or it leaves a junction where a
// roped run ends.
pub spec fn is_concerned(plan: Plan, patroller: Patroller) -> Bool {
  patroller.early_lap is not none or any run: Run {
    (patroller.route.runs.has(run)
        and plan.crew.any(it => it.early_lap is some(route) and route.runs.has(run)))
      or (plan.is_roped(run) and run.bottom != :base and stops_at(patroller.route, run.bottom))
  }
}

pub fn must_hold(plan: Plan, patroller: Patroller) -> Bool {
  claim result == is_concerned(plan, patroller)

  if patroller.early_lap is not none { return true }
  if patroller.route.runs.any(run => plan.is_skied(:early, run)) { return true }

  // Nobody waits for a roped run. If the early lap were late, only the hold would keep the guests
  // who are still on it from coming down behind the sweep.
  Run.all.any(run => plan.is_roped(run) and leaves(patroller.route, run.bottom))
}

fn leaves(route: Route, junction: Junction) -> Bool {
  claim result == (junction != :base and stops_at(route, junction))

  legs = route.legs()
  prove every at, leg in legs { stops_at(route, leg.from) } by {
    if at > 0 { prove legs.has(legs[at - 1]) and legs[at - 1].to == leg.from }
  }

  legs.any(leg => leg.from == junction)
}
