// Who may not begin their sweep until the leader radios that the early lap is down.
import ./mountain { Run }
import ./plan { Patroller, Plan }
import ./route { stops_at }

// They have an early lap, or their sweep shares a run with one, or it leaves a junction where a
// roped run ends.
pub spec fn is_concerned(plan: Plan, patroller: Patroller) -> Bool {
  patroller.early_lap is not none or any run: Run {
    (patroller.route.runs.has(run)
      and plan.crew.any(it => it.early_lap is some(route) and route.runs.has(run)))
      or (plan.is_roped(run) and run.bottom != :base and stops_at(patroller.route, run.bottom))
  }
}

pub fn must_hold(plan: Plan, patroller: Patroller) -> Bool {
  claim result == is_concerned(plan, patroller)

  if patroller.early_lap is not none { return true }
  if patroller.route.runs.any(run => plan.is_skied(:early, run)) { return true }

  // Nobody waits for a roped run. If the early lap were late, only the hold would keep the guests
  // who are still on it from coming down behind the sweep.
  patroller.route.legs().any(leg => Run.all.any(run => run.bottom == leg.from and plan.is_roped(run)))
}
