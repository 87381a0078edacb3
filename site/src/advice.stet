// What the editor can tell the leader before she changes a route.
import ./mountain { Lift, Run, is_way, ways }
import ./plan { Plan }
import ./route { Leg, Route, can_ski_both, share_a_descent }

// The open way across a gap that sweeps the most runs that nobody has, and of those the quickest.
pub fn best_way(plan: Plan, gap: Leg) -> List<Run>? {
  claim if result is some(way) {
    is_way(way, gap.from, gap.to) and every run in way { not plan.closed.has(run) }
  }

  best_of(plan, ways(gap.from, gap.to))
}

// What a new early lap starts as: the best open way from any lift to the base, if there is one.
pub fn best_early_lap(plan: Plan) -> Route {
  way = best_of(plan, Lift.all.flat_map(lift => ways(lift.top, :base)))
    else return Route(:summit_chair)
  lift = Lift.all.first_where(it => it.top == way[0].top) else panic("each way begins at a lift")
  Route(lift, way)
}

// A tie goes to the first differing run, in the unswept box's order.
fn best_of(plan: Plan, choices: [List<Run>]) -> List<Run>? {
  unswept = Run.all.filter(run => plan.is_unswept(run))
  open_ways = choices.filter(way => way.all(run => plan.is_open(run)))
  open_ways.min_by(
    way => (
      -way.count(run => unswept.has(run)),
      way.sum(run => run.minutes),
      way.map(run => Int(run)),
    )
  )
}

// The runs that adding this one would push off the route.
pub fn displaced(route: Route, run: Run) -> List<Run> {
  claim every other: Run {
    result.has(other) == (route.runs.has(other) and other != run and not can_ski_both(run, other))
  }

  route.runs.filter(other => other != run and not share_a_descent(run, other))
}
