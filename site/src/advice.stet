// What the editor can tell the leader before she changes a route.
import ./mountain { Run, is_way, ways }
import ./plan { Plan }
import ./route { Leg, Route, can_ski_both, share_a_descent }

// The open way across a gap that sweeps the most runs that nobody has, and of those the quickest.
pub fn best_way(plan: Plan, gap: Leg) -> List<Run>? {
  claim if result is some(way) {
    is_way(way, gap.from, gap.to) and every run in way { not plan.closed.has(run) }
  }

  open_ways = ways(gap.from, gap.to).filter(way => way.all(run => plan.is_open(run)))
  open_ways.min_by(
    way => (-way.count(run => plan.sweepers(run).is_empty()), way.sum(run => run.minutes))
  )
}

// The runs that adding this one would push off the route.
pub fn displaced(route: Route, run: Run) -> List<Run> {
  claim every other: Run {
    result.has(other) == (route.runs.has(other) and other != run and not can_ski_both(run, other))
  }

  route.runs.filter(other => other != run and not share_a_descent(run, other))
}
