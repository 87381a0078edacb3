// A patroller's slip: each of their laps from the lift to the base, with its waits and warnings.
import ./fault { has_trouble_above, may_not_reach }
import ./hold { is_concerned, must_hold }
import ./mountain { Junction, Lift, Run }
import ./plan { Lap, Patroller, Plan }
import ./route { Leg, Route, is_descent, stops_at }

// A colleague, by their place in the crew, and the run that they come down.
pub data Arrival { who: Size, run: Run }

pub data Stop {
  junction: Junction,
  // The patroller stays here until all of these have come down to it.
  waits_for: List<Arrival>,
  // Colleagues, by their place in the crew, who have a gap or a closed run on their way here.
  may_not_come: List<Size>,
  // A guest could still come down these.
  unswept_above: List<Run>,
}

// One lap of a slip. There's a stop at the top of each leg, and a last one at the base.
pub data Descent { lift: Lift, legs: List<Leg>, stops: List<Stop> }

// One that `holds` doesn't begin its sweep until the leader radios that the early lap is down.
pub data Slip { early: Descent?, holds: Bool, sweep: Descent }

pub fn Slip.descent(self, lap: Lap) -> read Descent? {
  match lap {
    :early => @early
    :sweep => @sweep
  }
}

// The brief's rule, within a lap: wait exactly when a colleague's route comes down into the
// junction.
pub spec fn has_right_waits(stop: Stop, crew: [Patroller], owner: Int, lap: Lap) -> Bool {
  every arrival: Arrival {
    stop.waits_for.has(arrival)
      == (arrival.who != owner
        and arrival.who < crew.size
        and crew[arrival.who].skis(lap, arrival.run)
        and arrival.run.bottom == stop.junction)
  }
}

// It warns of just the colleagues who have trouble above it, once each and in the crew's order, and
// of just the unswept runs that end there.
pub spec fn has_right_warnings(
  stop: Stop,
  plan: Plan,
  unswept: [Run],
  owner: Int,
  lap: Lap,
) -> Bool {
  named = stop.may_not_come
  (every who: Size {
    named.has(who) == (who != owner and has_trouble_above(plan, who, lap, stop.junction))
  })
    and (every at in 1..named.size { named[at - 1] < named[at] })
    and stop.unswept_above == unswept.filter(run => run.bottom == stop.junction)
}

fn Stop.new(plan: Plan, unswept: [Run], owner: Size, lap: Lap, junction: Junction) -> Stop {
  claim result.junction == junction and has_right_waits(result, plan.crew, owner, lap)
  claim has_right_warnings(result, plan, unswept, owner, lap)

  var stop = Stop {
    junction,
    waits_for: [],
    may_not_come: [],
    unswept_above: unswept.filter(run => run.bottom == junction),
  }

  for who, colleague in plan.crew {
    invariant has_right_waits(stop, plan.crew[..who], owner, lap)

    if who == owner { continue }
    route = colleague.route_on(lap) else continue
    if route.runs.first_where(run => run.bottom == junction) is some(run) {
      stop.waits_for.push(Arrival { who, run })
    }

    if may_not_reach(plan, who, lap, junction) { stop.may_not_come.push(who) }
  }

  stop
}

// It has just the route's runs, and a stop at each of its junctions down to the base.
pub spec fn follows(descent: Descent, route: Route) -> Bool {
  (legs, stops) = (descent.legs, descent.stops)
  descent.lift == route.lift
    and is_descent(legs, route.lift.top, :base)
    and (every run: Run { legs.any(leg => leg.run == run) == route.runs.has(run) })
    and stops.size == legs.size + 1
    and (every stop in stops { stops_at(route, stop.junction) })
    and every at, leg in legs {
      stops[at].junction == leg.from and stops[at + 1].junction == leg.to
    }
}

// The slip has this lap just if its owner does, with their runs and the right waits.
pub spec fn is_right_lap(slip: Slip, crew: [Patroller], owner: Int, lap: Lap) -> Bool {
  route = crew[owner].route_on(lap) else return slip.descent(lap) is none
  descent = slip.descent(lap) else return false
  follows(descent, route)
    and every stop in descent.stops { has_right_waits(stop, crew, owner, lap) }
}

pub spec fn warns_rightly_on(slip: Slip, plan: Plan, unswept: [Run], owner: Int, lap: Lap) -> Bool {
  descent = slip.descent(lap) else return true
  every stop in descent.stops { has_right_warnings(stop, plan, unswept, owner, lap) }
}

pub fn Slip.new(plan: Plan, unswept: [Run], owner: Size) -> Slip {
  require owner < plan.crew.size
  claim every lap: Lap { is_right_lap(result, plan.crew, owner, lap) }
  claim every lap: Lap { warns_rightly_on(result, plan, unswept, owner, lap) }
  claim result.holds == is_concerned(plan, plan.crew[owner])
  claim every lap: Lap {
    if result.descent(lap) is some(descent) and plan.crew[owner].route_on(lap) is some(route) {
      every junction: Junction {
        descent.stops.any(stop => stop.junction == junction) == stops_at(route, junction)
      }
    }
  }

  patroller = plan.crew[owner]
  Slip {
    early: patroller.early_lap.map(route => Descent(plan, unswept, owner, :early, route)),
    holds: must_hold(plan, patroller),
    sweep: Descent(plan, unswept, owner, :sweep, patroller.route),
  }
}

fn Descent.new(plan: Plan, unswept: [Run], owner: Size, lap: Lap, route: Route) -> Descent {
  claim follows(result, route)
  claim every stop in result.stops { has_right_waits(stop, plan.crew, owner, lap) }
  claim every stop in result.stops { has_right_warnings(stop, plan, unswept, owner, lap) }
  claim every junction: Junction {
    result.stops.any(stop => stop.junction == junction) == stops_at(route, junction)
  }

  legs = route.legs()
  junctions = legs.map(leg => leg.from) + [Junction.base]
  prove every at, junction in junctions { stops_at(route, junction) } by {
    if at > 0 { prove legs.has(legs[at - 1]) and legs[at - 1].to == junction }
  }

  stops = junctions.map(junction => Stop(plan, unswept, owner, lap, junction))
  Descent { lift: route.lift, legs, stops }
}
