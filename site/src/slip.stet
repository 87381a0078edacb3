// A patroller's slip: their route from the lift to the base, with the waits and warnings worked in.
import ./fault { has_trouble_above, may_not_reach }
import ./mountain { Junction, Run }
import ./plan { Patroller, Plan }
import ./route { Leg, is_descent, stops_at }

// A colleague, by their place in the crew, and the run that they come down.
pub data Arrival { who: Size, run: Run }

pub data Stop {
  junction: Junction,
  // The patroller stays here until all of these have come down to it.
  waits_for: List<Arrival>,
  // Colleagues, by their place in the crew, who have a gap or a closed run on their way here.
  may_not_come: List<Size>,
  // A guest could still come down these.
  unswept_above: List<Run>,
}

// There's a stop at the top of each leg, and a last one at the base.
pub data Slip { legs: List<Leg>, stops: List<Stop> }

// The brief's rule: wait exactly when a colleague's route comes down into the junction.
pub spec fn has_right_waits(stop: Stop, crew: [Patroller], owner: Int) -> Bool {
  every arrival: Arrival {
    stop.waits_for.has(arrival)
      == (arrival.who != owner
        and arrival.who < crew.size
        and crew[arrival.who].route.runs.has(arrival.run)
        and arrival.run.bottom == stop.junction)
  }
}

// It warns of just the colleagues who have trouble above it, once each and in the crew's order, and
// of just the unswept runs that end there.
pub spec fn has_right_warnings(stop: Stop, plan: Plan, unswept: [Run], owner: Int) -> Bool {
  named = stop.may_not_come
  (every who: Size {
    named.has(who) == (who != owner and has_trouble_above(plan, who, :sweep, stop.junction))
  })
    and (every at in 1..named.size { named[at - 1] < named[at] })
    and stop.unswept_above == unswept.filter(run => run.bottom == stop.junction)
}

fn Stop.new(plan: Plan, unswept: [Run], owner: Size, junction: Junction) -> Stop {
  claim result.junction == junction and has_right_waits(result, plan.crew, owner)
  claim has_right_warnings(result, plan, unswept, owner)

  var stop = Stop {
    junction,
    waits_for: [],
    may_not_come: [],
    unswept_above: unswept.filter(run => run.bottom == junction),
  }

  for who, colleague in plan.crew {
    invariant has_right_waits(stop, plan.crew[..who], owner)

    if who == owner { continue }
    if colleague.route.runs.first_where(run => run.bottom == junction) is some(run) {
      stop.waits_for.push(Arrival { who, run })
    }

    if may_not_reach(plan, who, :sweep, junction) { stop.may_not_come.push(who) }
  }

  stop
}

// The slip has just its owner's runs, and the right waits at every junction down to the base.
pub spec fn is_right_slip(slip: Slip, crew: [Patroller], owner: Int) -> Bool {
  (legs, stops, route) = (slip.legs, slip.stops, crew[owner].route)
  is_descent(legs, route.lift.top, :base)
    and (every run: Run { legs.any(leg => leg.run == run) == route.runs.has(run) })
    and stops.size == legs.size + 1
    and (every at, leg in legs {
      stops[at].junction == leg.from and stops[at + 1].junction == leg.to
    })
    and every stop in stops { has_right_waits(stop, crew, owner) }
}

pub fn Slip.new(plan: Plan, unswept: [Run], owner: Size) -> Slip {
  require owner < plan.crew.size
  claim is_right_slip(result, plan.crew, owner)
  claim every stop in result.stops { has_right_warnings(stop, plan, unswept, owner) }
  claim every junction: Junction {
    result.stops.any(stop => stop.junction == junction)
      == stops_at(plan.crew[owner].route, junction)
  }

  legs = plan.crew[owner].route.legs()
  junctions = legs.map(leg => leg.from) + [Junction.base]
  prove every at, junction in junctions { stops_at(plan.crew[owner].route, junction) } by {
    if at > 0 { prove legs.has(legs[at - 1]) and legs[at - 1].to == junction }
  }

  Slip { legs, stops: junctions.map(junction => Stop(plan, unswept, owner, junction)) }
}
