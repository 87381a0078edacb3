// What the leader has to mend in the routes before the sweep.
import ./mountain { Junction }
import ./plan { Lap, Plan }
import ./route { Leg, has_leg, stops_at }

// A leg of someone's route that is a gap or a closed run.
pub data Fault { who: Size, lap: Lap, leg: Leg }

pub spec fn is_fault(plan: Plan, fault: Fault) -> Bool {
  fault.who < plan.crew.size
    and plan.crew[fault.who].route_on(fault.lap) is some(route)
    and has_leg(route, fault.leg)
    and if fault.leg.run is some(run) { plan.closed.has(run) }
}

pub fn faults_in(plan: Plan) -> List<Fault> {
  claim every fault: Fault { result.has(fault) == is_fault(plan, fault) }

  faults_on(plan, :early) + faults_on(plan, :sweep)
}

fn faults_on(plan: Plan, lap: Lap) -> List<Fault> {
  claim every fault: Fault {
    result.has(fault) == (fault.lap == lap and is_fault(plan, fault))
  }

  var faults = List<Fault>()
  for who, patroller in plan.crew {
    invariant every fault: Fault {
      faults.has(fault) == (fault.lap == lap and fault.who < who and is_fault(plan, fault))
    }

    route = patroller.route_on(lap) else continue
    legs = route.legs()
    for at, leg in legs {
      invariant every fault: Fault {
        faults.has(fault)
          == (fault.lap == lap
            and is_fault(plan, fault)
            and (fault.who < who or (fault.who == who and legs[..at].has(fault.leg))))
      }

      if is_broken(plan, leg) { faults.push(Fault { who, lap, leg }) }
    }
  }

  faults
}

// They stop at the junction on this lap, and one of their own faults is wholly above it. All of the
// early lap counts as above the sweep.
pub spec fn has_trouble_above(plan: Plan, who: Size, lap: Lap, junction: Junction) -> Bool {
  who < plan.crew.size
    and plan.crew[who].route_on(lap) is some(route)
    and stops_at(route, junction)
    and any leg: Leg {
      (is_fault(plan, Fault { who, lap, leg }) and leg.to.height >= junction.height)
        or (lap == :sweep and is_fault(plan, Fault { who, lap: :early, leg }))
    }
}

pub fn may_not_reach(plan: Plan, who: Size, lap: Lap, junction: Junction) -> Bool {
  require who < plan.crew.size
  claim result == has_trouble_above(plan, who, lap, junction)

  route = plan.crew[who].route_on(lap) else return false
  legs = route.legs()
  if junction != route.lift.top and not legs.any(leg => leg.to == junction) { return false }

  legs.any(leg => is_broken(plan, leg) and leg.to.height >= junction.height)
    or (lap == :sweep and has_early_fault(plan, who))
}

fn has_early_fault(plan: Plan, who: Size) -> Bool {
  require who < plan.crew.size
  claim result == any leg: Leg { is_fault(plan, Fault { who, lap: :early, leg }) }

  plan.crew[who].early_lap is some(route) and route.legs().any(leg => is_broken(plan, leg))
}

fn is_broken(plan: Plan, leg: Leg) -> Bool { not (leg.run is some(run) and plan.is_open(run)) }
