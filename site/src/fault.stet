// What the leader has to mend in the routes before the sweep.
import ./mountain { Junction }
import ./plan { Plan }
import ./route { Leg, has_leg, stops_at }

// A leg of someone's route that is a gap or a closed run.
pub data Fault { who: Size, leg: Leg }

pub spec fn is_fault(plan: Plan, fault: Fault) -> Bool {
  fault.who < plan.crew.size
    and has_leg(plan.crew[fault.who].route, fault.leg)
    and if fault.leg.run is some(run) { plan.closed.has(run) }
}

pub fn faults_in(plan: Plan) -> List<Fault> {
  claim every fault: Fault { result.has(fault) == is_fault(plan, fault) }

  var faults = List<Fault>()
  for who, patroller in plan.crew {
    invariant every fault: Fault {
      faults.has(fault) == (fault.who < who and is_fault(plan, fault))
    }

    legs = patroller.route.legs()
    for at, leg in legs {
      invariant every fault: Fault {
        faults.has(fault)
          == (is_fault(plan, fault)
            and (fault.who < who or (fault.who == who and legs[..at].has(fault.leg))))
      }

      if is_broken(plan, leg) { faults.push(Fault { who, leg }) }
    }
  }

  faults
}

// They stop at the junction, and one of their own faults is wholly above it.
pub spec fn has_trouble_above(plan: Plan, who: Size, junction: Junction) -> Bool {
  who < plan.crew.size and stops_at(plan.crew[who].route, junction) and any leg: Leg {
    is_fault(plan, Fault { who, leg }) and leg.to.height >= junction.height
  }
}

pub fn may_not_reach(plan: Plan, who: Size, junction: Junction) -> Bool {
  require who < plan.crew.size
  claim result == has_trouble_above(plan, who, junction)

  legs = plan.crew[who].route.legs()
  legs.any(leg => leg.to == junction)
    and legs.any(leg => is_broken(plan, leg) and leg.to.height >= junction.height)
}

fn is_broken(plan: Plan, leg: Leg) -> Bool { not (leg.run is some(run) and plan.is_open(run)) }
