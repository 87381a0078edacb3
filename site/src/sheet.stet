// All that the printed form says about a plan.
import ./mountain { Run }
import ./plan { Plan }
import ./route { Leg }
import ./slip { Slip, is_right_slip }

// A leg of someone's route that is a gap or a closed run.
pub data Fault { who: Size, leg: Leg }

pub data Sheet { slips: List<Slip>, unswept: List<Run> }

// Everyone has a slip, and a run is in the unswept box exactly when it's open and on no slip.
pub spec fn is_right_sheet(sheet: Sheet, plan: Plan) -> Bool {
  sheet.slips.size == plan.crew.size
    and (every who, slip in sheet.slips { is_right_slip(slip, plan.crew, who) })
    and every run: Run {
      sheet.unswept.has(run)
        == (not plan.closed.has(run)
          and not sheet.slips.any(slip => slip.legs.any(leg => leg.run == run)))
    }
}

pub fn Sheet.new(plan: Plan) -> Sheet {
  claim is_right_sheet(result, plan)

  Sheet {
    slips: List.filled_by(plan.crew.size, who => Slip(plan.crew, who)),
    unswept: Run.all.filter(
      run => plan.is_open(run) and not plan.crew.any(it => it.route.runs.has(run))
    ),
  }
}

pub fn Sheet.faults(self, plan: Plan) -> List<Fault> {
  var faults = List<Fault>()
  for who, slip in @slips {
    for leg in slip.legs {
      if not (leg.run is some(run) and plan.is_open(run)) { faults.push(Fault { who, leg }) }
    }
  }

  faults
}
