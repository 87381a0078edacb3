// All that the printed form says about a plan.
import ./fault { Fault, faults_in, is_fault }
import ./mountain { Lift, Run }
import ./plan { Lap, Plan }
import ./slip { Slip, is_right_lap, warns_rightly_on }
import ./stranded { Stranded, has_right_runs }

pub data Sheet {
  slips: List<Slip>,
  unswept: List<Run>,
  roped: List<Run>,
  // A guest who rode one of these would find a rope across every open way down.
  lifts_to_shut: List<Lift>,
  stranded: Stranded,
  faults: List<Fault>,
}

// Some slip has the run on this lap.
pub spec fn is_on_a_slip(slips: [Slip], lap: Lap, run: Run) -> Bool {
  slips.any(slip => has_run(slip, lap, run))
}

pub spec fn has_run(slip: Slip, lap: Lap, run: Run) -> Bool {
  slip.descent(lap) is some(descent) and descent.legs.any(leg => leg.run == run)
}

// Everyone has a slip, and a run is in the unswept box exactly when it's open and on no slip.
// The list of faults has all of the plan's, and no others.
pub spec fn is_right_sheet(sheet: Sheet, plan: Plan) -> Bool {
  sheet.slips.size == plan.crew.size
    and (every who, slip in sheet.slips {
      every lap: Lap { is_right_lap(slip, plan.crew, who, lap) }
    })
    and (every fault: Fault { sheet.faults.has(fault) == is_fault(plan, fault) })
    and every run: Run {
      sheet.unswept.has(run)
        == (not plan.closed.has(run)
          and not is_on_a_slip(sheet.slips, :early, run)
          and not is_on_a_slip(sheet.slips, :sweep, run))
    }
}

pub spec fn warns_rightly(sheet: Sheet, plan: Plan) -> Bool {
  has_right_runs(sheet.stranded, plan) and every who, slip in sheet.slips {
    every lap: Lap { warns_rightly_on(slip, plan, sheet.unswept, who, lap) }
  }
}

pub fn Sheet.new(plan: Plan) -> Sheet {
  claim is_right_sheet(result, plan)
  claim warns_rightly(result, plan)

  unswept = Run.all.filter(run => plan.is_unswept(run))
  slips = List.filled_by(plan.crew.size, who => Slip(plan, unswept, who))
  roped = Run.all.filter(run => plan.is_roped(run))
  lifts_to_shut = Lift.all.filter(lift => is_roped_in(plan, lift))
  Sheet { slips, unswept, roped, lifts_to_shut, stranded: Stranded(plan), faults: faults_in(plan) }
}

fn is_roped_in(plan: Plan, lift: Lift) -> Bool {
  ways_down = Run.all.filter(run => run.top == lift.top and plan.is_open(run))
  not ways_down.is_empty() and ways_down.all(run => plan.is_roped(run))
}
