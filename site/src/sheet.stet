// Who sweeps what, who waits for whom, and what's wrong with a plan.
import ./fault { Fault, faults_in, is_fault }
import ./hold { is_concerned }
import ./lifts { StoppedLifts, shuts_rightly, strands_no_rider }
import ./mountain { Run }
import ./plan { Lap, Plan }
import ./slip { Slip, is_right_lap, warns_rightly_on }
import ./stranded { Stranded, has_right_runs }

pub data Sheet {
  slips: List<Slip>,
  unswept: List<Run>,
  roped: List<Run>,
  lifts: StoppedLifts,
  // The leader radios these, by their place in the crew, when the early lap is down.
  to_radio: List<Size>,
  stranded: Stranded,
  faults: List<Fault>,
}

// Some slip has the run on this lap.
pub spec fn is_on_a_slip(slips: [Slip], lap: Lap, run: Run) -> Bool {
  slips.any(slip => has_run(slip, lap, run))
}

spec fn has_run(slip: Slip, lap: Lap, run: Run) -> Bool {
  slip.descent(lap) is some(descent) and descent.legs.any(leg => leg.run == run)
}

// Everyone has a slip, and a run is in the unswept box exactly when it's open and on no slip.
// The list of faults has all of the plan's, and no others.
pub spec fn is_right_sheet(sheet: Sheet, plan: Plan) -> Bool {
  sheet.slips.size == plan.crew.size
    and (every who, slip in sheet.slips {
      every lap: Lap { is_right_lap(slip, plan.crew, who, lap) }
    })
    and (every fault: Fault { sheet.faults.has(fault) == is_fault(plan, fault) })
    and every run: Run {
      sheet.unswept.has(run)
        == (not plan.closed.has(run)
          and not is_on_a_slip(sheet.slips, :early, run)
          and not is_on_a_slip(sheet.slips, :sweep, run))
    }
}

pub spec fn warns_rightly(sheet: Sheet, plan: Plan) -> Bool {
  has_right_runs(sheet.stranded, plan) and every who, slip in sheet.slips {
    every lap: Lap { warns_rightly_on(slip, plan, sheet.unswept, who, lap) }
  }
}

// A run is roped exactly when it's open, on an early lap and on no sweep route.
pub spec fn ropes_rightly(sheet: Sheet, plan: Plan) -> Bool {
  every run: Run {
    sheet.roped.has(run)
      == (not plan.closed.has(run)
        and plan.crew.any(it => it.early_lap is some(route) and route.runs.has(run))
        and not plan.crew.any(it => it.route.runs.has(run)))
  }
}

// The hold is on the slips of just those whom the early lap concerns.
pub spec fn holds_rightly(sheet: Sheet, plan: Plan) -> Bool {
  sheet.slips.size == plan.crew.size
    and every who, slip in sheet.slips { slip.holds == is_concerned(plan, plan.crew[who]) }
}

// The leader radios just those whose slips have the hold, once each and in the crew's order.
pub spec fn radios_rightly(sheet: Sheet) -> Bool {
  named = sheet.to_radio
  (every who: Size {
    named.has(who) == (who < sheet.slips.size and sheet.slips[who].holds)
  }) and every at in 1..named.size { named[at - 1] < named[at] }
}

pub fn Sheet.new(plan: Plan) -> Sheet {
  claim is_right_sheet(result, plan)
  claim warns_rightly(result, plan)
  claim ropes_rightly(result, plan)
  claim shuts_rightly(result.lifts, plan, result.roped)
  claim strands_no_rider(result.lifts, plan, result.roped)
  claim holds_rightly(result, plan)
  claim radios_rightly(result)

  unswept = Run.all.filter(run => plan.is_unswept(run))
  slips = List.filled_by(plan.crew.size, who => Slip(plan, unswept, who))
  prove every lap: Lap {
    every run: Run { is_on_a_slip(slips, lap, run) == plan.is_skied(lap, run) }
  } by {
    slips_have_the_crews_runs(plan, slips, lap, run)
  }

  roped = Run.all.filter(run => plan.is_roped(run))
  Sheet {
    slips,
    unswept,
    roped,
    lifts: StoppedLifts(plan, roped),
    to_radio: those_who_hold(slips),
    stranded: Stranded(plan),
    faults: faults_in(plan),
  }
}

fn those_who_hold(slips: [Slip]) -> List<Size> {
  claim every who: Size { result.has(who) == (who < slips.size and slips[who].holds) }
  claim every at in 1..result.size { result[at - 1] < result[at] }

  var found = List<Size>()
  for who, slip in slips {
    if slip.holds { found.push(who) }
  }

  found
}

pub proof fn slips_have_the_crews_runs(plan: Plan, slips: [Slip], lap: Lap, run: Run) {
  require slips.size == plan.crew.size
  require every who, slip in slips { is_right_lap(slip, plan.crew, who, lap) }
  claim is_on_a_slip(slips, lap, run) == plan.is_skied(lap, run)
}
