// Proofs of what the verdict "Ready to print" means for the plan, and for the sheet's warnings.
import ./fault { Fault, is_fault }
import ./mountain { Run, is_way }
import ./plan { Lap, Plan }
import ./route { Leg, Route, has_leg, no_gap_is_missed }
import ./sheet { Sheet, is_right_sheet, slips_have_the_crews_runs, warns_rightly }
import ./slip { Slip, warns_rightly_on }
import ./stranded { can_be_swept, is_open_way, is_stranded_just_when_no_route_can_have_it }
import ./verdict { Verdict }

// The patrol skis all the open runs and no others, and each route is unbroken from lift to base.
spec fn is_sound(plan: Plan) -> Bool {
  (every run: Run {
    (plan.is_skied(:early, run) or plan.is_skied(:sweep, run)) == not plan.closed.has(run)
  })
    and every it in plan.crew {
      is_whole(it.route) and if it.early_lap is some(route) { is_whole(route) }
    }
}

spec fn is_whole(route: Route) -> Bool { is_way(route.runs, route.lift.top, :base) }

// `Sheet.new` is proved to meet this `require`, so it holds for every sheet that the page can make.
pub proof fn is_ready_just_when_sound(plan: Plan, sheet: Sheet) {
  require is_right_sheet(sheet, plan)
  claim Verdict(sheet).is_ready == is_sound(plan)

  prove every run: Run { sheet.unswept.has(run) == plan.is_unswept(run) } by {
    // Either lap keeps a run out of the box.
    slips_have_the_crews_runs(plan, sheet.slips, :early, run)
    slips_have_the_crews_runs(plan, sheet.slips, :sweep, run)
  }

  // One unswept run or one fault makes the plan unsound, and with neither it's sound.
  if sheet.unswept.first() is some(run) {
    prove sheet.unswept.has(run)
  } else if sheet.faults.first() is some(fault) {
    a_fault_is_unsound(plan, fault)
  } else {
    no_fault_is_sound(plan)
  }
}

// A sheet that's "Ready to print" has no stranded run, and no warning on any slip.
pub proof fn a_ready_sheet_has_no_warnings(plan: Plan, sheet: Sheet) {
  require is_right_sheet(sheet, plan) and warns_rightly(sheet, plan)
  require Verdict(sheet).is_ready
  claim sheet.stranded.runs().is_empty()
  claim every slip in sheet.slips {
    every lap: Lap { has_no_warnings(slip, lap) }
  }

  if sheet.stranded.runs().first() is some(run) {
    is_ready_just_when_sound(plan, sheet)
    is_stranded_just_when_no_route_can_have_it(plan, sheet.stranded, run)
    a_sound_plan_can_sweep(plan, run)
  }

  prove every who, slip in sheet.slips {
    every lap: Lap { has_no_warnings(slip, lap) }
  } by {
    nothing_to_warn_of(plan, sheet.unswept, slip, who, lap)
  }
}

spec fn has_no_warnings(slip: Slip, lap: Lap) -> Bool {
  descent = slip.descent(lap) else return true
  every stop in descent.stops {
    stop.may_not_come.is_empty() and stop.unswept_above.is_empty()
  }
}

proof fn nothing_to_warn_of(plan: Plan, unswept: [Run], slip: Slip, who: Size, lap: Lap) {
  require warns_rightly_on(slip, plan, unswept, who, lap)
  require unswept.is_empty() and every fault: Fault { not is_fault(plan, fault) }
  claim has_no_warnings(slip, lap)
}

proof fn a_sound_plan_can_sweep(plan: Plan, run: Run) {
  require is_sound(plan)
  claim plan.closed.has(run) or can_be_swept(plan, run)

  lap: Lap = if plan.is_skied(:sweep, run) { :sweep } else { :early }
  sweeper = plan.crew.first_where(it => it.skis(lap, run)) else return
  route = sweeper.route_on(lap) else return
  prove every other in route.runs { plan.is_skied(lap, other) } by {
    prove sweeper.skis(lap, other)
  }

  prove is_open_way(plan, route.runs, route.lift.top, :base)
}

proof fn a_fault_is_unsound(plan: Plan, fault: Fault) {
  require is_fault(plan, fault)
  claim not is_sound(plan)

  route = plan.crew[fault.who].route_on(fault.lap) else return
  if fault.leg.run is some(run) {
    // The run is closed, and yet the patrol skis it.
    prove plan.crew[fault.who].skis(fault.lap, run) and plan.is_skied(fault.lap, run)
  } else {
    a_gap_breaks_the_way(route, fault.leg)
  }
}

proof fn no_fault_is_sound(plan: Plan) {
  require every fault: Fault { not is_fault(plan, fault) }
  require every run: Run { not plan.is_unswept(run) }
  claim is_sound(plan)

  prove every who, it in plan.crew {
    is_clear(plan, it.route) and if it.early_lap is some(route) { is_clear(plan, route) }
  } by {
    a_faultless_route_is_clear(plan, who, :sweep)
    a_faultless_route_is_clear(plan, who, :early)
  }
}

spec fn is_clear(plan: Plan, route: Route) -> Bool {
  is_whole(route) and every run in route.runs { not plan.closed.has(run) }
}

proof fn a_faultless_route_is_clear(plan: Plan, who: Size, lap: Lap) {
  require who < plan.crew.size and every fault: Fault { not is_fault(plan, fault) }
  claim if plan.crew[who].route_on(lap) is some(route) { is_clear(plan, route) }

  route = plan.crew[who].route_on(lap) else return
  prove every leg: Leg {
    if leg.run is none { not has_leg(route, leg) }
  } by {
    prove not is_fault(plan, Fault { who, lap, leg })
  }

  is_whole_without_gaps(route)
  prove every run in route.runs { not plan.closed.has(run) } by {
    prove not is_fault(plan, Fault { who, lap, leg: Leg { from: run.top, to: run.bottom, run } })
  }
}

proof fn a_gap_breaks_the_way(route: Route, gap: Leg) {
  require gap.run is none and has_leg(route, gap)
  claim not is_whole(route)

  no_gap_is_missed(route, gap)
}

proof fn is_whole_without_gaps(route: Route) {
  require every leg: Leg {
    if leg.run is none { not has_leg(route, leg) }
  }

  claim is_whole(route)

  prove every index in 0..=route.runs.size { route.gap_before(index) is none }
}
