// What must never happen on the hill if everyone obeys their slip. `Sheet.new` is proved to meet
// the first `require` of each of these, so they hold for every sheet that the page can make.
import ./fault { Fault, has_trouble_above, is_fault }
import ./hold { is_concerned }
import ./lifts { shuts_rightly }
import ./mountain { Junction, Lift, Run }
import ./plan { Lap, Plan }
import ./readiness { is_ready_just_when_sound }
import ./route { Leg, has_leg }
import ./sheet {
  Sheet, holds_rightly, ropes_rightly, slips_have_the_crews_runs, is_on_a_slip, is_right_sheet,
  radios_rightly, warns_rightly,
}
import ./slip {
  Arrival, Descent, Stop, has_right_waits, has_right_warnings, is_right_lap, warns_rightly_on,
}
import ./verdict { Verdict }

// Someone who has no early lap has no stops or legs on it.
spec fn stops_of(sheet: Sheet, lap: Lap, who: Int) -> [Stop] {
  slip = sheet.slips.get(who) else return []
  descent = slip.descent(lap) else return []
  descent.stops
}

spec fn legs_of(sheet: Sheet, lap: Lap, who: Int) -> [Leg] {
  slip = sheet.slips.get(who) else return []
  descent = slip.descent(lap) else return []
  descent.legs
}

// No guest comes down behind the patrol. Whenever someone leaves a junction on the sweep, each open
// run that feeds it has just been swept by them, or by someone they waited for, or was roped and
// swept on an early lap that they held for, or is in the unswept box. Nobody leaves the base, so a
// roped run that ends there needs no hold, and `the_early_lap_is_awaited_at_the_base` covers it.
pub proof fn nobody_drifts_in_behind(plan: Plan, sheet: Sheet, who: Size, at: Size, run: Run) {
  require is_right_sheet(sheet, plan) and ropes_rightly(sheet, plan) and holds_rightly(sheet, plan)
  require who < sheet.slips.size and at < sheet.slips[who].sweep.stops.size
  require not plan.closed.has(run) and run.bottom == sheet.slips[who].sweep.stops[at].junction
  claim sheet.unswept.has(run)
    or (sheet.roped.has(run)
      and is_on_a_slip(sheet.slips, :early, run)
      and (sheet.slips[who].holds or run.bottom == :base))
    or (at > 0 and sheet.slips[who].sweep.legs[at - 1].run == run)
    or sheet.slips[who].sweep.stops[at].waits_for.any(
      it => it.run == run and sheet.slips[it.who].sweep.legs.any(leg => leg.run == run)
    )

  slips_have_the_crews_runs(plan, sheet.slips, :early, run)
  slips_have_the_crews_runs(plan, sheet.slips, :sweep, run)
  sweep = sheet.slips[who].sweep
  prove is_right_lap(sheet.slips[who], plan.crew, who, :sweep)
  prove every it in sweep.stops[at].waits_for { it.who < sheet.slips.size } by {
    prove sweep.stops[at].waits_for.has(it)
  }

  if plan.is_roped(run) {
    // Nobody sweeps it now, but they stop at its foot, and so they hold.
    prove run.bottom == :base or is_concerned(plan, plan.crew[who])
    return
  }

  sweeper = sheet.slips.find_where(slip => slip.sweep.legs.any(leg => leg.run == run)) else return
  prove is_right_lap(sheet.slips[sweeper], plan.crew, sweeper, :sweep)
  if sweeper != who {
    prove sweep.stops[at].waits_for.has(Arrival { who: sweeper, run })
  } else if sweep.legs.find_where(leg => leg.run == run) is some(own) {
    stops_descend(sweep, min(own + 1, at), max(own + 1, at))
  }
}

// Nobody calls it a day while the early lap is out. Whoever skis it holds before their own sweep,
// and at the end of that every other slip waits for them or warns of them.
pub proof fn the_early_lap_is_awaited_at_the_base(
  plan: Plan,
  sheet: Sheet,
  who: Size,
  early: Size,
) {
  require is_right_sheet(sheet, plan) and holds_rightly(sheet, plan) and warns_rightly(sheet, plan)
  require who < sheet.slips.size and early < sheet.slips.size
  require sheet.slips[early].early is not none
  claim sheet.slips[early].holds
  claim who == early
    or (sheet.slips[who].sweep.stops.last() is some(stop)
      and (stop.waits_for.any(it => it.who == early) or stop.may_not_come.has(early)))

  if who == early { return }
  prove is_right_lap(sheet.slips[early], plan.crew, early, :early)
  prove is_right_lap(sheet.slips[who], plan.crew, who, :sweep)
  legs = plan.crew[early].route.legs()
  last = legs.last() else return
  prove legs.has(last) and last.to == :base
  if last.run is some(run) {
    prove sheet.slips[who].sweep.stops.last() is some(stop)
      and stop.waits_for.has(Arrival { who: early, run })
  } else {
    trouble_is_known_at_the_base(plan, sheet, who, Fault { who: early, lap: :sweep, leg: last })
  }
}

// The ropes trap no guest on a sheet that's "Ready to print". A run that's open and isn't roped
// ends at the base, or at the top of another such run.
pub proof fn no_run_ends_in_ropes(plan: Plan, sheet: Sheet, run: Run) {
  require is_right_sheet(sheet, plan) and ropes_rightly(sheet, plan)
  require Verdict(sheet).is_ready and is_left_open(plan, sheet, run)
  claim run.bottom == :base
    or any next: Run { next.top == run.bottom and is_left_open(plan, sheet, next) }

  // It's on someone's sweep, and so is the run that they take next.
  is_ready_just_when_sound(plan, sheet)
  sweeper = plan.crew.first_where(it => it.route.runs.has(run)) else return
  at = sweeper.route.runs.find(run) else return
  next = sweeper.route.runs.get(at + 1) else return
  prove sweeper.skis(:sweep, next) and plan.is_skied(:sweep, next)
  prove next.top == run.bottom and is_left_open(plan, sheet, next)
}

// Nor does a lift that isn't shut take a guest to where ropes have taken the last way down.
// `strands_no_rider` would be content with a "Keep guests off" line for a lift with a rope at its
// top. This adds that it has a run left open, and on a ready sheet `no_run_ends_in_ropes` leads
// from that run to the base. So there, such a lift is either shut or has a way down.
pub proof fn no_lift_ends_in_ropes(plan: Plan, sheet: Sheet, lift: Lift) {
  require ropes_rightly(sheet, plan) and shuts_rightly(sheet.lifts, plan, sheet.roped)
  require not sheet.lifts.to_shut.has(lift) and sheet.roped.any(run => run.top == lift.top)
  claim any run: Run { run.top == lift.top and is_left_open(plan, sheet, run) }
}

spec fn is_left_open(plan: Plan, sheet: Sheet, run: Run) -> Bool {
  not plan.closed.has(run) and not sheet.roped.has(run)
}

// Nobody stands in the cold for an early lap that there isn't.
pub proof fn nobody_holds_without_an_early_lap(plan: Plan, sheet: Sheet) {
  require holds_rightly(sheet, plan)
  require every patroller in plan.crew { patroller.early_lap is none }
  claim every slip in sheet.slips { not slip.holds }
}

// Nobody is left waiting with no hint. If a slip waits for a colleague and doesn't warn of them,
// then all of that colleague's faults on the leader's list are further down the hill, or on a later
// lap.
pub proof fn nobody_waits_unwarned(
  plan: Plan,
  sheet: Sheet,
  who: Size,
  lap: Lap,
  at: Size,
  fault: Fault,
) {
  require is_right_sheet(sheet, plan) and warns_rightly(sheet, plan)
  require at < stops_of(sheet, lap, who).size and sheet.faults.has(fault)
  require stops_of(sheet, lap, who)[at].waits_for.any(it => it.who == fault.who)
  claim stops_of(sheet, lap, who)[at].may_not_come.has(fault.who)
    or (fault.lap == lap and stops_of(sheet, lap, who)[at].junction.height >= fault.leg.from.height)
    or (fault.lap == :sweep and lap == :early)

  descent = sheet.slips[who].descent(lap) else return
  stop = descent.stops[at]
  prove is_right_lap(sheet.slips[who], plan.crew, who, lap)
  prove warns_rightly_on(sheet.slips[who], plan, sheet.unswept, who, lap)
  arrival = stop.waits_for.first_where(it => it.who == fault.who) else return
  prove stop.waits_for.has(arrival)
  a_fault_is_above_or_below(plan, fault, lap, arrival.run)
}

proof fn a_fault_is_above_or_below(plan: Plan, fault: Fault, lap: Lap, run: Run) {
  require is_fault(plan, fault) and plan.crew[fault.who].skis(lap, run)
  claim has_trouble_above(plan, fault.who, lap, run.bottom)
    or (fault.lap == lap and run.bottom.height >= fault.leg.from.height)
    or (fault.lap == :sweep and lap == :early)

  route = plan.crew[fault.who].route_on(lap) else return
  prove has_leg(route, Leg { from: run.top, to: run.bottom, run })
}

// Nobody in trouble is forgotten, whichever lap it's on. Every other slip names them at the end of
// the sweep, even if it has no wait.
pub proof fn trouble_is_known_at_the_base(plan: Plan, sheet: Sheet, who: Size, fault: Fault) {
  require is_right_sheet(sheet, plan) and warns_rightly(sheet, plan)
  require who < sheet.slips.size and sheet.faults.has(fault) and fault.who != who
  claim sheet.slips[who].sweep.stops.last() is some(stop) and stop.may_not_come.has(fault.who)

  slip = sheet.slips[who]
  prove warns_rightly_on(slip, plan, sheet.unswept, who, :sweep)
  a_fault_is_above_the_base(plan, fault)
}

proof fn a_fault_is_above_the_base(plan: Plan, fault: Fault) {
  require is_fault(plan, fault)
  claim has_trouble_above(plan, fault.who, :sweep, :base)

  legs = plan.crew[fault.who].route.legs()
  prove legs.last() is some(leg) and legs.has(leg) and leg.to == :base
}

// Nobody waits or holds forever. Wherever the patrollers have got to on each lap, someone who isn't
// yet down is free to go on, even if the leader radios only those whom her part names.
pub proof fn someone_can_always_go(plan: Plan, sheet: Sheet, early: [Size], sweep: [Size]) {
  require is_right_sheet(sheet, plan) and radios_rightly(sheet)
  require are_stops(sheet, :early, early) and are_stops(sheet, :sweep, sweep)
  require not (is_down(sheet, :early, early) and is_down(sheet, :sweep, sweep))
  claim any who, slip in sheet.slips {
    is_free_to_go(sheet, :early, early, who)
      or (early[who] == legs_of(sheet, :early, who).size
        and (not slip.holds or (is_down(sheet, :early, early) and sheet.to_radio.has(who)))
        and is_free_to_go(sheet, :sweep, sweep, who))
  }

  // The early lap waits for nobody's sweep, and once it's down, no hold is left.
  if is_down(sheet, :early, early) {
    a_lap_never_sticks(plan, sheet, :sweep, sweep)
  } else {
    a_lap_never_sticks(plan, sheet, :early, early)
  }
}

// `reached` has the index of each patroller's stop on this lap.
spec fn are_stops(sheet: Sheet, lap: Lap, reached: [Size]) -> Bool {
  reached.size == sheet.slips.size
    and every who, at in reached { at <= legs_of(sheet, lap, who).size }
}

spec fn is_down(sheet: Sheet, lap: Lap, reached: [Size]) -> Bool {
  every who, at in reached { at == legs_of(sheet, lap, who).size }
}

proof fn a_lap_never_sticks(plan: Plan, sheet: Sheet, lap: Lap, reached: [Size]) {
  require sheet.slips.size == plan.crew.size
  require every who, slip in sheet.slips { is_right_lap(slip, plan.crew, who, lap) }
  require are_stops(sheet, lap, reached) and not is_down(sheet, lap, reached)
  claim any who, _ in sheet.slips { is_free_to_go(sheet, lap, reached, who) }

  // The highest patroller is free, since anyone who was still to come would be higher yet.
  highest = highest_of(sheet, lap, reached, reached.size - 1)
  prove every who, at in reached {
    (at < legs_of(sheet, lap, who).size)
      == (height_of(sheet, lap, reached, who) > Junction.base.height)
  }

  prove reached[highest] < legs_of(sheet, lap, highest).size
  prove is_right_lap(sheet.slips[highest], plan.crew, highest, lap)
  descent = sheet.slips[highest].descent(lap) else return
  stop = descent.stops[reached[highest]]
  prove every arrival in stop.waits_for { has_come_down(sheet, lap, reached, arrival) } by {
    prove stop.waits_for.has(arrival)
    has_come_down_unless_higher(plan, sheet, lap, reached, arrival)
  }
}

proof fn has_come_down_unless_higher(
  plan: Plan,
  sheet: Sheet,
  lap: Lap,
  reached: [Size],
  arrival: Arrival,
) {
  require arrival.who < min(reached.size, min(sheet.slips.size, plan.crew.size))
  require is_right_lap(sheet.slips[arrival.who], plan.crew, arrival.who, lap)
  require plan.crew[arrival.who].skis(lap, arrival.run)
  require reached[arrival.who] <= legs_of(sheet, lap, arrival.who).size
  require height_of(sheet, lap, reached, arrival.who) <= arrival.run.bottom.height
  claim has_come_down(sheet, lap, reached, arrival)

  descent = sheet.slips[arrival.who].descent(lap) else return
  at = descent.legs.find_where(leg => leg.run == arrival.run) else return
  if at >= reached[arrival.who] { stops_descend(descent, reached[arrival.who], at + 1) }
}

spec fn highest_of(sheet: Sheet, lap: Lap, reached: [Size], last: Int) -> Int {
  claim 0 <= result <= max(last, 0)
  claim every who in 0..=last {
    height_of(sheet, lap, reached, who) <= height_of(sheet, lap, reached, result)
  }

  if last <= 0 { return 0 }
  rival = highest_of(sheet, lap, reached, last - 1)
  is_higher = height_of(sheet, lap, reached, last) > height_of(sheet, lap, reached, rival)
  if is_higher { last } else { rival }
}

spec fn height_of(sheet: Sheet, lap: Lap, reached: [Size], who: Int) -> Int {
  stop = stops_of(sheet, lap, who).get(reached.get(who) else 0) else return 0
  stop.junction.height
}

spec fn is_free_to_go(sheet: Sheet, lap: Lap, reached: [Size], who: Int) -> Bool {
  reached[who] < legs_of(sheet, lap, who).size
    and stops_of(sheet, lap, who)[reached[who]].waits_for
      .all(it => has_come_down(sheet, lap, reached, it))
}

spec fn has_come_down(sheet: Sheet, lap: Lap, reached: [Size], arrival: Arrival) -> Bool {
  legs_done = reached.get(arrival.who) else return false
  any at, leg in legs_of(sheet, lap, arrival.who) { at < legs_done and leg.run == arrival.run }
}

proof fn stops_descend(descent: Descent, upper: Int, lower: Int) {
  require 0 <= upper <= lower < descent.stops.size
  require every at in 1..descent.stops.size {
    descent.stops[at - 1].junction.height > descent.stops[at].junction.height
  }

  claim upper == lower
    or descent.stops[upper].junction.height > descent.stops[lower].junction.height

  if upper < lower { stops_descend(descent, upper, lower - 1) }
}
