// What must never happen on the hill if everyone obeys their slip. `Sheet.new` is proved to meet
// the first `require` of each of these, so they hold for every sheet that the page can make.
import ./fault { Fault, has_trouble_above, is_fault }
import ./mountain { Junction, Run }
import ./plan { Plan }
import ./route { Leg, has_leg, is_descent }
import ./sheet { Sheet, is_right_sheet, warns_rightly }
import ./slip { Arrival, Slip, has_right_waits, has_right_warnings, is_right_lap }

// No guest comes down behind the patrol. Whenever someone leaves a junction, each open run that
// feeds it has just been swept by them, or by someone they waited for, or is in the unswept box.
pub proof fn nobody_drifts_in_behind(plan: Plan, sheet: Sheet, who: Size, at: Size, run: Run) {
  require is_right_sheet(sheet, plan)
  require who < sheet.slips.size and at < sheet.slips[who].sweep.stops.size
  require not plan.closed.has(run) and run.bottom == sheet.slips[who].sweep.stops[at].junction
  claim sheet.unswept.has(run)
    or (at > 0 and sheet.slips[who].sweep.legs[at - 1].run == run)
    or sheet.slips[who].sweep.stops[at].waits_for.any(
      it => it.run == run and sheet.slips[it.who].sweep.legs.any(leg => leg.run == run)
    )

  sweeper = sheet.slips.find_where(slip => slip.sweep.legs.any(leg => leg.run == run)) else return
  slip = sheet.slips[who]
  if sweeper != who {
    prove slip.sweep.stops[at].waits_for.has(Arrival { who: sweeper, run })
  } else if slip.sweep.legs.find_where(leg => leg.run == run) is some(own) {
    stops_descend(slip, min(own + 1, at), max(own + 1, at))
  }
}

// Nobody is left waiting with no hint. If a slip waits for a colleague and doesn't warn of them,
// then all of that colleague's faults on the leader's list are further down the hill.
pub proof fn nobody_waits_unwarned(plan: Plan, sheet: Sheet, who: Size, at: Size, fault: Fault) {
  require is_right_sheet(sheet, plan) and warns_rightly(sheet, plan)
  require who < sheet.slips.size and at < sheet.slips[who].sweep.stops.size
  require sheet.faults.has(fault)
  require sheet.slips[who].sweep.stops[at].waits_for.any(it => it.who == fault.who)
  claim sheet.slips[who].sweep.stops[at].may_not_come.has(fault.who)
    or sheet.slips[who].sweep.stops[at].junction.height >= fault.leg.from.height

  stop = sheet.slips[who].sweep.stops[at]
  prove has_right_waits(stop, plan.crew, who, :sweep)
    and has_right_warnings(stop, plan, sheet.unswept, who, :sweep)
  arrival = stop.waits_for.first_where(it => it.who == fault.who) else return
  prove stop.waits_for.has(arrival)
  a_fault_is_above_or_below(plan, fault, arrival.run)
}

proof fn a_fault_is_above_or_below(plan: Plan, fault: Fault, run: Run) {
  require is_fault(plan, fault) and plan.crew[fault.who].route.runs.has(run)
  claim has_trouble_above(plan, fault.who, :sweep, run.bottom)
    or run.bottom.height >= fault.leg.from.height

  prove has_leg(plan.crew[fault.who].route, Leg { from: run.top, to: run.bottom, run })
}

// Nobody in trouble is forgotten. Every other slip names them at the base, even if it has no wait.
pub proof fn trouble_is_known_at_the_base(plan: Plan, sheet: Sheet, who: Size, fault: Fault) {
  require is_right_sheet(sheet, plan) and warns_rightly(sheet, plan)
  require who < sheet.slips.size and sheet.faults.has(fault) and fault.who != who
  claim sheet.slips[who].sweep.stops.last() is some(stop) and stop.may_not_come.has(fault.who)

  slip = sheet.slips[who]
  last = slip.sweep.stops[slip.sweep.legs.size]
  prove last.junction == :base and has_right_warnings(last, plan, sheet.unswept, who, :sweep)
  a_fault_is_above_the_base(plan, fault)
}

proof fn a_fault_is_above_the_base(plan: Plan, fault: Fault) {
  require is_fault(plan, fault)
  claim has_trouble_above(plan, fault.who, :sweep, :base)

  legs = plan.crew[fault.who].route.legs()
  prove legs.last() is some(leg) and legs.has(leg) and leg.to == :base
}

// Nobody waits forever. Wherever the patrollers are standing, with `reached` the index of each
// one's stop, someone who isn't yet at the base is free to go on.
pub proof fn someone_can_always_go(plan: Plan, sheet: Sheet, reached: [Size], straggler: Size) {
  require is_right_sheet(sheet, plan) and reached.size == sheet.slips.size
  require every who, slip in sheet.slips { reached[who] < slip.sweep.stops.size }
  require straggler < reached.size and reached[straggler] < sheet.slips[straggler].sweep.legs.size
  claim any who, slip in sheet.slips {
    reached[who] < slip.sweep.legs.size and is_free_to_go(sheet, reached, who)
  }

  // The highest patroller is free, since anyone who was still to come would be higher yet.
  highest = highest_of(sheet, reached, reached.size - 1)
  stop = sheet.slips[highest].sweep.stops[reached[highest]]
  prove has_right_waits(stop, plan.crew, highest, :sweep)
  prove every arrival in stop.waits_for { has_come_down(sheet, reached, arrival) } by {
    prove stop.waits_for.has(arrival)
    has_come_down_unless_higher(plan, sheet, reached, arrival)
  }
}

proof fn has_come_down_unless_higher(plan: Plan, sheet: Sheet, reached: [Size], arrival: Arrival) {
  require arrival.who < min(reached.size, min(sheet.slips.size, plan.crew.size))
  require is_right_lap(sheet.slips[arrival.who], plan.crew, arrival.who, :sweep)
  require plan.crew[arrival.who].route.runs.has(arrival.run)
  require reached[arrival.who] < sheet.slips[arrival.who].sweep.stops.size
  require height_of(sheet, reached, arrival.who) <= arrival.run.bottom.height
  claim has_come_down(sheet, reached, arrival)

  slip = sheet.slips[arrival.who]
  at = slip.sweep.legs.find_where(leg => leg.run == arrival.run) else return
  if at >= reached[arrival.who] { stops_descend(slip, reached[arrival.who], at + 1) }
}

spec fn highest_of(sheet: Sheet, reached: [Size], last: Int) -> Int {
  claim 0 <= result <= max(last, 0)
  claim every who in 0..=last {
    height_of(sheet, reached, who) <= height_of(sheet, reached, result)
  }

  if last <= 0 { return 0 }
  rival = highest_of(sheet, reached, last - 1)
  if height_of(sheet, reached, last) > height_of(sheet, reached, rival) { last } else { rival }
}

spec fn height_of(sheet: Sheet, reached: [Size], who: Int) -> Int {
  slip = sheet.slips.get(who) else return 0
  stop = slip.sweep.stops.get(reached.get(who) else 0) else return 0
  stop.junction.height
}

spec fn is_free_to_go(sheet: Sheet, reached: [Size], who: Int) -> Bool {
  sheet.slips[who].sweep.stops[reached[who]].waits_for.all(it => has_come_down(sheet, reached, it))
}

spec fn has_come_down(sheet: Sheet, reached: [Size], arrival: Arrival) -> Bool {
  slip = sheet.slips.get(arrival.who) else return false
  legs_done = reached.get(arrival.who) else return false
  any at, leg in slip.sweep.legs { at < legs_done and leg.run == arrival.run }
}

proof fn stops_descend(slip: Slip, upper: Int, lower: Int) {
  require 0 <= upper <= lower < slip.sweep.stops.size
  require every at in 1..slip.sweep.stops.size {
    slip.sweep.stops[at - 1].junction.height > slip.sweep.stops[at].junction.height
  }

  claim upper == lower
    or slip.sweep.stops[upper].junction.height > slip.sweep.stops[lower].junction.height

  if upper < lower { stops_descend(slip, upper, lower - 1) }
}
