// When each lap should reach each junction, in minutes after the sweep starts. The early lap's are
// below zero.
import ./mountain { Junction, Lift, Run }
import ./plan { Lap, Plan }
import ./route { Leg, has_leg }

// Everyone at a junction waits for its last arrival, so one time serves all who pass through it.
pub type Timetable { early: List<Int>, sweep: List<Int> }

// There's none for an empty crew, or while a route has a gap, which could take any time to cross.
pub fn Timetable.of(plan: Plan) -> Timetable? {
  claim (result is none)
    == (plan.crew.is_empty() or any lap: Lap {
      any patroller in plan.crew {
        patroller.route_on(lap) is some(route)
          and any leg: Leg { leg.run is none and has_leg(route, leg) }
      }
    })

  // Nobody is due to leave a junction before a colleague could have come down into it.
  claim if result is some(times) {
    times.early.size == Junction.all.size
      and times.sweep.size == Junction.all.size
      and every lap: Lap {
        every run: Run {
          if plan.is_skied(lap, run) {
            times.all_in(lap, run.top) + run.minutes <= times.all_in(lap, run.bottom)
          }
        }
      }
  }

  // Everyone on the early lap has time to ride up for the start, and one of them has none to spare.
  claim if result is some(times) {
    down = times.all_in(:early, :base)
    (every it in plan.crew { it.early_lap is none or down + it.route.lift.minutes <= 0 })
      and if plan.has_early_lap() {
        any it in plan.crew {
          it.early_lap is not none and down + it.route.lift.minutes == 0
        }
      }
  }

  if has_a_gap(plan, :early) or has_a_gap(plan, :sweep) or plan.crew.is_empty() { return none }

  early = minutes_into(plan, :early)
  head_start = early[Int(Junction.base)] + longest_ride_back(plan)
  Timetable { early: early.map(minute => minute - head_start), sweep: minutes_into(plan, :sweep) }
}

fn has_a_gap(plan: Plan, lap: Lap) -> Bool {
  plan.crew.any(it => it.route_on(lap) is some(route) and route.legs().any(leg => leg.run is none))
}

fn longest_ride_back(plan: Plan) -> Int {
  plan.crew.filter(it => it.early_lap is not none).map(it => it.route.lift.minutes).max() else 0
}

// For each junction, how long after the lap begins its last arrival comes.
fn minutes_into(plan: Plan, lap: Lap) -> List<Int> {
  claim result.size == Junction.all.size
  claim every run: Run {
    if plan.is_skied(lap, run) {
      result[Int(run.top)] + run.minutes <= result[Int(run.bottom)]
    }
  }

  // Junctions are listed from the top down, so the time at a run's top is always known already.
  var minutes = List<Int>()
  for at, junction in Junction.all {
    invariant minutes.size == at
    invariant every run: Run {
      if Int(run.bottom) < at and plan.is_skied(lap, run) {
        minutes[Int(run.top)] + run.minutes <= minutes[Int(run.bottom)]
      }
    }

    feeders = Run.all.filter(run => run.bottom == junction and plan.is_skied(lap, run))
    last_in = feeders.map(run => minutes[Int(run.top)] + run.minutes).max() else 0
    minutes.push(last_in)
  }

  minutes
}

// When everyone who's awaited at the junction has come, so that those there can leave.
pub fn Timetable.all_in(self, lap: Lap, junction: Junction) -> Int {
  match lap {
    :early => @early[Int(junction)]
    :sweep => @sweep[Int(junction)]
  }
}

pub fn Timetable.finishes(self, lap: Lap, run: Run) -> Int { @all_in(lap, run.top) + run.minutes }

// When the first patroller sets off, which is 0 if there's no early lap. Nothing comes down into
// the summit, so that's the time there, even if nobody starts from it.
pub fn Timetable.begins(self) -> Int { @all_in(:early, :summit) }

// A guest who gets on the lift by then is at its top before the early lap leaves it.
pub fn Timetable.last_ride(self, lift: Lift) -> Int { @all_in(:early, lift.top) - lift.minutes }
