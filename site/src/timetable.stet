// When the sweep should reach each junction, in minutes after it starts.
import ./mountain { Junction, Run }
import ./plan { Plan }
import ./route { Leg, has_leg }

// Everyone at a junction waits for its last arrival, so one time serves all who pass through it.
pub type Timetable { minutes: List<Int> }

// There's none for an empty crew, or while a route has a gap, which could take any time to cross.
pub fn Timetable.of(plan: Plan) -> Timetable? {
  claim (result is none)
    == (plan.crew.is_empty() or any patroller in plan.crew {
      any leg: Leg { leg.run is none and has_leg(patroller.route, leg) }
    })

  // Nobody is due to leave a junction before a colleague could have come down into it.
  claim if result is some(times) {
    times.minutes.size == Junction.all.size and every patroller in plan.crew {
      every run in patroller.route.runs {
        times.all_in(run.top) + run.minutes <= times.all_in(run.bottom)
      }
    }
  }

  has_gap = plan.crew.any(it => it.route.legs().any(leg => leg.run is none))
  if has_gap or plan.crew.is_empty() { return none }

  // Junctions are listed from the top down, so the time at a run's top is always known already.
  var timetable = Timetable { minutes: [] }
  for at, junction in Junction.all {
    invariant timetable.minutes.size == at
    invariant every run: Run {
      if Int(run.bottom) < at and plan.crew.any(it => it.route.runs.has(run)) {
        timetable.minutes[Int(run.top)] + run.minutes <= timetable.minutes[Int(run.bottom)]
      }
    }

    feeders = Run.all.filter(run => run.bottom == junction and not plan.sweepers(run).is_empty())
    last_in = feeders.map(run => timetable.finishes(run)).max() else 0
    timetable.minutes.push(last_in)
  }

  timetable
}

// When everyone who's awaited at the junction has come, so that those there can leave.
pub fn Timetable.all_in(self, junction: Junction) -> Int { @minutes[Int(junction)] }

pub fn Timetable.finishes(self, run: Run) -> Int { @all_in(run.top) + run.minutes }
