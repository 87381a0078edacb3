// Where everyone is at some minute of a sweep that goes to plan.
import ./mountain { Junction, Run }
import ./plan { Plan }
import ./slip { Slip }
import ./stranded { has_open_way }
import ./timetable { Timetable }

pub type Whereabouts = skiing(Run) | waiting(Junction, List<Size>) | done

pub fn whereabouts(slip: Slip, times: Timetable, minute: F64) -> Whereabouts {
  for at, stop in slip.sweep.stops {
    to_come = stop.waits_for.filter(it => minute < F64(times.finishes(:sweep, it.run)))
    if not to_come.is_empty() { return :waiting(stop.junction, to_come.map(it => it.who)) }

    leg = slip.sweep.legs.get(at) else break
    if leg.run is some(run) and minute < F64(times.finishes(:sweep, run)) { return :skiing(run) }
  }

  :done
}

// How much of a run is behind its sweepers, from 0 to 1.
pub fn share_swept(run: Run, times: Timetable, minute: F64) -> F64 {
  ((minute - F64(times.all_in(:sweep, run.top))) / F64(run.minutes)).clamp(0.0, 1.0)
}

// The swept runs that a guest who was left on an unswept one could still come down.
pub fn exposed_runs(plan: Plan, unswept: [Run]) -> List<Run> {
  swept = Run.all.filter(run => plan.is_open(run) and not unswept.has(run))
  swept.filter(run => unswept.any(missed => has_open_way(plan, missed.bottom, run.top)))
}

// How far down a run each of its make-believe guests is. They ski faster than the patrol, and keep
// coming until the minute at which the run is `shut`, if it ever is.
pub fn guests(run: Run, minute: F64, shut: Int?) -> List<F64> {
  descent = F64(run.minutes) * 0.8
  shares = [0.0, 0.27, 0.62].map(head_start => {
    laps = minute / descent + head_start + F64(Int(run)) * 0.37
    laps - laps.floor()
  })

  last_entry = shut else return shares
  shares.filter(share => minute - share * descent < F64(last_entry))
}
