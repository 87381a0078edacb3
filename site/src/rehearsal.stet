// Where everyone is at some minute of a sweep that goes to plan. The early lap is before minute 0.
import ./mountain { Junction, Lift, Run, has_way_down }
import ./plan { Lap, Plan }
import ./sheet { Sheet }
import ./slip { Descent, Slip }
import ./timetable { Timetable }

pub type Whereabouts =
  | skiing(Lap, Run)
  | waiting(Junction, List<Size>)
  | riding(Lift)
  | holding(Junction)
  | ready(Junction)
  | done

pub fn whereabouts(slip: Slip, times: Timetable, minute: F64) -> Whereabouts {
  if minute >= 0.0 { return along(slip.sweep, :sweep, times, minute) }

  lift = slip.sweep.lift
  is_early_lap_down = minute >= F64(times.all_in(:early, :base))
  match slip.early {
    some(early) if not is_early_lap_down => along(early, :early, times, minute)
    some(_) if share_ridden(lift, times, minute) < 1.0 => :riding(lift)
    none if slip.holds and not is_early_lap_down => :holding(lift.top)
    else => :ready(lift.top)
  }
}

fn along(descent: Descent, lap: Lap, times: Timetable, minute: F64) -> Whereabouts {
  for at, stop in descent.stops {
    to_come = stop.waits_for.filter(it => minute < F64(times.finishes(lap, it.run)))
    if not to_come.is_empty() { return :waiting(stop.junction, to_come.map(it => it.who)) }

    leg = descent.legs.get(at) else break
    if leg.run is some(run) and minute < F64(times.finishes(lap, run)) { return :skiing(lap, run) }
  }

  :done
}

// How much of a run is behind those who ski it on this lap, from 0 to 1.
pub fn share_swept(lap: Lap, run: Run, times: Timetable, minute: F64) -> F64 {
  ((minute - F64(times.all_in(lap, run.top))) / F64(run.minutes)).clamp(0.0, 1.0)
}

// How far up a lift someone is who got on as the early lap ended. It's 1 at the top.
pub fn share_ridden(lift: Lift, times: Timetable, minute: F64) -> F64 {
  (minute - F64(times.all_in(:early, :base))) / F64(lift.minutes)
}

// The swept runs that a guest who was left on an unswept one could still come down.
pub fn exposed_runs(plan: Plan, sheet: Sheet) -> List<Run> {
  barred = plan.closed + sheet.roped
  swept = Run.all.filter(run => not barred.has(run) and not sheet.unswept.has(run))
  swept.filter(run => sheet.unswept.any(missed => has_way_down(missed.bottom, run.top, barred)))
}

// How far down a run each of its make-believe guests is. They ski faster than the patrol, and keep
// coming until the minute at which the run is `shut`, if it ever is.
pub fn guests(run: Run, minute: F64, shut: Int?) -> List<F64> {
  descent = F64(run.minutes) * 0.8
  shares = [0.0, 0.27, 0.62].map(head_start => {
    laps = minute / descent + head_start + F64(Int(run)) * 0.37
    laps - laps.floor()
  })

  last_entry = shut else return shares
  shares.filter(share => minute - share * descent < F64(last_entry))
}
