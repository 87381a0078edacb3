// The open runs that no route can sweep, since a closed run can't be used to get to or from them.
import ./mountain { Junction, Lift, Run, ways }
import ./plan { Plan }

// A run may be in both lists.
pub data Stranded { no_way_in: List<Run>, no_way_out: List<Run> }

pub fn Stranded.new(plan: Plan) -> Stranded {
  open_runs = Run.all.filter(run => plan.is_open(run))
  Stranded {
    no_way_in: open_runs.filter(run => not Lift.all.any(it => has_open_way(plan, it.top, run.top))),
    no_way_out: open_runs.filter(run => not has_open_way(plan, run.bottom, :base)),
  }
}

// Those in either list, once each.
pub fn Stranded.runs(self) -> List<Run> {
  Run.all.filter(run => @no_way_in.has(run) or @no_way_out.has(run))
}

pub fn has_open_way(plan: Plan, from: Junction, to: Junction) -> Bool {
  ways(from, to).any(way => way.all(run => plan.is_open(run)))
}
