// The open runs that no route can sweep, since a closed run can't be used to get to or from them.
import ./mountain { Junction, Lift, Run, has_way_down, is_way }
import ./plan { Plan }

// A run may be in both lists.
pub data Stranded { no_way_in: List<Run>, no_way_out: List<Run> }

pub spec fn is_open_way(plan: Plan, runs: [Run], from: Junction, to: Junction) -> Bool {
  is_way(runs, from, to) and every run in runs { not plan.closed.has(run) }
}

// A junction is joined to itself, by no runs.
spec fn is_joined(plan: Plan, from: Junction, to: Junction) -> Bool {
  any runs: List<Run> { is_open_way(plan, runs, from, to) }
}

pub spec fn has_right_runs(stranded: Stranded, plan: Plan) -> Bool {
  every run: Run {
    stranded.no_way_in.has(run)
        == (not plan.closed.has(run) and not any lift: Lift { is_joined(plan, lift.top, run.top) })
      and stranded.no_way_out.has(run)
        == (not plan.closed.has(run) and not is_joined(plan, run.bottom, :base))
  }
}

pub fn Stranded.new(plan: Plan) -> Stranded {
  claim has_right_runs(result, plan)

  open_runs = Run.all.filter(run => plan.is_open(run))
  Stranded {
    no_way_in: open_runs.filter(run => not has_way_in(plan, run)),
    no_way_out: open_runs.filter(run => not has_way_out(plan, run)),
  }
}

fn has_way_in(plan: Plan, run: Run) -> Bool {
  claim result == any lift: Lift { is_joined(plan, lift.top, run.top) }

  Lift.all.any(lift => has_way_down(lift.top, run.top, plan.closed))
}

fn has_way_out(plan: Plan, run: Run) -> Bool {
  claim result == is_joined(plan, run.bottom, :base)

  has_way_down(run.bottom, :base, plan.closed)
}

// Those in either list, once each.
pub fn Stranded.runs(self) -> List<Run> {
  claim every run: Run {
    result.has(run) == (@no_way_in.has(run) or @no_way_out.has(run))
  }

  Run.all.filter(run => @no_way_in.has(run) or @no_way_out.has(run))
}

// Some unbroken route of open runs, from a lift to the base, includes the run.
pub spec fn can_be_swept(plan: Plan, run: Run) -> Bool {
  any lift: Lift {
    any runs: List<Run> { is_open_way(plan, runs, lift.top, :base) and runs.has(run) }
  }
}

// The leader never hunts for a route that doesn't exist, and is never told to close a run that has
// one. `Stranded.new` is proved to meet this `require`.
pub proof fn is_stranded_just_when_no_route_can_have_it(plan: Plan, stranded: Stranded, run: Run) {
  require has_right_runs(stranded, plan)
  claim stranded.runs().has(run) == (not plan.closed.has(run) and not can_be_swept(plan, run))

  if can_be_swept(plan, run) {
    prove every lift: Lift {
      every runs: List<Run> {
        if is_open_way(plan, runs, lift.top, :base) and runs.has(run) {
          is_joined(plan, lift.top, run.top) and is_joined(plan, run.bottom, :base)
        }
      }
    } by {
      a_route_splits_at_a_run(plan, lift, runs, run)
    }
  } else if not plan.closed.has(run) and is_joined(plan, run.bottom, :base) {
    prove every lift: Lift { not is_joined(plan, lift.top, run.top) } by {
      if is_joined(plan, lift.top, run.top) { two_ways_make_a_route(plan, lift, run) }
    }
  }
}

proof fn a_route_splits_at_a_run(plan: Plan, lift: Lift, runs: [Run], run: Run) {
  require is_open_way(plan, runs, lift.top, :base) and runs.has(run)
  claim is_joined(plan, lift.top, run.top) and is_joined(plan, run.bottom, :base)

  at = runs.find(run) else return
  above: List<Run> = runs[..at]
  below: List<Run> = runs[at + 1..]
  prove is_open_way(plan, above, lift.top, run.top)
  prove is_open_way(plan, below, run.bottom, :base)
}

proof fn two_ways_make_a_route(plan: Plan, lift: Lift, run: Run) {
  require not plan.closed.has(run)
  require is_joined(plan, lift.top, run.top) and is_joined(plan, run.bottom, :base)
  claim can_be_swept(plan, run)

  prove every above: List<Run> {
    every below: List<Run> {
      if is_open_way(plan, above, lift.top, run.top)
          and is_open_way(plan, below, run.bottom, :base) {
        can_be_swept(plan, run)
      }
    }
  } by {
    a_route_sweeps_its_runs(plan, lift, above + [run] + below, run)
  }
}

// This shows the prover which route to try for the `any` in `can_be_swept`.
proof fn a_route_sweeps_its_runs(plan: Plan, lift: Lift, runs: List<Run>, run: Run) {
  require is_open_way(plan, runs, lift.top, :base) and runs.has(run)
  claim can_be_swept(plan, run)
}
