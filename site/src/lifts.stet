// The lifts that the leader has to stop, since a guest who rode one would have no way down.
import ./mountain { Lift, Run, has_way_down, is_way }
import ./plan { Plan }

pub data StoppedLifts {
  // A guest who rode one of these would find a rope across every open run at its top.
  to_shut: List<Lift>,
  // These have no way down either, because of closed runs, or of ropes lower down.
  to_keep_off: List<Lift>,
}

// A lift is shut exactly when open runs leave its top and all are roped.
pub spec fn shuts_rightly(lifts: StoppedLifts, plan: Plan, roped: [Run]) -> Bool {
  every lift: Lift {
    lifts.to_shut.has(lift) == has_only_ropes_below(plan, roped, lift)
  }
}

spec fn has_only_ropes_below(plan: Plan, roped: [Run], lift: Lift) -> Bool {
  (any run: Run { run.top == lift.top and not plan.closed.has(run) }) and every run: Run {
    run.top != lift.top or plan.closed.has(run) or roped.has(run)
  }
}

// No lift takes guests to a top that they can't leave, unless the leader is told to stop it. She's
// told once, and never of a lift that has a way down.
pub spec fn strands_no_rider(lifts: StoppedLifts, plan: Plan, roped: [Run]) -> Bool {
  every lift: Lift {
    (is_shut, is_kept_off) = (lifts.to_shut.has(lift), lifts.to_keep_off.has(lift))
    if guests_can_get_down(plan, roped, lift) {
      not is_shut and not is_kept_off
    } else {
      is_shut != is_kept_off
    }
  }
}

spec fn guests_can_get_down(plan: Plan, roped: [Run], lift: Lift) -> Bool {
  any runs: List<Run> {
    is_way(runs, lift.top, :base)
      and every run in runs { not plan.closed.has(run) and not roped.has(run) }
  }
}

pub fn StoppedLifts.new(plan: Plan, roped: [Run]) -> StoppedLifts {
  claim shuts_rightly(result, plan, roped)
  claim strands_no_rider(result, plan, roped)

  barred = plan.closed + roped
  to_shut = Lift.all.filter(lift => must_be_shut(plan, roped, lift))
  to_keep_off =
    Lift.all.filter(lift => not to_shut.has(lift) and not has_way_down(lift.top, :base, barred))
  StoppedLifts { to_shut, to_keep_off }
}

fn must_be_shut(plan: Plan, roped: [Run], lift: Lift) -> Bool {
  claim result == has_only_ropes_below(plan, roped, lift)

  first_runs = Run.all.filter(run => run.top == lift.top and plan.is_open(run))
  not first_runs.is_empty() and first_runs.all(run => roped.has(run))
}
