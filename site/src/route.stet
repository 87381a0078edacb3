// One patroller's way down, and the edits that can be made to it.
import json { Json }
import ./mountain { Junction, Lift, Run }

// A route may have gaps, but it never climbs. That's why waits can't go round in a circle.
pub type Route { pub readonly lift: Lift, pub readonly runs: List<Run> }
  claim every run in @runs { @lift.top.height >= run.top.height }
  // allow(slow-guard): A route that never climbs has fewer runs than there are junctions.
  claim every later in 0..@runs.size {
    every earlier in 0..later { @runs[earlier].bottom.height >= @runs[later].top.height }
  }

pub Route is Json

// A stretch of a route for which no run has been chosen.
pub data Gap { from: Junction, to: Junction }

pub fn Route.new(lift: Lift, runs: [Run] = []) -> Route {
  var route = Route { lift, runs: [] }
  for run in runs { route.add(run) }
  route
}

// The gap above the run at this index. The index after the last run stands for the base.
pub fn Route.gap_before(self, index: Size) -> Gap? {
  require index <= @runs.size

  from = if index == 0 { @lift.top } else { @runs[index - 1].bottom }
  to = if index == @runs.size { Junction.base } else { @runs[index].top }
  if from == to { none } else { Gap { from, to } }
}

pub fn Route.remove(edit self, run: Run) {
  // The rest stays as it was entered.
  claim @lift == old @lift
  claim if not old @runs.has(run) { @runs == old @runs }
  claim every index, removed in old @runs {
    if removed == run { @runs == (old @runs)[..index] + (old @runs)[index + 1..] }
  }

  // There's a gap where the run was, which spans at least the whole of it.
  claim every index, removed in old @runs {
    if removed == run {
      @gap_before(index) is some(gap)
        and gap.from.height >= run.top.height
        and run.bottom.height >= gap.to.height
    }
  }

  if @runs.find(run) is some(index) { _ = @runs.remove(index) }
}

// Puts a run in its place on the way down, and drops those that can't be skied on the same descent.
// If the lift doesn't serve the run, the route starts from the summit instead.
pub fn Route.add(edit self, run: Run) {
  claim every other: Run {
    @runs.has(other) == (other == run or (old @runs.has(other) and share_a_descent(run, other)))
  }

  above = @runs.filter(other => other.bottom.leads_to(run.top))
  below = @runs.filter(other => run.bottom.leads_to(other.top))
  if not @lift.top.leads_to(run.top) { @lift = :summit_chair }
  @runs = above + [run] + below
}

pub fn share_a_descent(a: Run, b: Run) -> Bool {
  a.bottom.leads_to(b.top) or b.bottom.leads_to(a.top)
}

// Starts from another lift, and drops the runs that can't be reached from it.
pub fn Route.ride(edit self, lift: Lift) {
  claim @lift == lift and @runs == (old @runs).filter(run => lift.top.leads_to(run.top))

  @runs = @runs.filter(run => lift.top.leads_to(run.top))
  @lift = lift
}
