// One patroller's way down, and the edits that can be made to it.
import json { Json }
import ./mountain { Junction, Lift, Run, can_ski }

// A route may have gaps, but it never climbs. That's why waits can't go round in a circle.
pub type Route { pub readonly lift: Lift, pub readonly runs: List<Run> }
  claim every run in @runs { @lift.top.height >= run.top.height }
  // allow(slow-guard): A route that never climbs has fewer runs than there are junctions.
  claim every later in 0..@runs.size {
    every earlier in 0..later { @runs[earlier].bottom.height >= @runs[later].top.height }
  }

pub Route is Json

// A stretch of a route between two junctions. One that has no run is a gap.
pub data Leg { from: Junction, to: Junction, run: Run? = none }

pub fn Route.new(lift: Lift, runs: [Run] = []) -> Route {
  claim can_be_joined_up(result)

  var route = Route { lift, runs: [] }
  for run in runs { route.add(run) }
  route
}

// The gap above the run at this index. The index after the last run stands for the base.
pub fn Route.gap_before(self, index: Size) -> Leg? {
  require index <= @runs.size
  claim if result is some(gap) { gap.run is none and has_gap(self, gap.from, gap.to) }

  from = if index == 0 { @lift.top } else { @runs[index - 1].bottom }
  to = if index == @runs.size { Junction.base } else { @runs[index].top }
  if from == to { none } else { Leg { from, to } }
}

// The route brings its patroller to one junction and goes on from a lower one, with no run between.
pub spec fn has_gap(route: Route, from: Junction, to: Junction) -> Bool {
  from.height > to.height
    and (from == route.lift.top or any run in route.runs { run.bottom == from })
    and (to == :base or any run in route.runs { run.top == to })
    and every run in route.runs {
      run.bottom.height >= from.height or to.height >= run.top.height
    }
}

pub spec fn has_leg(route: Route, leg: Leg) -> Bool {
  run = leg.run else return has_gap(route, leg.from, leg.to)
  route.runs.has(run) and leg.from == run.top and leg.to == run.bottom
}

pub spec fn stops_at(route: Route, junction: Junction) -> Bool {
  junction == route.lift.top or any leg: Leg { has_leg(route, leg) and leg.to == junction }
}

// The runs with the gaps between them, which make an unbroken line from the lift to the base.
pub fn Route.legs(self) -> List<Leg> {
  claim is_descent(result, @lift.top, :base)
  claim every run: Run { result.any(leg => leg.run == run) == @runs.has(run) }
  claim every index in 0..=@runs.size {
    if @gap_before(index) is some(gap) { result.has(gap) }
  }

  claim every leg: Leg { result.has(leg) == has_leg(self, leg) }

  var legs = List<Leg>()
  for index, run in @runs {
    invariant is_descent(
      legs,
      @lift.top,
      if index == 0 { @lift.top } else { @runs[index - 1].bottom },
    )
    invariant every other: Run {
      legs.any(leg => leg.run == other) == @runs[..index].has(other)
    }

    invariant every leg in legs { has_leg(self, leg) }
    invariant every done in 0..index {
      if @gap_before(done) is some(gap) { legs.has(gap) }
    }

    if @gap_before(index) is some(gap) { legs.push(gap) }
    legs.push(Leg { from: run.top, to: run.bottom, run })
  }

  if @gap_before(@runs.size) is some(gap) { legs.push(gap) }
  prove every leg: Leg {
    if has_leg(self, leg) { legs.has(leg) }
  } by {
    if leg.run is some(run) {
      prove legs.any(it => it.run == run)
    } else {
      no_gap_is_missed(self, leg)
    }
  }

  legs
}

pub proof fn no_gap_is_missed(route: Route, gap: Leg) {
  require gap.run is none and has_gap(route, gap.from, gap.to)
  claim any index in 0..=route.runs.size { route.gap_before(index) == gap }

  index = route.runs.find_where(run => run.top == gap.to) else route.runs.size
  prove route.gap_before(index) == gap
}

// Each leg goes downhill, and begins where the one before it ended.
pub spec fn is_descent(legs: [Leg], from: Junction, to: Junction) -> Bool {
  if legs.is_empty() { return from == to }

  legs[0].from == from
    and legs[legs.size - 1].to == to
    and (every at in 1..legs.size { legs[at - 1].to == legs[at].from })
    and (every leg in legs { leg.from.height > leg.to.height })
    and every leg in legs {
      if leg.run is some(run) { leg.from == run.top and leg.to == run.bottom }
    }
}

pub fn Route.remove(edit self, run: Run) {
  // The rest stays as it was entered.
  claim @lift == old @lift
  claim if not old @runs.has(run) { @runs == old @runs }
  claim every index, removed in old @runs {
    if removed == run { @runs == (old @runs)[..index] + (old @runs)[index + 1..] }
  }

  // There's a gap where the run was, which spans at least the whole of it.
  claim every index, removed in old @runs {
    if removed == run {
      @gap_before(index) is some(gap)
        and gap.from.height >= run.top.height
        and run.bottom.height >= gap.to.height
    }
  }

  claim if can_be_joined_up(old self) { can_be_joined_up(self) }

  if @runs.find(run) is some(index) { _ = @runs.remove(index) }
}

// Puts a run in its place on the way down, and drops those that can't be skied on the same descent.
// If the lift doesn't serve the run, the route starts from the summit instead.
pub fn Route.add(edit self, run: Run) {
  claim every other: Run {
    @runs.has(other) == (other == run or (old @runs.has(other) and can_ski_both(run, other)))
  }

  claim @lift == if can_ski((old @lift).top, run.top) { old @lift } else { Lift.summit_chair }

  // Nobody is sent to a run that they can't get to.
  claim can_ski(@lift.top, run.top)
  claim if can_be_joined_up(old self) { can_be_joined_up(self) }

  above = @runs.filter(other => other.bottom.leads_to(run.top))
  below = @runs.filter(other => run.bottom.leads_to(other.top))
  if not @lift.top.leads_to(run.top) { @lift = :summit_chair }
  prove every other in above + [run] + below {
    if can_be_joined_up(old self) { can_ski(@lift.top, other.top) }
  }

  @runs = above + [run] + below
}

// One descent can take in both runs, in one order or the other.
pub spec fn can_ski_both(a: Run, b: Run) -> Bool {
  can_ski(a.bottom, b.top) or can_ski(b.bottom, a.top)
}

// The lift serves every run and no two runs rule each other out, so each gap has a way across it.
pub spec fn can_be_joined_up(route: Route) -> Bool {
  (every run in route.runs { can_ski(route.lift.top, run.top) }) and every a in route.runs {
    every b in route.runs { a == b or can_ski_both(a, b) }
  }
}

pub fn share_a_descent(a: Run, b: Run) -> Bool {
  claim result == can_ski_both(a, b)

  a.bottom.leads_to(b.top) or b.bottom.leads_to(a.top)
}

// Starts from another lift, and drops the runs that can't be reached from it.
pub fn Route.ride(edit self, lift: Lift) {
  claim @lift == lift and @runs == (old @runs).filter(run => can_ski(lift.top, run.top))
  claim if can_be_joined_up(old self) { can_be_joined_up(self) }

  @runs = @runs.filter(run => lift.top.leads_to(run.top))
  @lift = lift
}
