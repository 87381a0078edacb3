// Mount Vesper, an invented ski area: its junctions, its lifts and its runs.
import json { Json }

pub const name = "Mount Vesper"

// The places where runs meet, from the highest to the lowest. Heights are in meters.
pub table Junction | label: Str     | height: Int {
  summit           | "Summit"       | 2480
  saddle           | "The Saddle"   | 2310
  raven_knob       | "Raven Knob"   | 2270
  bowl_floor       | "Bowl Floor"   | 2140
  larch_top        | "Larch Top"    | 2060
  old_mine         | "Old Mine"     | 1930
  midway_hut       | "Midway Hut"   | 1880
  beaver_pond      | "Beaver Pond"  | 1720
  creek_bridge     | "Creek Bridge" | 1690
  base             | "Base"         | 1520
}

// A patroller rides one of these to the start of a route. `minutes` is how long the ride takes.
pub table Lift | label: Str     | top: Junction | minutes: Int {
  summit_chair | "Summit Chair" | :summit       | 12
  raven_chair  | "Raven Chair"  | :raven_knob   | 9
  larch_tow    | "Larch T-bar"  | :larch_top    | 6
}

pub table Grade | label: Str     | symbol: Str {
  green         | "Easy"         | "●"
  blue          | "Intermediate" | "■"
  black         | "Expert"       | "◆"
}

// `minutes` is how long a run takes at sweeping pace.
pub table Run | label: Str    | top: Junction | bottom: Junction | grade: Grade | minutes: Int {
  skyline     | "Skyline"     | :summit       | :saddle          | :blue        | 4
  headwall    | "Headwall"    | :summit       | :bowl_floor      | :black       | 6
  cornice     | "Cornice"     | :summit       | :raven_knob      | :blue        | 5
  high_road   | "High Road"   | :saddle       | :larch_top       | :green       | 5
  sundog      | "Sundog"      | :saddle       | :midway_hut      | :blue        | 8
  keyhole     | "Keyhole"     | :saddle       | :bowl_floor      | :black       | 7
  wingtip     | "Wingtip"     | :raven_knob   | :bowl_floor      | :blue        | 4
  ore_chute   | "Ore Chute"   | :raven_knob   | :old_mine        | :black       | 6
  lantern     | "Lantern"     | :bowl_floor   | :midway_hut      | :green       | 4
  the_gully   | "The Gully"   | :bowl_floor   | :creek_bridge    | :black       | 9
  larch_glade | "Larch Glade" | :larch_top    | :beaver_pond     | :black       | 9
  tea_road    | "Tea Road"    | :larch_top    | :midway_hut      | :green       | 6
  prospector  | "Prospector"  | :old_mine     | :creek_bridge    | :blue        | 5
  last_light  | "Last Light"  | :old_mine     | :base            | :black       | 12
  snowshoe    | "Snowshoe"    | :midway_hut   | :beaver_pond     | :green       | 5
  main_street | "Main Street" | :midway_hut   | :base            | :blue        | 7
  cutoff      | "Cutoff"      | :midway_hut   | :creek_bridge    | :blue        | 5
  meadow      | "Meadow"      | :beaver_pond  | :base            | :green       | 6
  home_run    | "Home Run"    | :creek_bridge | :base            | :green       | 4
}

pub Lift is Json
pub Run is Json

// The proofs about routes rest on the mountain having this shape.
claim every run: Run { run.top.height > run.bottom.height and run.minutes > 0 }

claim every a: Junction {
  every b: Junction { (Int(a) < Int(b)) == (a.height > b.height) }
}

// Each run begins where the one before it ended, all the way from one junction to the other.
pub spec fn is_way(runs: [Run], from: Junction, to: Junction) -> Bool {
  if runs.is_empty() { return from == to }

  runs[0].top == from
    and runs[runs.size - 1].bottom == to
    and every at in 1..runs.size { runs[at - 1].bottom == runs[at].top }
}

// Either you're there already, or some run from here ends where you can ski on from.
pub spec fn can_ski(from: Junction, to: Junction) -> Bool {
  decreases from.height

  from == to or any run: Run { run.top == from and can_ski(run.bottom, to) }
}

// That's why the Summit Chair can serve any run, and no route has a dead end.
claim every junction: Junction { can_ski(:summit, junction) and can_ski(junction, :base) }

// Every chain of runs that leads from one junction down to another, whether open or not.
pub fn ways(from: Junction, to: Junction) -> List<List<Run>> {
  claim every way in result { is_way(way, from, to) }
  claim every way: List<Run> {
    if is_way(way, from, to) { result.has(way) }
  }

  claim result.is_empty() == not can_ski(from, to)

  if from == to { return [[]] }

  var found = List<List<Run>>()
  for at, run in Run.all {
    invariant every way: List<Run> {
      if is_way(way, from, to) and Int(way[0]) < at { found.has(way) }
    }

    if run.top != from { continue }
    onward = ways(run.bottom, to)
    found += onward.map(rest => [run] + rest)
    prove every way: List<Run> {
      if is_way(way, from, to) and way[0] == run { found.has(way) }
    } by {
      rest: List<Run> = way[1..]
      prove onward.has(rest) and way == [run] + rest
    }
  }

  found
}

spec fn is_way_around(barred: [Run], runs: [Run], from: Junction, to: Junction) -> Bool {
  is_way(runs, from, to) and every run in runs { not barred.has(run) }
}

spec fn can_ski_around(barred: [Run], from: Junction, to: Junction) -> Bool {
  any runs: List<Run> { is_way_around(barred, runs, from, to) }
}

// Whether there's a way down from one junction to the other that uses none of the barred runs. The
// patrol is barred from closed runs, and guests from roped ones too.
pub fn has_way_down(from: Junction, to: Junction, barred: [Run]) -> Bool {
  decreases from.height
  claim result == can_ski_around(barred, from, to)

  proof a_way_is_a_run_and_the_rest(barred, from, to)
  from == to
    or Run.all.any(
      run => run.top == from and not barred.has(run) and has_way_down(run.bottom, to, barred)
    )
}

proof fn a_way_is_a_run_and_the_rest(barred: [Run], from: Junction, to: Junction) {
  claim can_ski_around(barred, from, to)
    == (from == to or any run: Run {
      run.top == from and not barred.has(run) and can_ski_around(barred, run.bottom, to)
    })

  if from == to { return }

  prove every runs: List<Run> {
    if is_way_around(barred, runs, from, to) { can_ski_around(barred, runs[0].bottom, to) }
  } by {
    one_way_is_enough(barred, runs[1..], runs[0].bottom, to)
  }

  prove every run: Run {
    every rest: List<Run> {
      if run.top == from and not barred.has(run) and is_way_around(barred, rest, run.bottom, to) {
        can_ski_around(barred, from, to)
      }
    }
  } by {
    one_way_is_enough(barred, [run] + rest, from, to)
  }
}

// This shows the prover which way to try for the `any` in `can_ski_around`.
proof fn one_way_is_enough(barred: [Run], runs: List<Run>, from: Junction, to: Junction) {
  require is_way_around(barred, runs, from, to)
  claim can_ski_around(barred, from, to)
}

// Whether someone here could get there without a lift.
pub fn Junction.leads_to(self, other: Junction) -> Bool {
  claim result == can_ski(self, other)

  self == other or (@height > other.height and not ways(self, other).is_empty())
}

// `can_ski` overlooks no chain of runs. That it promises none falsely is the claim on `ways`.
pub proof fn a_way_can_be_skied(runs: [Run], from: Junction, to: Junction) {
  require is_way(runs, from, to)
  claim can_ski(from, to)

  if runs.first() is some(first) { a_way_can_be_skied(runs[1..], first.bottom, to) }
}
