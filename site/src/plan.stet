// What the patrol leader decides: which runs are open, who skis where, and when they set off.
import json { Json }
import time { TimeOfDay }
import ./mountain { Run }
import ./names { as_read, earlier_place, is_same_person, tidied, told_apart }
import ./route { Route }

// A short crew skis some runs early, ropes them off, and rides back up for the sweep.
pub type Lap = early | sweep

pub data Patroller { name: Text, route: Route, early_lap: Route? = none }

// A patroller is known by their place in `crew`, since names may be blank or the same.
pub data Plan { crew: List<Patroller>, closed: List<Run>, start: TimeOfDay }

pub Plan is Json

// The plan that stands for yesterday's on a first visit. It sweeps every open run.
pub fn Plan.sample() -> Plan {
  Plan {
    crew: [
      Patroller {
        name: "Anouk",
        route: Route(:summit_chair, [:skyline, :high_road, :larch_glade, :meadow]),
      },
      Patroller { name: "Bashir", route: Route(:summit_chair, [:skyline, :sundog, :main_street]) },
      Patroller { name: "Cleo", route: Route(:summit_chair, [:headwall, :the_gully, :home_run]) },
      Patroller {
        name: "Dmitri",
        route: Route(:summit_chair, [:cornice, :ore_chute, :prospector, :home_run]),
      },
      Patroller { name: "Esme", route: Route(:raven_chair, [:wingtip, :lantern, :main_street]) },
      Patroller { name: "Finn", route: Route(:larch_tow, [:tea_road, :snowshoe, :meadow]) },
    ],
    closed: [:keyhole, :last_light, :cutoff],
    start: TimeOfDay { hour: 16, minute: 0, second: 0, ms: 0 },
  }
}

pub fn Patroller.route_on(self, lap: Lap) -> read Route? {
  claim if lap == :early { result == @early_lap } else { result == @route }

  match lap {
    :early => @early_lap
    :sweep => @route
  }
}

pub fn Patroller.skis(self, lap: Lap, run: Run) -> Bool {
  claim if lap == :early {
    result == (@early_lap is some(early) and early.runs.has(run))
  }

  claim if lap == :sweep { result == @route.runs.has(run) }

  @route_on(lap) is some(route) and route.runs.has(run)
}

pub fn Patroller.set_route(edit self, lap: Lap, route: Route) {
  // An edit to one lap never changes the other.
  claim if lap == :early { identical(self, Patroller { ..old self, early_lap: route }) }
  claim if lap == :sweep { identical(self, Patroller { ..old self, route }) }

  match lap {
    :early => @early_lap = route
    :sweep => @route = route
  }
}

pub fn Plan.is_open(self, run: Run) -> Bool { not @closed.has(run) }

// Closing a run takes it off nobody's route. The sheet flags it there, and the leader decides.
pub fn Plan.set_open(edit self, run: Run, is_open: Bool) {
  claim every other: Run {
    @is_open(other) == if other == run { is_open } else { old @is_open(other) }
  }

  claim identical(self, Plan { ..old self, closed: @closed })

  @closed = Run.all.filter(other => if other == run { not is_open } else { @closed.has(other) })
}

pub fn Plan.is_skied(self, lap: Lap, run: Run) -> Bool { @crew.any(it => it.skis(lap, run)) }

pub fn Plan.is_unswept(self, run: Run) -> Bool {
  @is_open(run) and not @is_skied(:sweep, run) and not @is_skied(:early, run)
}

pub fn Plan.is_roped(self, run: Run) -> Bool {
  claim result
    == (not @closed.has(run)
      and @crew.any(it => it.early_lap is some(route) and route.runs.has(run))
      and not @crew.any(it => it.route.runs.has(run)))

  @is_open(run) and not @is_skied(:sweep, run) and @is_skied(:early, run)
}

pub fn Plan.has_early_lap(self) -> Bool { @crew.any(it => it.early_lap is not none) }

// Who has an early lap, by their place in the crew.
pub fn Plan.early_skiers(self) -> List<Size> {
  var found = List<Size>()
  for who, patroller in @crew {
    if patroller.early_lap is not none { found.push(who) }
  }

  found
}

// Who has this run on their route for any of these laps.
pub fn Plan.sweepers(self, laps: [Lap], run: Run) -> List<Size> {
  claim every who: Size {
    result.has(who) == (who < @crew.size and laps.any(lap => @crew[who].skis(lap, run)))
  }

  claim result.is_empty() == not @crew.any(it => laps.any(lap => it.skis(lap, run)))

  var found = List<Size>()
  for who, patroller in @crew {
    if laps.any(lap => patroller.skis(lap, run)) { found.push(who) }
  }

  found
}

// What each patroller is called on the sheet.
pub fn Plan.names(self) -> List<Text> {
  claim result.size == @crew.size

  // Each heading is its own patroller's name, with at most their slip's number added.
  claim every who, patroller in @crew {
    name = tidied(patroller.name)
    if as_read(name).is_empty() {
      result[who] == "Patroller {who + 1}"
    } else {
      result[who] == name or result[who] == "{name} ({who + 1})"
    }
  }

  claim every later in 0..result.size {
    every earlier in 0..later { result[earlier] != result[later] }
  }

  told_apart(@crew.map(it => tidied(it.name)))
}

// People ski their route from habit, so a slip is stamped "New route" unless its owner can be
// picked out on yesterday's sheet, and had the same routes there, on both laps.
pub fn Plan.stamps(self, yesterday: Plan) -> List<Bool> {
  claim result.size == @crew.size
  claim every who, patroller in @crew {
    result[who] == not any then, earlier in yesterday.crew {
      is_same_person(@readings(), who, yesterday.readings(), then)
        and earlier.route.lift == patroller.route.lift
        and earlier.route.runs == patroller.route.runs
        and earlier.early_lap == patroller.early_lap
    }
  }

  (readings, earlier_readings) = (@readings(), yesterday.readings())
  List.filled_by(@crew.size, who => {
    then = earlier_place(readings, who, earlier_readings) else return true
    yesterday.crew[then].route != @crew[who].route
      or yesterday.crew[then].early_lap != @crew[who].early_lap
  })
}

fn Plan.readings(self) -> List<Text> {
  claim result.size == @crew.size
  claim every who, patroller in @crew { result[who] == as_read(patroller.name) }

  @crew.map(it => as_read(it.name))
}
