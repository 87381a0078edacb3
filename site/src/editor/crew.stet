// Whose route is being edited, and the edits that the list of routes and the map share.
import widgets/toasts
import ../advice
import ../crew_names { set_apart }
import ../desk
import ../mountain { Lift, Run }
import ../plan { Lap, Patroller }
import ../route { Route }
import ../words { run_names }
import ./focus
import ./lap_words

const colors: [Literal; 8] = [
  "#1f63c6", "#b85c00", "#7a3fc4", "#0b7f76", "#b82f82", "#567d0e", "#6b4a32", "#44546a",
]

var last_chosen: Size = 0
var last_lap = Lap.sweep

// The crew can shrink under the choice, which then falls to the last of them.
pub live chosen: Size? = if desk.plan.crew.is_empty() {
  none
} else {
  min(@last_chosen, desk.plan.crew.size - 1)
}

// An early lap can go too, and then the choice falls to the sweep.
pub live chosen_lap: Lap = if @chosen is some(who) and desk.plan.crew[who].early_lap is not none {
  @last_lap
} else {
  :sweep
}

pub fn color(who: Size) -> Literal { colors[who % colors.size] }

pub fn choose(who: Size, lap: Lap) {
  @last_chosen = who
  @last_lap = lap
}

pub fn is_chosen(who: Size, lap: Lap) -> Bool { @chosen == who and @chosen_lap == lap }

pub fn add_patroller() {
  desk.change(it => it.crew.push(Patroller { name: "", route: Route(:summit_chair) }))
  choose(desk.plan.crew.size - 1, :sweep)
  Window.focus(focus.name_id(@last_chosen))
}

pub fn remove_patroller(who: Size) {
  toasts.show("{set_apart(desk.names[who])} is off the sweep.")
  if @chosen == who { @last_lap = :sweep }
  if who < @last_chosen { @last_chosen -= 1 }
  desk.change(it => _ = it.crew.remove(who))
  if not desk.plan.crew.is_empty() {
    Window.focus(focus.row_id(min(who, desk.plan.crew.size - 1)))
  }
}

pub fn add_early_lap(who: Size) {
  choose(who, :early)
  route = advice.best_early_lap(desk.plan)
  desk.change(it => it.crew[who].set_route(:early, route))
  Window.focus(focus.early_lap_id(who))
}

pub fn remove_early_lap(who: Size) { desk.change(it => it.crew[who].early_lap = none) }

pub fn rename(who: Size, name: Str) {
  choose(who, :sweep)
  desk.type_in(it => it.crew[who].name = name)
}

// Puts a run on the chosen route, or takes it off if it's there already.
pub fn toggle_run(run: Run) {
  who = @chosen else return toasts.show("Add a patroller first.")
  lap = @chosen_lap
  if desk.plan.crew[who].skis(lap, run) {
    remove_run(who, lap, run)

    // If the run kept the focus, Space would put it back.
    Window.focus(focus.run_rest_id(run))
  } else if desk.plan.is_open(run) {
    add_runs(who, lap, [run])
  } else {
    toasts.show("{run.label} is closed. Open it first.")
  }
}

pub fn remove_run(who: Size, lap: Lap, run: Run) { change_route(who, lap, it => it.remove(run)) }

pub fn add_runs(who: Size, lap: Lap, runs: [Run]) {
  before = route_of(who, lap)
  change_route(who, lap, it => {
    for run in runs { it.add(run) }
  })

  tell_of_dropped_runs(who, lap, before)

  lift = route_of(who, lap).lift
  if lift != before.lift {
    name = set_apart(desk.names[who])
    toasts.show("{name} now rides the {lift.label}{lap_words.ride_purpose(lap)}.")
  }
}

pub fn ride(who: Size, lap: Lap, lift: Lift) {
  before = route_of(who, lap)
  change_route(who, lap, it => it.ride(lift))
  tell_of_dropped_runs(who, lap, before)
}

fn route_of(who: Size, lap: Lap) -> Route {
  desk.plan.crew[who].route_on(lap) else panic("only a lap that's there has controls")
}

fn change_route(who: Size, lap: Lap, make_change: fn(edit Route)) {
  choose(who, lap)
  var route = route_of(who, lap)
  make_change(edit route)
  desk.change(it => it.crew[who].set_route(lap, route))
}

fn tell_of_dropped_runs(who: Size, lap: Lap, before: Route) {
  dropped = before.runs.filter(run => not desk.plan.crew[who].skis(lap, run))
  if not dropped.is_empty() {
    name = set_apart(desk.names[who])
    toasts.show("{run_names(dropped)} came off {name}’s {lap_words.route(lap)}.")
  }
}
