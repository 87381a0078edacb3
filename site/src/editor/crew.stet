// Whose route is being edited, and the edits that the list of routes and the map share.
import widgets/toasts
import ../desk
import ../mountain { Lift, Run }
import ../plan { Patroller }
import ../route { Route }
import ../words { run_names }

const colors: [Literal; 8] = [
  "#1f63c6", "#b85c00", "#7a3fc4", "#0b7f76", "#b82f82", "#567d0e", "#6b4a32", "#44546a",
]

var last_chosen: Size = 0

// The crew can shrink under the choice, which then falls to the last of them.
pub live chosen: Size? = if desk.plan.crew.is_empty() {
  none
} else {
  min(@last_chosen, desk.plan.crew.size - 1)
}

pub fn color(who: Size) -> Literal { colors[who % colors.size] }

pub fn choose(who: Size) { @last_chosen = who }

pub fn add_patroller() {
  desk.change(it => it.crew.push(Patroller { name: "", route: Route(:summit_chair) }))
  choose(desk.plan.crew.size - 1)
  Window.focus("name-{@last_chosen}")
}

pub fn remove_patroller(who: Size) {
  toasts.show("{desk.names[who]} is off the sweep.")
  if who < @last_chosen { @last_chosen -= 1 }
  desk.change(it => _ = it.crew.remove(who))
}

pub fn rename(who: Size, name: Str) {
  choose(who)
  desk.type_in(it => it.crew[who].name = name)
}

// Puts a run on the chosen patroller's route, or takes it off if it's there already.
pub fn toggle_run(run: Run) {
  who = @chosen else return toasts.show("Add a patroller first.")
  if desk.plan.crew[who].route.runs.has(run) {
    remove_run(who, run)
  } else if desk.plan.is_open(run) {
    add_runs(who, [run])
  } else {
    toasts.show("{run.label} is closed. Open it first.")
  }
}

pub fn remove_run(who: Size, run: Run) { change_route(who, it => it.remove(run)) }

pub fn add_runs(who: Size, runs: [Run]) {
  before = copy desk.plan.crew[who].route
  change_route(who, it => {
    for run in runs { it.add(run) }
  })

  tell_of_dropped_runs(who, before)

  lift = desk.plan.crew[who].route.lift
  if lift != before.lift { toasts.show("{desk.names[who]} now rides the {lift.label}.") }
}

pub fn ride(who: Size, lift: Lift) {
  before = copy desk.plan.crew[who].route
  change_route(who, it => it.ride(lift))
  tell_of_dropped_runs(who, before)
}

fn change_route(who: Size, make_change: fn(edit Route)) {
  choose(who)
  desk.change(it => make_change(edit it.crew[who].route))
}

fn tell_of_dropped_runs(who: Size, before: Route) {
  kept = desk.plan.crew[who].route.runs
  dropped = before.runs.filter(run => not kept.has(run))
  if not dropped.is_empty() {
    toasts.show("{run_names(dropped)} came off {desk.names[who]}’s route.")
  }
}
