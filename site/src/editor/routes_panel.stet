// Each patroller's route, as a chain of runs that can be removed, swapped or filled in.
import icons { Icon }
import widgets/menus { Menu, MenuItem }
import ../advice
import ../crew_names { CrewName }
import ../desk
import ../mountain { Lift, Run }
import ../plan { Lap, Patroller }
import ../route { Leg, Route }
import ../words { run_names }
import ./crew
import ./focus
import ./grade_mark { GradeMark }
import ./lap_words
import ./presses { is_first_click }

pub view RoutesPanel() {
  <Hint/>

  // The keyboard rests on the list once its last row has gone.
  <ol class="routes" tabindex={focus.resting_place}>
    for who, patroller in desk.plan.crew key who {
      <li
        class="route"
        id={focus.row_id(who)}
        style.--own={crew.color(who)}
        tabindex={focus.resting_place}
      >
        // When someone comes or goes, a row can become another person's. Its controls are then made
        // afresh, so that the focus falls to the row and doesn't pass to one of theirs.
        <Laps key={desk.plan.crew.size} who={who} patroller={patroller}/>
      </li>
    }
  </ol>
  <footer>
    <button class="ghost small" on.click={if is_first_click(event) { crew.add_patroller() }}>
      <Icon name={icons.plus}/>"Add a patroller"
    </button>
    <label>
      "Sweep starts"
      <input
        type="time"
        value={desk.plan.start}
        on.focus={desk.enter_field()}
        on.change={desk.type_in(it => it.start = value)}
      />
    </label>
  </footer>
}

// A press chooses a row, and its click would be lost if the rows moved before the release. So every
// lap's hint is laid in the same place, which is as tall as the tallest, and only one is shown.
view Hint() {
  <div class="hints">
    if desk.plan.crew.is_empty() { <p class="hint">"Nobody is on the sweep yet."</p> }
    for who, patroller in desk.plan.crew key who {
      for lap in Lap.all.filter(it => patroller.route_on(it) is not none) {
        (bold, rest) = lap_words.hint(lap, patroller.early_lap is not none)
        <p class="hint" class.unseen={not crew.is_chosen(who, lap)}>
          "Click a run on the map to put it on "
          <b><CrewName name={desk.names[who]}/> {bold}</b> {rest}
          ", or take it off. Pick a number to edit another."
        </p>
      }
    }
  </div>
}

view Laps(who: Size, patroller: Patroller) {
  <SweepRow who={who} patroller={patroller} name={desk.names[who]}/>
  if patroller.early_lap is some(route) {
    <EarlyRow who={who} route={route} name={desk.names[who]}/>
  }
}

view SweepRow(who: Size, patroller: Patroller, name: Text) {
  <LapRow who={who} lap={:sweep}>
    <button
      class="plain bib"
      aria-label="Edit {name}’s {lap_words.route(:sweep)}"
      aria-pressed={crew.is_chosen(who, :sweep)}
      on.click={crew.choose(who, :sweep)}
    >
      "{who + 1}"
    </button>
    <input
      id={focus.name_id(who)}
      aria-label="Name of patroller {who + 1}"
      placeholder="Name"
      maxlength="30"
      dir="auto"
      autocomplete="off"
      value={patroller.name}
      on.focus={desk.enter_field()}
      on.input={crew.rename(who, value)}
    />
    <RouteControls who={who} lap={:sweep} name={name} route={patroller.route}/>
    if patroller.early_lap is none {
      <button
        class="ghost add-lap"
        aria-label="Add an early lap for {name}"
        on.click={if is_first_click(event) { crew.add_early_lap(who) }}
      >
        "Add an early lap"
      </button>
    }
    <RemoveButton
      label="Take {name} off the sweep"
      tip="Take off the sweep"
      on.remove={crew.remove_patroller(who)}
    >
      <Icon name={icons.user_minus}/>
    </RemoveButton>
  </LapRow>
}

view EarlyRow(who: Size, route: Route, name: Text) {
  <LapRow who={who} lap={:early}>
    <button
      class="plain lap-name"
      id={focus.early_lap_id(who)}
      aria-label="Edit {name}’s {lap_words.route(:early)}"
      aria-pressed={crew.is_chosen(who, :early)}
      on.click={crew.choose(who, :early)}
    >
      <Icon name={icons.corner_down_right}/>"Early lap"
    </button>
    <RouteControls who={who} lap={:early} name={name} route={route}/>
    <RemoveButton
      label="Remove {name}’s early lap"
      tip="Remove the early lap"
      on.remove={crew.remove_early_lap(who)}
    >
      <Icon name={icons.trash_2}/>
    </RemoveButton>
  </LapRow>
}

// A press anywhere in a lap's row chooses it, and one between its controls rests the keyboard
// there. The focus doesn't choose a row, since it passes through others on its way to the map.
view LapRow(who: Size, lap: Lap, children: view()) {
  // "Add an early lap" is in the sweep's row, and a double click on it leaves the new lap chosen.
  <div
    class="lap {lap.name}"
    class.chosen={crew.is_chosen(who, lap)}
    tabindex={focus.resting_place}
    on.mousedown={if lap == :early or is_first_click(event) { crew.choose(who, lap) }}
  >
    children()
  </div>
}

// A press on this doesn't choose its row, so the choice stays with whoever had it.
view RemoveButton(label: Text, tip: Str, children: view(), on.remove) {
  <button
    class="ghost icon small take-off"
    aria-label={label}
    data-tip={tip}
    on.mousedown={event.stop_propagation()}
    on.click={if is_first_click(event) { on.remove() }}
  >
    children()
  </button>
}

view RouteControls(who: Size, lap: Lap, name: Text, route: Route) {
  // A plain <select> would ride each lift that the arrow keys pass, and drop runs for it.
  <menus.Select class="lift" aria-label="{name}’s {lap_words.lift(lap)}">
    view label() { {route.lift.label} }
    for lift in Lift.all {
      <menus.Option selected={lift == route.lift} on.click={crew.ride(who, lap, lift)}>
        {lift.label}
      </menus.Option>
    }
  </menus.Select>

  // The keyboard rests on the chain when one of its runs is removed.
  <ol
    class="chain"
    id="chain-{lap.name}-{who + 1}"
    aria-label="{name}’s {lap_words.route(lap)}"
    tabindex={focus.resting_place}
  >
    for leg in route.legs() key leg.from {
      <Link who={who} lap={lap} name={name} route={route} leg={leg}/>
    }
  </ol>
}

view Link(who: Size, lap: Lap, name: Text, route: Route, leg: Leg) {
  if leg.run is some(run) {
    is_open = desk.plan.is_open(run)
    <li class="chain-link" class.broken={not is_open}>
      <Menu class="plain" aria-label="Swap {run.label} on {name}’s {lap_words.route(lap)}">
        view label() {
          if is_open { {run.label} } else { "Closed: " <s>{run.label}</s> }
        }
        <NextRuns who={who} lap={lap} route={route} leg={leg}/>
      </Menu>
      <button
        class="plain remove"
        aria-label="Remove {run.label} from {name}’s {lap_words.route(lap)}"
        on.click={crew.remove_run(who, lap, run)}
      >
        <Icon name={icons.x}/>
      </button>
    </li>
  } else {
    <li class="chain-link broken">
      <Menu class="plain" aria-label="Fill {name}’s {lap_words.gap(lap)} from {leg.from.label}">
        view label() {
          "Gap: {leg.from.label} to {leg.to.label}" <Icon name={icons.chevron_down}/>
        }
        <NextRuns who={who} lap={lap} route={route} leg={leg}/>
        <WholeWay who={who} lap={lap} gap={leg}/>
      </Menu>
    </li>
  }
}

// The open runs that could take a leg's place, each with what choosing it would cost.
view NextRuns(who: Size, lap: Lap, route: Route, leg: Leg) {
  live runs =
    Run.all.filter(run => run.top == leg.from and leg.run != run and desk.plan.is_open(run))

  if @runs.is_empty() {
    <p class="menu-note">"No other way down from {leg.from.label} is open."</p>
  } else {
    <p class="menu-note">"From {leg.from.label}, take"</p>
  }
  for run in @runs {
    displaced = advice.displaced(route, run)
    <MenuItem on.click={crew.add_runs(who, lap, [run])}>
      <span class="offer">
        <GradeMark grade={run.grade}/><b>{run.label}</b>
        if desk.sheet.unswept.has(run) { " " <em>"unswept"</em> }
        <small>
          "to {run.bottom.label}"
          if not displaced.is_empty() { ", in place of {run_names(displaced)}" }
        </small>
      </span>
    </MenuItem>
  }
}

view WholeWay(who: Size, lap: Lap, gap: Leg) {
  match advice.best_way(desk.plan, gap) {
    none => <p class="menu-note">"No open runs lead on to {gap.to.label}."</p>
    some(way) => if way.size > 1 {
      <MenuItem on.click={crew.add_runs(who, lap, way)}>
        <span class="offer"><b>"Fill the whole gap"</b><small>{run_names(way)}</small></span>
      </MenuItem>
    }
  }
}
