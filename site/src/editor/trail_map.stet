// The trail map, on which a click opens or closes a run, or puts it on or off a route.
import ../desk
import ../mountain { Junction, Run }
import ../plan { Lap }
import ../rehearsal { share_swept }
import ../timetable { Timetable }
import ./crew
import ./focus
import ./lap_words
import ./playback
import ./presses { is_first_click }
import ./scenery { Scenery }
import ./skiers { Patrol, Progress }
import ./step { Step }
import ./terrain { Curve, Point, spot }

// A rope is drawn this far down its run, where it's clear of the others that leave the junction.
const rope_share = 0.17

pub view TrailMap(step: Step) {
  live rehearsed = if step == :rehearsal { desk.times } else { none }

  <svg class="map step-{step.name}" viewBox="0 0 900 560" role="group" aria-label="Trail map">
    <Scenery/>
    for run in Run.all {
      // The keyboard rests here when the run comes off a route, and one Tab leads back to the run.
      <g class="rest" id={focus.run_rest_id(run)} tabindex={focus.resting_place}>
        <Piste run={run} step={step}/>
      </g>
    }
    if step == :routes {
      for run in Run.all { <Tracks run={run}/> }
    }
    if @rehearsed is some(times) { <Progress times={times}/> }
    for run in desk.sheet.roped { <RopeAcross run={run} rehearsed={@rehearsed}/> }
    for junction in Junction.all { <Signpost junction={junction} step={step}/> }
    if @rehearsed is some(times) { <Patrol times={times}/> }
    if step == :routes and desk.plan.has_early_lap() {
      <text class="caption" x="886" y="32">{lap_words.map_caption(crew.chosen_lap)}</text>
    }
    if not desk.sheet.roped.is_empty() {
      <Rope from={Point { x: 20.0, y: 535.0 }} to={Point { x: 46.0, y: 535.0 }}/>
      <text class="legend" x="58" y="542">"Roped"</text>
    }
  </svg>
}

// In a rehearsal, a rope goes up at the top and follows its patroller to its place, so that it's
// behind every guest who's already on the run.
view RopeAcross(run: Run, rehearsed: Timetable?) {
  if rehearsed is some(times) and playback.minute < F64(times.all_in(:early, run.top)) { return }

  share = match rehearsed {
    some(times) => min(rope_share, share_swept(:early, run, times, playback.minute))
    none => rope_share
  }

  <g id="rope-{run.name}">
    <Rope from={Curve(run, aside: -13.0).at(share)} to={Curve(run, aside: 13.0).at(share)}/>
  </g>
}

view Rope(from: Point, to: Point) {
  <g class="rope">
    <path d="M{from.pair()} L{to.pair()}"/>
    <path class="stripes" d="M{from.pair()} L{to.pair()}"/>
  </g>
}

view Piste(run: Run, step: Step) {
  live is_open = desk.plan.is_open(run)
  live is_on_route = crew.chosen is some(who) and desk.plan.crew[who].skis(crew.chosen_lap, run)
  live path = Curve(run).path()

  // Doing this twice doesn't bring back the runs that were dropped, so a held key counts once too.
  fn toggle() {
    match step {
      :runs => desk.change(it => it.set_open(run, not it.is_open(run)))
      :routes => crew.toggle_run(run)
      :rehearsal => {}
    }
  }

  // A rehearsal takes no edits, so Tab passes over the runs then.
  <g
    class="piste"
    class.closed={not @is_open}
    class.unswept={desk.sheet.unswept.has(run)}
    class.roped={desk.sheet.roped.has(run)}
    role="button"
    tabindex={if step == :rehearsal { -1 } else { 0 }}
    aria-disabled={step == :rehearsal}
    aria-label="{run.label} on the map"
    aria-pressed={if step == :runs { @is_open } else { @is_on_route }}
    on.click={if is_first_click(event) { toggle() }}
    on.keydown.enter={if not event.repeat { toggle() }}
    on.keydown.space.prevent={if not event.repeat { toggle() }}
  >
    // This unseen margin takes clicks too, so it mustn't lie over another run.
    <path class="reach" d={Curve(run).middle_path()}/>
    <path class="snow" d={@path}/>
    <path class="line grade-{run.grade.name}" d={@path}/>
    <path id="along-{run.name}" d={Curve(run).left_to_right().path()}/>
    <text class="on-{run.name}" dy="-12">
      <textPath href="#along-{run.name}" startOffset="50%">
        <tspan class="symbol grade-{run.grade.name}">
          if @is_open { "{run.grade.symbol} " } else { "✕ " }
        </tspan>
        <tspan class="run-name">{run.label}</tspan>
      </textPath>
    </text>
  </g>
}

// A line down the run for each patroller who skis it on each lap, side by side.
view Tracks(run: Run) {
  live sweepers = Lap.all.flat_map(lap => desk.plan.sweepers([lap], run).map(who => (who, lap)))

  for lane, (who, lap) in @sweepers key (who, lap) {
    lanes = F64(@sweepers.size)
    aside = (F64(lane) - (lanes - 1.0) / 2.0) * min(6.0, 18.0 / lanes)
    <path
      class="track"
      class.early={lap == :early}
      class.chosen={crew.is_chosen(who, lap)}
      class.closed={not desk.plan.is_open(run)}
      style.stroke={crew.color(who)}
      d={Curve(run, aside: aside).path()}
    />
  }
}

view Signpost(junction: Junction, step: Step) {
  live has_wait = step == :routes
    and crew.chosen is some(who)
    and desk.sheet.slips[who].descent(crew.chosen_lap) is some(descent)
    and descent.stops.any(it => it.junction == junction and not it.waits_for.is_empty())

  (x, y) = label_offset(junction)

  <g class="signpost" class.has-wait={@has_wait} transform="translate({spot(junction).pair()})">
    if @has_wait {
      <rect x="-23" y="-11" width="46" height="22" rx="4"/>
      <text class="wait-word" y="5">"WAIT"</text>
    } else {
      <circle r="9"/>
    }
    <text class="place at-{junction.name}" x={x} y={y}>{junction.label}</text>
  </g>
}

// Each name goes where no run leaves its junction.
table label_offset(junction: Junction) -> (Int, Int) {
  :summit       => (0, -18)
  :saddle       => (-58, -18)
  :raven_knob   => (54, -18)
  :bowl_floor   => (78, 12)
  :larch_top    => (-54, -18)
  :old_mine     => (66, 4)
  :midway_hut   => (84, 0)
  :beaver_pond  => (-64, 28)
  :creek_bridge => (80, 16)
  :base         => (0, 30)
}
