// The rehearsal's controls, and a line for each patroller that shows when they ski and wait.
import icons { Icon }
import ../crew_names { CrewName, CrewNames }
import ../desk
import ../plan { Lap }
import ../rehearsal { Whereabouts, exposed_runs, whereabouts }
import ../slip { Slip }
import ../timetable { Timetable }
import ../words { clock_time, run_names }
import ./crew
import ./playback

pub view RehearsalPanel() {
  if desk.times is some(times) {
    <Outlook/>
    <Controls/>
    for who, slip in desk.sheet.slips key who { <Timeline who={who} slip={slip} times={times}/> }
  } else {
    <p class="hint">
      "To rehearse the sweep, you need at least one patroller, and no gap in any route."
    </p>
  }
}

view Outlook() {
  live exposed = exposed_runs(desk.plan, desk.sheet)

  if desk.sheet.unswept.is_empty() {
    <p class="hint">"The small dots are guests. Watch the waits keep them ahead of the patrol."</p>
  } else {
    <p class="hint trouble">
      "Guests could be left on {run_names(desk.sheet.unswept)}"
      if @exposed.is_empty() {
        "."
      } else {
        ", and drift onto {run_names(@exposed)} behind the patrol."
      }
    </p>
  }
}

view Controls() {
  live whole_minutes = playback.minute.floor().to_int() else panic("a sweep is minutes long")
  live now = clock_time(desk.plan, @whole_minutes)

  <div class="timeline">
    <button class="small play" on.click={playback.play_or_pause()}>
      if playback.is_playing {
        <Icon name={icons.pause}/> "Pause"
      } else {
        <Icon name={icons.play}/> "Play"
      }
    </button>
    <input
      type="range"
      aria-label="Minutes into the sweep"
      aria-valuetext={@now}
      min={playback.first_minute}
      max={playback.last_minute}
      step="0.25"
      value={playback.minute}
      on.input={playback.stop_at(value)}
    />
    <time class="now">{@now}</time>
  </div>
}

view Timeline(who: Size, slip: Slip, times: Timetable) {
  live percent_a_minute = 100.0 / F64(times.all_in(:sweep, :base) - times.begins())
  live place = whereabouts(slip, times, playback.minute)

  <div class="timeline" style.--own={crew.color(who)}>
    <span class="bib">"{who + 1}"</span>
    <b><CrewName name={desk.names[who]}/></b>
    <div class="bars" id="bars-{who + 1}" aria-hidden="true">
      for lap in Lap.all {
        descent = slip.descent(lap) else continue
        for run in descent.legs.filter_map(leg => leg.run) {
          <span
            title={run.label}
            style.left="{F64(times.all_in(lap, run.top) - times.begins()) * @percent_a_minute}%"
            style.width="{F64(run.minutes) * @percent_a_minute}%"
          ></span>
        }
      }
      <i style.left="{(playback.minute - F64(times.begins())) * @percent_a_minute}%"></i>
    </div>
    <small class="doing" class.waiting={@place is :waiting(_, _)}><Doing place={@place}/></small>
  </div>
}

view Doing(place: Whereabouts) {
  match place {
    :skiing(:early, run) => "Skiing {run.label} early"
    :skiing(:sweep, run) => "Sweeping {run.label}"
    :waiting(:base, people) => "At Base, with {people.size} to come"
    :waiting(junction, people) => {
      "Waiting at {junction.label} for " <CrewNames names={desk.names} people={people}/>
    }
    :riding(lift) => "Riding the {lift.label}"
    :holding(junction) => "Holding at {junction.label}"
    :ready(junction) => "Ready at {junction.label}"
    :done => "Down"
  }
}
