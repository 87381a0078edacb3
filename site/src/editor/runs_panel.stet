// A switch for each run, to open or close it.
import ../crew_names { CrewNames }
import ../desk
import ../mountain { Grade, Run }
import ../plan { Lap }
import ./grade_mark { GradeMark }

pub view RunsPanel() {
  <p class="hint">"Switch on each run that guests could be on, here or by a click on the map."</p>
  <ul class="run-switches">
    for run in Run.all.sorted_by(it => it.label) { <RunSwitch run={run}/> }
  </ul>
  <ul class="grades" aria-label="Grades">
    for grade in Grade.all { <li><GradeMark grade={grade}/>{grade.label}</li> }
  </ul>
}

view RunSwitch(run: Run) {
  live is_open = desk.plan.is_open(run)
  live is_roped = desk.plan.is_roped(run)

  // An early lap doesn't sweep a run that stays open.
  live laps: List<Lap> = if @is_open and not @is_roped { [:sweep] } else { Lap.all }
  live sweepers = desk.plan.sweepers(@laps, run)

  <li>
    <label>
      <input
        type="checkbox"
        role="switch"
        aria-label="{run.label} is open"
        checked={@is_open}
        on.change={desk.change(it => it.set_open(run, checked))}
      />
      <span>
        <b><GradeMark grade={run.grade}/>{run.label}</b>
        match (@is_open, @sweepers.is_empty()) {
          (true, false) if @is_roped => <small>
            "Roped by " <CrewNames names={desk.names} people={@sweepers}/>
          </small>
          (true, false) => <small><CrewNames names={desk.names} people={@sweepers}/></small>
          (true, true) => <small class="trouble">"Unswept"</small>
          (false, true) => <small>"Closed"</small>
          (false, false) => <small class="trouble">
            "Closed: reroute " <CrewNames names={desk.names} people={@sweepers}/>
          </small>
        }
      </span>
    </label>
  </li>
}
