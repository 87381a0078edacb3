// The ruled form: the leader's part on top, and the tear-off slips below it.
import locale
import time { Date }
import ../crew_names { CrewNames }
import ../fault { Fault }
import ../mountain { Lift, Run }
import ../plan { Plan }
import ../sheet { Sheet }
import ../stranded { Stranded }
import ../timetable { Timetable }
import ../words { clock_time, in_a_list, run_names }
import ./tear_off { TearOff }

pub view Form(plan: Plan, yesterday: Plan, sheet: Sheet, day: Date) {
  live names = plan.names()
  live stamps = plan.stamps(yesterday)
  live times = Timetable.of(plan)

  <article class="form" aria-label="Sweep sheet">
    <header>
      <h2>"Closing sweep"</h2>
      <p>"{mountain.name} Ski Patrol" <br/> "Leader keeps this part"</p>
    </header>
    <dl class="facts">
      <div><dt>"Date"</dt><dd>{locale.date(day)}</dd></div>
      <div><dt>"Start"</dt><dd>{clock_time(plan, 0)}</dd></div>
      <div>
        <dt>"Due down"</dt>
        <dd>{@times.map(it => clock_time(plan, it.all_in(:sweep, :base))) else "–"}</dd>
      </div>
      <div class="closed-runs">
        <dt>"Closed runs"</dt>
        <dd>
          if plan.closed.is_empty() { "None" } else { {run_names(plan.closed)} }
        </dd>
      </div>
      <div class="signature"><dt>"Hill clear, signed"</dt><dd></dd></div>
    </dl>
    <UnsweptBox plan={plan} unswept={sheet.unswept}/>
    if not sheet.stranded.runs().is_empty() { <NoOpenWay stranded={sheet.stranded}/> }
    if not sheet.lifts.to_keep_off.is_empty() { <KeepOff lifts={sheet.lifts.to_keep_off}/> }
    if not sheet.faults.is_empty() { <Faults names={@names} faults={sheet.faults}/> }
    if plan.has_early_lap() {
      <EarlyLap plan={plan} sheet={sheet} names={@names} times={@times}/>
    }
    if not plan.crew.is_empty() { <Roll names={@names}/> }
    <div class="slips">
      for who, slip in sheet.slips key who {
        <TearOff
          plan={plan}
          names={@names}
          who={who}
          slip={slip}
          roped={sheet.roped}
          times={@times}
          day={day}
          is_new={@stamps[who]}
        />
      }
    </div>
  </article>
}

view UnsweptBox(plan: Plan, unswept: [Run]) {
  live open_count = Run.all.count(run => plan.is_open(run))

  <section class="unswept" class.has-runs={not unswept.is_empty()}>
    if unswept.is_empty() {
      <h3>"Unswept: none"</h3>
      <p>"Every open run is on a slip ({@open_count} of {Run.all.size} are open)."</p>
    } else {
      <h3>"Unswept: {unswept.size.with_noun("open run", "open runs")} on nobody’s slip"</h3>
      <ul>
        for run in unswept {
          <li><b>{run.label}</b> " " <span>"{run.top.label} to {run.bottom.label}"</span></li>
        }
      </ul>
    }
  </section>
}

view NoOpenWay(stranded: Stranded) {
  <section class="stranded">
    if not stranded.no_way_in.is_empty() {
      <p>"No open way from a lift to " <b>{run_names(stranded.no_way_in)}</b> "."</p>
    }
    if not stranded.no_way_out.is_empty() {
      <p>"No open way to the base from " <b>{run_names(stranded.no_way_out)}</b> "."</p>
    }
    <p>
      if stranded.runs().size == 1 {
        "Close it, or open a way."
      } else {
        "Close them, or open a way."
      }
    </p>
  </section>
}

view KeepOff(lifts: [Lift]) {
  <section class="keep-off">
    for lift in lifts {
      <p>
        <b>"Keep guests off the {lift.label}."</b> " Every way down from it is closed or roped."
      </p>
    }
  </section>
}

view Faults(names: [Text], faults: [Fault]) {
  <section class="faults">
    <h3>"Mend before the sweep"</h3>
    <ul>
      for at, fault in faults key at {
        <li>
          if fault.lap == :early { "Early lap: " }
          <bdi>{names[fault.who]}</bdi>
          if fault.leg.run is some(run) {
            " is sent down {run.label}, which is closed."
          } else {
            " has a gap from {fault.leg.from.label} to {fault.leg.to.label}."
          }
        </li>
      }
    </ul>
  </section>
}

view EarlyLap(plan: Plan, sheet: Sheet, names: [Text], times: Timetable?) {
  everyone = List.filled_by(plan.crew.size, who => Size(who))
  people = everyone.filter(who => plan.crew[who].early_lap is not none)
  ropes = sheet.roped.map(run => match times {
    some(due) => "{run.label} {clock_time(plan, due.all_in(:early, run.top))}"
    none => "{run.label}"
  })

  <section class="early-lap">
    <p>
      <b>"Early lap:"</b> " " <CrewNames names={names} people={people}/>
      if times is some(due) {
        ", {clock_time(plan, due.begins())} to {clock_time(plan, due.all_in(:early, :base))}"
      }
    </p>
    if not ropes.is_empty() { <p><b>"Roped:"</b> " {in_a_list(ropes)}"</p> }
    for lift in sheet.lifts.to_shut {
      deadline =
        times.map(due => "by {clock_time(plan, due.all_in(:early, lift.top) - lift.minutes)}")
      <p><b>"Shut the {lift.label} to guests {deadline else "early"}."</b></p>
    }
    <p>
      "Radio " <b><CrewNames names={names} people={sheet.to_radio}/></b>
      " when the early lap is down."
    </p>
  </section>
}

view Roll(names: [Text]) {
  <section class="roll">
    <h3>"Back at base: initial here"</h3>
    <ul>
      for who, name in names key who { <li>"{who + 1} " <bdi>{name}</bdi></li> }
    </ul>
  </section>
}
