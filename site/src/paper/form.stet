// The ruled form: the leader's part on top, and the tear-off slips below it.
import locale
import ../crew_names { CrewName, CrewNames }
import ../fault { Fault }
import ../form_facts { FormFacts }
import ../mountain { Lift, Run }
import ../plan { Plan }
import ../stranded { Stranded }
import ../words { in_a_list, run_names }
import ./tear_off { TearOff }

pub view Form(facts: FormFacts) {
  (plan, sheet) = (facts.plan, facts.sheet)

  <article class="form" aria-label="Sweep sheet">
    <header>
      <h2>"Closing sweep"</h2>
      <p>"{mountain.name} Ski Patrol" <br/> "Leader keeps this part"</p>
    </header>
    <dl class="facts">
      <div><dt>"Date"</dt><dd>{locale.date(facts.day)}</dd></div>
      <div><dt>"Start"</dt><dd>{facts.start()}</dd></div>
      <div><dt>"Due down"</dt><dd>{facts.due(:sweep, :base) else "–"}</dd></div>
      <div class="closed-runs">
        <dt>"Closed runs"</dt>
        <dd>
          if plan.closed.is_empty() { "None" } else { {run_names(plan.closed)} }
        </dd>
      </div>
      <div class="signature"><dt>"Hill clear, signed"</dt><dd></dd></div>
    </dl>
    <UnsweptBox plan={plan} unswept={sheet.unswept}/>
    if not sheet.stranded.runs().is_empty() { <NoOpenWay stranded={sheet.stranded}/> }
    if not sheet.lifts.to_keep_off.is_empty() { <KeepOff lifts={sheet.lifts.to_keep_off}/> }
    if not sheet.faults.is_empty() { <Faults names={facts.names} faults={sheet.faults}/> }
    if plan.has_early_lap() { <EarlyLap facts={facts}/> }
    if not plan.crew.is_empty() { <Roll names={facts.names}/> }
    <div class="slips">
      for who, slip in sheet.slips key who { <TearOff facts={facts} who={who} slip={slip}/> }
    </div>
  </article>
}

view UnsweptBox(plan: Plan, unswept: [Run]) {
  live open_count = Run.all.count(run => plan.is_open(run))

  <section class="unswept" class.has-runs={not unswept.is_empty()}>
    if unswept.is_empty() {
      <h3>"Unswept: none"</h3>
      <p>"Every open run is on a slip ({@open_count} of {Run.all.size} are open)."</p>
    } else {
      <h3>"Unswept: {unswept.size.with_noun("open run", "open runs")} on nobody’s slip"</h3>
      <ul>
        for run in unswept {
          <li><b>{run.label}</b> " " <span>"{run.top.label} to {run.bottom.label}"</span></li>
        }
      </ul>
    }
  </section>
}

view NoOpenWay(stranded: Stranded) {
  <section class="stranded">
    if not stranded.no_way_in.is_empty() {
      <p>"No open way from a lift to " <b>{run_names(stranded.no_way_in)}</b> "."</p>
    }
    if not stranded.no_way_out.is_empty() {
      <p>"No open way to the base from " <b>{run_names(stranded.no_way_out)}</b> "."</p>
    }
    <p>
      if stranded.runs().size == 1 {
        "Close it, or open a way."
      } else {
        "Close them, or open a way."
      }
    </p>
  </section>
}

view KeepOff(lifts: [Lift]) {
  <section class="keep-off">
    for lift in lifts {
      <p>
        <b>"Keep guests off the {lift.label}."</b> " Every way down from it is closed or roped."
      </p>
    }
  </section>
}

view Faults(names: [Text], faults: [Fault]) {
  <section class="faults">
    <h3>"Mend before the sweep"</h3>
    <ul>
      for at, fault in faults key at {
        <li>
          if fault.lap == :early { "Early lap: " }
          <CrewName name={names[fault.who]}/>
          if fault.leg.run is some(run) {
            " is sent down {run.label}, which is closed."
          } else {
            " has a gap from {fault.leg.from.label} to {fault.leg.to.label}."
          }
        </li>
      }
    </ul>
  </section>
}

view EarlyLap(facts: FormFacts) {
  sheet = facts.sheet

  <section class="early-lap">
    <p>
      <b>"Early lap:"</b> " " <CrewNames names={facts.names} people={facts.plan.early_skiers()}/>
      if (facts.early_start(), facts.due(:early, :base)) is (some(from), some(to)) {
        ", {from} to {to}"
      }
    </p>
    if not sheet.roped.is_empty() {
      <p><b>"Roped:"</b> " {in_a_list(sheet.roped.map(run => rope_words(facts, run)))}"</p>
    }
    for lift in sheet.lifts.to_shut {
      <p><b>"Shut the {lift.label} to guests {deadline_words(facts, lift)}."</b></p>
    }
    <p>
      "Radio " <b><CrewNames names={facts.names} people={sheet.to_radio}/></b>
      " when the early lap is down."
    </p>
  </section>
}

fn rope_words(facts: FormFacts, run: Run) -> Text {
  if facts.due(:early, run.top) is some(due) { "{run.label} {due}" } else { run.label }
}

fn deadline_words(facts: FormFacts, lift: Lift) -> Text {
  if facts.shut_by(lift) is some(deadline) { "by {deadline}" } else { "early" }
}

view Roll(names: [Text]) {
  <section class="roll">
    <h3>"Back at base: initial here"</h3>
    <ul>
      for who, name in names key who { <li>"{who + 1} " <CrewName name={name}/></li> }
    </ul>
  </section>
}
