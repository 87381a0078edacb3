// One patroller's slip, which has to make sense once it's torn off and in a pocket.
import icons { Icon }
import locale
import ../crew_names { CrewName, CrewNames }
import ../form_facts { FormFacts }
import ../mountain { Run }
import ../plan { Lap, Plan }
import ../route { Leg }
import ../slip { Descent, Slip, Stop }
import ../words { run_names }

// A Letter page has room for about 54 lines of stops and legs. This leaves some for long names.
const lines_in_a_column = 45

// This counts a lap's heading too.
const lines_for_the_hold = 4

pub view TearOff(facts: FormFacts, who: Size, slip: Slip) {
  (plan, roped) = (facts.plan, facts.sheet.roped)

  <section
    class="slip"
    class.two-laps={slip.early is not none}
    class.crowded={is_crowded(plan, slip, roped)}
    id="slip-{who + 1}"
  >
    <span class="scissors"><Icon name={icons.scissors}/></span>
    <header>
      <span class="slip-number">"{who + 1}"</span>
      <h3><CrewName name={facts.names[who]}/></h3>
      if facts.stamps[who] { <span class="stamp">"New route"</span> }
    </header>
    <div class="laps">
      for lap in Lap.all {
        descent = slip.descent(lap) else continue
        <div class="lap-{lap.name}">
          if slip.early is not none { <h4>{heading(lap)}</h4> }
          <p class="ride">
            <span>"Ride " <b>{descent.lift.label}</b></span> <small>"Initials"</small>
          </p>
          <ol>
            if lap == :sweep and slip.holds {
              <li class="hold">
                <p>"Hold until the leader radios that the early lap is down."</p>
              </li>
            }
            for at, stop in descent.stops key at {
              <StopLine names={facts.names} due={facts.due(lap, stop.junction)} stop={stop}/>
              if descent.legs.get(at) is some(leg) {
                <LegLines lap={lap} leg={leg} closed={plan.closed} roped={roped}/>
              }
            }
          </ol>
        </div>
      }
    </div>
    <footer>
      <span>"Go by sight, not by the clock."</span> <span>{locale.date(facts.day)}</span>
    </footer>
  </section>
}

table heading(lap: Lap) -> Str {
  :early => "First: early lap"
  :sweep => "Then: sweep"
}

// Warnings, ropes and the hold can make a narrow slip taller than the page, and then it would be
// printed in two parts. With no warnings and no early lap, slips keep their plain shape.
fn is_crowded(plan: Plan, slip: Slip, roped: [Run]) -> Bool {
  has_warnings = slip.sweep.stops.any(it => it.may_not_come.size + it.unswept_above.size > 0)
  room = lines_in_a_column - if slip.holds { lines_for_the_hold } else { 0 }
  (has_warnings or plan.has_early_lap())
    and Lap.all.any(lap => slip.descent(lap) is some(descent) and lines_of(descent, roped) > room)
}

fn lines_of(descent: Descent, roped: [Run]) -> Int {
  ropes = descent.legs.count(leg => leg.run is some(run) and roped.has(run))
  descent.stops.sum(estimated_lines) + 2 * ropes
}

// A junction and its leg take three lines, and a list has about three names to a line.
fn estimated_lines(stop: Stop) -> Int {
  waits = if stop.junction == :base { stop.waits_for.size / 3 } else { stop.waits_for.size }
  warnings = [stop.may_not_come.size, stop.unswept_above.size].filter(names => names > 0)
  3 + waits + warnings.sum(names => 2 + names / 3)
}

view StopLine(names: [Text], due: Text?, stop: Stop) {
  <li class="stop" class.wait={not stop.waits_for.is_empty()}>
    if due is some(clock) { <time>{clock}</time> }
    <p class="place">
      if not stop.waits_for.is_empty() { <strong>"Wait"</strong> " " }
      {stop.junction.label}
    </p>
    // The whole crew meets at the base, where the runs that they come by no longer matter.
    if stop.junction == :base and not stop.waits_for.is_empty() {
      <p class="awaited">
        "for " <b><CrewNames names={names} people={stop.waits_for.map(it => it.who)}/></b>
      </p>
    } else {
      for arrival in stop.waits_for key arrival.who {
        <p class="awaited">
          "for " <b><CrewName name={names[arrival.who]}/></b> " off {arrival.run.label}"
        </p>
      }
    }
    if not stop.may_not_come.is_empty() {
      <p class="caution">
        <CrewNames names={names} people={stop.may_not_come}/> " may not get here. Radio the leader."
      </p>
    }
    if not stop.unswept_above.is_empty() {
      <p class="caution">"Unswept above: {run_names(stop.unswept_above)}"</p>
    }
  </li>
}

view LegLines(lap: Lap, leg: Leg, closed: [Run], roped: [Run]) {
  if leg.run is some(run) and roped.has(run) {
    <li class="rope"><p>"Rope off {run.label}"</p><span class="initials"></span></li>
  }
  match leg.run {
    some(run) if not closed.has(run) => <li class="leg">
      <span class="grade" role="img" aria-label={run.grade.label}>{run.grade.symbol}</span>
      if lap == :early and not roped.has(run) {
        <p>"{run.label} (stays open)"</p>
      } else {
        <p>{run.label}</p>
        <span class="initials"></span>
      }
    </li>
    some(run) => <li class="leg broken"><p><b>"Closed:"</b> " " <s>{run.label}</s></p></li>
    none => <li class="leg broken"><p><b>"Gap:"</b> " no run to {leg.to.label}"</p></li>
  }
}
