import ./mountain { ways }
import ./plan { Patroller }
import ./route { Route }
import ./sheet { Sheet }

test "the sample's times, worked out by hand" {
  expect Timetable.of(Plan.sample())?.sweep == some([0, 4, 5, 9, 9, 11, 15, 20, 18, 26])
}

test "a plan with a gap, or with no crew, has no times" {
  var plan = Plan.sample()
  plan.crew[0].route.remove(:meadow)
  expect Timetable.of(plan) is none and Timetable.of(Plan { ..plan, crew: [] }) is none
}

// Plays the sweep a minute at a time, with people who know nothing but their slips. It gives the
// minute at which each of them set off down each of their runs.
fn act_out(sheet: Sheet) -> Map<(Size, Run), Int> {
  var set_off = Map<(Size, Run), Int>()
  for now in 0..60 {
    for who, slip in sheet.slips {
      for at, run in slip.sweep.legs.filter_map(leg => leg.run) {
        if is_down(set_off, who, run, now) { continue }
        may_go = slip.sweep.stops[at].waits_for.all(it => is_down(set_off, it.who, it.run, now))
        if may_go and not set_off.has((who, run)) { set_off[(who, run)] = now }
        break
      }
    }
  }

  set_off
}

fn is_down(set_off: Map<(Size, Run), Int>, who: Size, run: Run, now: Int) -> Bool {
  set_off.get((who, run)) is some(minute) and minute + run.minutes <= now
}

test "people who obey their slips keep to the timetable, and never get ahead of a run above" (
  first: (Lift, u8),
  others: List<(Lift, u8)>,
) {
  crew = ([first] + others).map(((lift, pick)) => {
    choices = ways(lift.top, :base)
    Patroller { name: "", route: Route(lift, choices[Int(pick) % choices.size]) }
  })

  plan = Plan { ..Plan.sample(), crew }
  timetable = Timetable.of(plan) else panic("these routes have no gaps")
  set_off = act_out(Sheet(plan))

  expect set_off.size == crew.sum(it => it.route.runs.size)
  for (_, run), minute in set_off {
    expect minute == timetable.all_in(:sweep, run.top)
    expect set_off.all((key, began) => key.1.bottom != run.top or began + key.1.minutes <= minute)
  }
}
