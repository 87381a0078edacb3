import ./plan { Plan }
import ./route { Route }
import ./sheet { Sheet }

fn read_out(plan: Plan, owner: Size) -> List<Text> {
  slip = Sheet(plan).slips[owner].sweep
  var lines = List<Text>()
  for at, stop in slip.stops {
    lines.push(stop.junction.label + stop.waits_for.map(it => " +{plan.names()[it.who]}").join(""))
    leg = slip.legs.get(at) else break
    lines.push(if leg.run is some(run) { "ski {run.label}" } else { "gap" })
  }

  lines
}

test "a slip waits for everyone who comes down to a junction, and never for its owner" {
  expect read_out(Plan.sample(), 4) == [
    "Raven Knob +Dmitri",
    "ski Wingtip",
    "Bowl Floor +Cleo",
    "ski Lantern",
    "Midway Hut +Bashir +Finn",
    "ski Main Street",
    "Base +Anouk +Bashir +Cleo +Dmitri +Finn",
  ]
}

test "nobody waits for a colleague who only starts at the junction" {
  expect read_out(Plan.sample(), 3)[..3] == ["Summit", "ski Cornice", "Raven Knob"]
}

test "two who share a run wait for each other at its foot" {
  expect read_out(Plan.sample(), 0)[2] == "The Saddle +Bashir"
  expect read_out(Plan.sample(), 1)[2] == "The Saddle +Anouk"
}

test "a gap keeps its owner's waits, but nobody waits for a run that was removed" {
  var plan = Plan.sample()
  plan.crew[2].route.remove(:headwall)
  expect read_out(plan, 2)[..4] == ["Summit", "gap", "Bowl Floor +Esme", "ski The Gully"]
  expect read_out(plan, 4)[2] == "Bowl Floor"
}

test "an empty route is one gap from the lift to the base" {
  plan = Plan { ..Plan.sample(), crew: [Patroller { name: "", route: Route(:larch_tow) }] }
  expect read_out(plan, 0) == ["Larch Top", "gap", "Base"]
}
