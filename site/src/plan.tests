test "namesakes who swap routes are both stamped" {
  var yesterday = Plan.sample()
  name = each("Sam", "")
  yesterday.crew[0].name = name
  yesterday.crew[1].name = name
  expect not yesterday.stamps(yesterday).has(true)

  var today = copy yesterday
  today.crew.swap(0, 1)
  expect today.stamps(yesterday) == [true, true, false, false, false, false]
}

test "whoever is taken off, nobody who's given a colleague's route goes unstamped" {
  routes = Plan.sample().crew.map(it => it.route)
  names = List.filled_by(4, _ => each("Sam", "", "Al", "Sam (2)"))
  crew = List.filled_by(4, who => Patroller { name: names[who], route: routes[who] })
  yesterday = Plan { ..Plan.sample(), crew }
  for absent in 0..4 {
    for who in 0..3 {
      for colleague in crew {
        var today = copy yesterday
        _ = today.crew.remove(absent)
        is_new = replace(edit today.crew[who].route, colleague.route) != colleague.route
        name = today.crew[who].name
        if is_new {
          expect today.stamps(yesterday)[who]
        } else if name != "" and crew.count(it => it.name == name) == 1 {
          expect not today.stamps(yesterday)[who]
        }
      }
    }
  }
}

test "an early lap that's added, changed or removed stamps just its owner's slip" {
  laps: List<Route?> = [none, Route(:summit_chair), Route(:larch_tow), Route(:larch_tow, [:meadow])]
  (before, after) = (each(0..4), each(0..4))
  var yesterday = Plan.sample(), today = Plan.sample()
  yesterday.crew[1].early_lap = laps[before]
  today.crew[1].early_lap = laps[after]
  expect today.stamps(yesterday) == [false, before != after, false, false, false, false]
}
