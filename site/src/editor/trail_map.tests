import test_tabs { css, open_tab }
import ../driving { cover_for_two, toggle_on_the_map }
import ../reading { chain, unswept }

with test_tabs

test "a click opens or closes a run, while that tab is showing" {
  tab = open_tab("/")
  tab.click("Open or close runs")
  tab.click("Cutoff on the map")
  toggle_on_the_map(tab, ["Sundog"])
  expect tab.texts(css(".piste.unswept .run-name")) == ["Cutoff"] and unswept(tab) == ["Cutoff"]
  expect tab.texts(css(".piste.closed .run-name")) == ["Sundog", "Keyhole", "Last Light"]
}

test "clicks reroute the chosen patroller, but not onto a closed run" {
  tab = open_tab("/")
  tab.click("Edit Esme’s route")
  tab.click("Cutoff on the map")
  expect tab.is_visible("Cutoff is closed. Open it first.")
  tab.click("Main Street on the map")
  expect chain(tab, 5) == ["Wingtip", "Lantern", "Gap: Midway Hut to Base"]
  tab.click("Meadow on the map")
  tab.click("Snowshoe on the map")
  expect chain(tab, 5) == ["Wingtip", "Lantern", "Snowshoe", "Meadow"]
}

test "the map picks out the chosen patroller's runs and waits" {
  tab = open_tab("/")
  tab.click("Edit Dmitri’s route")
  expect tab.texts(css(".has-wait .place")) == ["Creek Bridge", "Base"]
  expect tab.count(css(".track")) == 20 and tab.count(css(".track.chosen")) == 4
  ore_chute = css(`.track.chosen[d^="M655.0,150.0"][d$="760.0,305.0"]`)
  expect tab.count(ore_chute) == 1
}

test "the choice stays with its patroller when another is taken off" {
  tab = open_tab("/")
  tab.click("Edit Dmitri’s route")
  tab.click("Take Anouk off the sweep")
  expect tab.texts(css(".hint b")) == ["Dmitri’s"]
}

test "a run above a patroller's lift moves them to the summit, and the page says so" {
  tab = open_tab("/")
  tab.click("Edit Finn’s route")
  tab.click("High Road on the map")
  expect chain(tab, 6)[..3] == ["Gap: Summit to The Saddle", "High Road", "Tea Road"]
  expect tab.is_visible("Finn now rides the Summit Chair.")
}

test "a click near the top of Skyline closes Skyline, and not the run beside it" {
  tab = open_tab("/")
  tab.click("Open or close runs")
  tab.point_at(css(".map"), 433.0, 67.0)
  tab.pointer_down()
  tab.pointer_up()
  expect tab.texts(css(".closed-runs dd")) == ["Skyline, Keyhole, Last Light and Cutoff"]
}

// A run's snow is 18 wide, so this allows a little more.
fn is_on_snow(point: terrain.Point, run: Run) -> Bool {
  line = List.filled_by(101, step => Curve(run).at(F64(step) / 100.0))
  line.any(it => terrain.distance(it, point) < 11.0)
}

test "wherever the map shows just one run's snow, the pointer finds that run" {
  set_time_limit(3m)
  tab = open_tab("/")
  for run in Run.all {
    shares = [0.05, 0.08, 0.11, 0.15, 0.2, 0.3, 0.5, 0.7, 0.8, 0.85, 0.89, 0.92, 0.95]
    points = shares.map(share => Curve(run).at(share))
    own = points.filter(point => Run.all.count(it => is_on_snow(point, it)) == 1)
    expect own.size >= 9
    for point in own {
      tab.point_at(css(".map"), point.x, point.y)
      expect tab.texts(css(".piste:hover .run-name")) == [run.label]
    }
  }
}

test "a click a little to the side of a run still finds it" {
  tab = open_tab("/")
  for run in Run.all {
    for aside in [-15.0, 15.0] {
      point = Curve(run, aside: aside).at(0.5)
      tab.point_at(css(".map"), point.x, point.y)
      expect tab.texts(css(".piste:hover .run-name")) == [run.label]
    }
  }
}

test "a double click puts a run on the route, and doesn't take it off again" {
  tab = open_tab("/")
  tab.double_click("Ore Chute on the map")
  expect chain(tab, 1) == ["Gap: Summit to Raven Knob", "Ore Chute", "Gap: Old Mine to Base"]
}

test "the patroller who's picked is still picked after Shift+Tab back to the map" {
  tab = open_tab("/")
  tab.press_in("Edit Cleo’s route", "enter")
  for _ in 0..40 {
    if not tab.is_focused("Home Run on the map") { tab.press("shift+tab") }
  }

  tab.press("enter")
  expect chain(tab, 1) == ["Skyline", "High Road", "Larch Glade", "Meadow"]
  expect chain(tab, 3) == ["Headwall", "The Gully", "Gap: Creek Bridge to Base"]
}

test "the map marks the roped runs, and shows the lap that it's editing, with that lap's waits" {
  tab = open_tab("/")
  expect tab.count(css(".map .rope, .caption")) == 0
  cover_for_two(tab)
  expect tab.texts(css(".piste.roped .run-name"))
    == ["High Road", "Larch Glade", "Tea Road", "Snowshoe", "Meadow"]
  expect tab.count(css(`[id^="rope-"]`)) == 5

  expect tab.texts(css(".caption")) == ["Editing the early lap"]
  expect tab.texts(css(".has-wait .place")) == ["Larch Top", "Beaver Pond", "Base"]
  expect tab.count(css(".track.chosen")) == 2 and tab.count(css(".track.chosen.early")) == 2

  tab.click("Edit Esme’s route")
  expect tab.texts(css(".caption")) == ["Editing the sweep"]
  expect tab.texts(css(".has-wait .place")) == ["Raven Knob", "Bowl Floor", "Midway Hut", "Base"]
  expect tab.count(css(".track.chosen")) == 3 and tab.count(css(".track.chosen.early")) == 0
}

test "on a phone, the map's labels are large enough to read, and stay on the map" {
  tab = open_tab("/")
  tab.resize(390, 800)
  map = tab.bounding_box(css(".map"))
  for box in tab.bounding_boxes(css(".map .place")) {
    expect box.height.round() >= 12.0 and box.x >= map.x and box.x + box.width <= map.x + map.width
  }

  // This is the run that's nearest to level.
  expect tab.bounding_box(css(".run-name", text: "Tea Road")).width >= 48.0
}
