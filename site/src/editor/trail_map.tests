import test_tabs { css, open_tab }
import ../reading { chain, unswept }

with test_tabs

test "a click opens or closes a run, while that tab is showing" {
  tab = open_tab("/")
  tab.click("Open or close runs")
  tab.click("Cutoff on the map")
  tab.press_in("Sundog on the map", "enter")
  expect tab.texts(css(".piste.unswept .run-name")) == ["Cutoff"] and unswept(tab) == ["Cutoff"]
  expect tab.texts(css(".piste.closed .run-name")) == ["Sundog", "Keyhole", "Last Light"]
}

test "clicks reroute the chosen patroller, but not onto a closed run" {
  tab = open_tab("/")
  tab.click("Edit Esme’s route")
  tab.click("Cutoff on the map")
  expect tab.is_visible("Cutoff is closed. Open it first.")
  tab.click("Main Street on the map")
  expect chain(tab, 5) == ["Wingtip", "Lantern", "Gap: Midway Hut to Base"]
  tab.click("Meadow on the map")
  tab.click("Snowshoe on the map")
  expect chain(tab, 5) == ["Wingtip", "Lantern", "Snowshoe", "Meadow"]
}

test "the map picks out the chosen patroller's runs and waits" {
  tab = open_tab("/")
  tab.click("Edit Dmitri’s route")
  expect tab.texts(css(".has-wait .place")) == ["Creek Bridge", "Base"]
  expect tab.count(css(".track")) == 20 and tab.count(css(".track.chosen")) == 4
  ore_chute = css(`.track.chosen[d^="M655.0,150.0"][d$="760.0,305.0"]`)
  expect tab.count(ore_chute) == 1
}

test "the choice stays with its patroller when another is taken off" {
  tab = open_tab("/")
  tab.click("Edit Dmitri’s route")
  tab.click("Take Anouk off the sweep")
  expect tab.texts(css(".hint b")) == ["Dmitri’s"]
}

test "a run above a patroller's lift moves them to the summit, and the page says so" {
  tab = open_tab("/")
  tab.click("Edit Finn’s route")
  tab.click("High Road on the map")
  expect chain(tab, 6)[..3] == ["Gap: Summit to The Saddle", "High Road", "Tea Road"]
  expect tab.is_visible("Finn now rides the Summit Chair.")
}

test "a click near the top of Skyline closes Skyline, and not the run beside it" {
  tab = open_tab("/")
  tab.click("Open or close runs")
  tab.point_at(css(".map"), 433.0, 67.0)
  tab.pointer_down()
  tab.pointer_up()
  expect tab.texts(css(".closed-runs dd")) == ["Skyline, Keyhole, Last Light and Cutoff"]
}
