import test_tabs { css, open_tab }
import ../driving { cover_for_finn, flip_run, pick_lift, take_off, toggle_on_the_map }
import ../reading {
  chain, early_chain, faults, slip_legs, slip_lines, slip_names, unswept, verdict,
}

with test_tabs

test "removing a run flags the gap, and leaves the other runs as they were" {
  tab = open_tab("/")
  tab.click("Remove High Road from Anouk’s route")
  expect chain(tab, 1) == ["Skyline", "Gap: The Saddle to Larch Top", "Larch Glade", "Meadow"]
  expect slip_legs(tab, 1) == ["Skyline", "Gap: no run to Larch Top", "Larch Glade", "Meadow"]
  expect faults(tab) == ["Anouk has a gap from The Saddle to Larch Top."]
  expect unswept(tab) == ["High Road"] and verdict(tab) == "1 run unswept, 1 gap"
  expect slip_lines(tab, 6)[..4] == [
    "Larch Top",
    "Anouk may not get here. Radio the leader.",
    "Unswept above: High Road",
    "Tea Road",
  ]

  tab.click("Fill Anouk’s gap from The Saddle")
  expect tab.texts(css(".offer b")) == ["High Road", "Sundog"]
  expect tab.texts(css(".offer:has(em) b")) == ["High Road"]
  expect tab.texts(css(".offer small"))
    == ["to Larch Top", "to Midway Hut, in place of Larch Glade"]
  tab.click(css(".offer b", text: "High Road"))
  expect slip_lines(tab, 6)[..2] == ["Wait Larch Top", "for Anouk off High Road"]
  expect verdict(tab) == "Ready to print"
}

test "a gap is flagged even if a colleague still sweeps the run that was removed" {
  tab = open_tab("/")
  expect verdict(tab) == "Ready to print" and not tab.is_visible(css(".verdict.trouble"))
  tab.click("Remove Meadow from Finn’s route")
  expect unswept(tab).is_empty() and faults(tab) == ["Finn has a gap from Beaver Pond to Base."]
  expect tab.texts(css(".verdict.trouble")) == ["1 gap"]
}

test "swapping a run says what came off the route" {
  tab = open_tab("/")
  tab.click("Swap High Road on Anouk’s route")
  tab.click(css(".offer b", text: "Sundog"))
  expect chain(tab, 1) == ["Skyline", "Sundog", "Gap: Midway Hut to Beaver Pond", "Meadow"]
  expect tab.is_visible("High Road and Larch Glade came off Anouk’s route.")
}

test "a run's menu offers only the open runs from its top, and says so if there are none" {
  tab = open_tab("/")
  tab.click("Swap Prospector on Dmitri’s route")
  expect tab.texts(css(".menu-note")) == ["No other way down from Old Mine is open."]
  expect tab.count(css(".offer")) == 0
  tab.press("escape")

  flip_run(tab, "Last Light")
  tab.click("Swap Prospector on Dmitri’s route")
  expect tab.texts(css(".menu-note")) == ["From Old Mine, take"]
  expect tab.texts(css(".offer b, .offer em, .offer small"))
    == ["Last Light", "unswept", "to Base, in place of Prospector and Home Run"]
}

test "a new patroller can be sent down the unswept runs in one step" {
  tab = open_tab("/")
  flip_run(tab, "Keyhole")
  flip_run(tab, "Cutoff")
  tab.click("Add a patroller")
  expect tab.is_focused("Name of patroller 7") and slip_names(tab)[6] == "Patroller 7"
  tab.type("Name of patroller 7", "Greta")
  tab.click("Fill Greta’s gap from Summit")
  tab.click(css(".offer b", text: "Fill the whole gap"))
  expect slip_legs(tab, 7) == ["Skyline", "Keyhole", "Lantern", "Cutoff", "Home Run"]
  expect slip_lines(tab, 3).has("for Greta off Keyhole") and verdict(tab) == "Ready to print"
}

test "a gap that no open run crosses says so" {
  tab = open_tab("/")
  flip_run(tab, "Prospector")
  tab.click("Remove Prospector from Dmitri’s route")
  tab.click("Fill Dmitri’s gap from Old Mine")
  expect tab.is_visible("No open runs lead on to Creek Bridge.") and tab.count(css(".offer")) == 0
}

test "a lower lift drops the runs above it, and a higher one leaves a gap" {
  tab = open_tab("/")
  pick_lift(tab, "Dmitri", "Raven Chair")
  expect chain(tab, 4) == ["Ore Chute", "Prospector", "Home Run"] and unswept(tab) == ["Cornice"]
  expect tab.is_visible("Cornice came off Dmitri’s route.")
  pick_lift(tab, "Dmitri", "Summit Chair")
  expect faults(tab) == ["Dmitri has a gap from Summit to Raven Knob."]
}

test "the runs of patrollers who are taken off go into the unswept box" {
  tab = open_tab("/")
  tab.click("Take Cleo off the sweep")
  expect unswept(tab) == ["Headwall", "The Gully"] and not tab.has_text(css(".form"), "Cleo")
  for name in slip_names(tab) { tab.click("Take {name} off the sweep") }
  expect unswept(tab).size == 16 and slip_names(tab).is_empty()
}

test "with everyone taken off, the form has no slips, and the map asks for a patroller" {
  tab = open_tab("/")
  take_off(tab, ["Anouk", "Bashir", "Cleo", "Dmitri", "Esme", "Finn"])
  expect tab.is_visible("Finn is off the sweep.")
  expect tab.texts(css(".hint")) == ["Nobody is on the sweep yet."]
  expect verdict(tab) == "16 runs unswept" and tab.texts(css(".facts dd"))[2] == "–"
  expect tab.count(css(".slip, .roll")) == 0

  form = tab.texts(css(".form"))
  tab.click("Skyline on the map")
  expect tab.is_visible("Add a patroller first.") and tab.texts(css(".form")) == form
}

test "a name stops at 30 letters, in its field and on its slip" {
  tab = open_tab("/")
  tab.press_in("Name of patroller 1", "ctrl+a")
  for letter in "abcdefghijklmnopqrstuvwxyzabcdefg".chars { tab.press("{letter}") }
  expect tab.value("Name of patroller 1") == "abcdefghijklmnopqrstuvwxyzabcd"
  expect slip_names(tab)[0] == "abcdefghijklmnopqrstuvwxyzabcd"
}

test "a start time that's cleared leaves the last one on the sheet" {
  tab = open_tab("/")
  tab.type("Sweep starts", "")
  tab.click("Edit Cleo’s route")
  expect tab.texts(css(".facts dd"))[1] == "16:00" and tab.value("Sweep starts") == "16:00"
}

test "the arrow keys can pass one lift on the way to another, and lose no run by it" {
  tab = open_tab("/")
  tab.focus("Anouk’s lift")
  for key in ["down", "down", "down", "enter"] { tab.press(key) }
  expect tab.texts(css("#slip-1 .ride b")) == ["Larch T-bar"]
  expect chain(tab, 1) == ["Larch Glade", "Meadow"]
}

test "looking through the rows by keyboard changes neither the plan nor who's picked" {
  set_time_limit(3m)
  tab = open_tab("/")
  tab.click("Edit Cleo’s route")
  form = tab.texts(css(".form"))
  (step, end) = each(("tab", "Add a patroller"), ("shift+tab", "Edit Anouk’s route"))
  for _ in 0..80 {
    if tab.is_focused(end) { break }
    for key in ["down", "down", "up", "escape", step] { tab.press(key) }
    expect tab.texts(css(".form")) == form
    expect tab.texts(css(".hint b")) == ["Cleo’s"]
  }

  expect tab.is_focused(end)
}

test "a patroller is picked by a click in their row, or by an edit to it from the keyboard" {
  tab = open_tab("/")
  tab.click("Name of patroller 2")
  expect tab.texts(css(".hint b")) == ["Bashir’s"]
  tab.press_in("Remove Headwall from Cleo’s route", "enter")
  expect tab.texts(css(".hint b")) == ["Cleo’s"]
  tab.press_in("Name of patroller 4", "x")
  expect tab.texts(css(".chosen .bib")) == ["4"]
  tab.press_in("Swap Wingtip on Esme’s route", "down")
  tab.press("enter")
  expect tab.texts(css(".hint b")) == ["Esme’s"]
  tab.focus("Anouk’s lift")
  for key in ["down", "down", "enter"] { tab.press(key) }
  expect tab.texts(css(".hint b")) == ["Anouk’s"]
}

test "an early lap is edited in all the same ways, and neither lap's edits reach the other" {
  tab = open_tab("/")
  sweep = chain(tab, 1)
  cover_for_finn(tab)
  expect early_chain(tab, 1) == ["Tea Road", "Snowshoe", "Meadow"]
  expect tab.texts(css(".early .lift")) == ["Larch T-bar"]
  expect not tab.is_visible("Add an early lap for Anouk")

  tab.click("Swap Snowshoe on Anouk’s early lap")
  tab.click(css(".offer b", text: "Main Street"))
  expect tab.is_visible("Snowshoe and Meadow came off Anouk’s early lap.")
  tab.click("High Road on the map")
  expect tab.is_visible("Anouk now rides the Summit Chair to the early lap.")
  pick_lift(tab, "Anouk", "Raven Chair", lap: :early)
  tab.click("Fill Anouk’s early gap from Raven Knob")
  tab.click(css(".offer b", text: "Fill the whole gap"))
  tab.click("Remove Lantern from Anouk’s early lap")
  early = early_chain(tab, 1)
  expect early == ["Wingtip", "Gap: Bowl Floor to Midway Hut", "Main Street"]
  expect chain(tab, 1) == sweep

  pick_lift(tab, "Anouk", "Larch T-bar")
  tab.click("Main Street on the map")
  expect chain(tab, 1) == ["Gap: Larch Top to Midway Hut", "Main Street"]
  expect early_chain(tab, 1) == early
}

test "the page says which lap the map edits, which is the sweep once the early lap has gone" {
  tab = open_tab("/")
  tab.double_click("Add an early lap for Cleo")
  expect tab.texts(css(".hint b")) == ["Cleo’s early lap"]
  tab.click("Edit Cleo’s route")
  expect tab.texts(css(".hint b")) == ["Cleo’s sweep"] and tab.count(css(".lap.early.chosen")) == 0
  tab.press_in("Edit Cleo’s early lap", "enter")
  expect tab.count(css(".lap.early.chosen")) == 1 and tab.count(css(".lap.sweep.chosen")) == 0
  expect tab.texts(css(".piste[aria-pressed=true] .run-name")) == ["Tea Road", "Main Street"]

  tab.click(each("Undo", "Remove Cleo’s early lap"))
  expect tab.texts(css(".hint b")) == ["Cleo’s"]
  toggle_on_the_map(tab, ["Home Run"])
  expect chain(tab, 3) == ["Headwall", "The Gully", "Gap: Creek Bridge to Base"]
}

test "Tab reaches the button that takes a patroller off, after the rest of their row" {
  tab = open_tab("/")
  tab.press_in("Add an early lap for Cleo", "tab")
  expect tab.is_focused("Take Cleo off the sweep")
}
