// Whose slips have the hold, and whom the leader radios. Each test starts from the sample plan.
import test_tabs { css, open_tab }
import ../driving {
  add_early_laps, cover_for_finn, flip_run, pick_lift, rope_off_cutoff, toggle_on_the_map,
}
import ../reading { chain, early_chain, early_lap_lines, holding, radio, slip_warnings, stamped }

with test_tabs

test "the hold is for the early lap's owner and those who share its runs, and stamps nobody" {
  tab = open_tab("/")
  rope_off_cutoff(tab)
  expect early_chain(tab, 6) == ["Tea Road", "Cutoff", "Home Run"]
  expect holding(tab) == ["Cleo", "Dmitri", "Finn"] and stamped(tab) == ["Finn"]
  expect early_lap_lines(tab) == [
    "Early lap: Finn, 15:39 to 15:54",
    "Roped: Cutoff 15:45",
    "Radio Cleo, Dmitri and Finn when the early lap is down.",
  ]
}

test "an edit to a sweep route brings the hold, with no times too, and an undo takes it away" {
  tab = open_tab("/")
  rope_off_cutoff(tab)
  form = tab.texts(css(".form"))
  tab.click("Edit Bashir’s route")
  toggle_on_the_map(tab, ["Cutoff"])
  expect chain(tab, 2) == ["Skyline", "Sundog", "Cutoff", "Gap: Creek Bridge to Base"]
  expect holding(tab) == ["Bashir", "Cleo", "Dmitri", "Finn"]
  expect early_lap_lines(tab) == ["Early lap: Finn", radio("Bashir, Cleo, Dmitri and Finn")]
  tab.click("Undo")
  expect tab.texts(css(".form")) == form
}

test "a closed run is still shared, and someone with no hold is still warned" {
  tab = open_tab("/")
  rope_off_cutoff(tab)
  lines = early_lap_lines(tab)
  flip_run(tab, "Home Run")
  expect holding(tab) == ["Cleo", "Dmitri", "Finn"] and early_lap_lines(tab) == lines
  expect slip_warnings(tab).has(("Anouk", "Larch Top", "Finn may not get here. Radio the leader."))

  // With Cutoff closed too nothing is roped, so Home Run alone holds Cleo and Dmitri.
  flip_run(tab, "Cutoff")
  expect holding(tab) == ["Cleo", "Dmitri", "Finn"]
}

test "each early lap holds its owner and those who share its runs" {
  tab = open_tab("/")
  flip_run(tab, "Cutoff")
  add_early_laps(tab, ["Anouk"])
  expect early_chain(tab, 1) == ["Tea Road", "Cutoff", "Home Run"]
  expect early_lap_lines(tab)[2..] == [radio("Anouk, Cleo, Dmitri and Finn")]
  add_early_laps(tab, ["Esme"])
  expect early_chain(tab, 5) == ["Tea Road", "Main Street"]
  expect holding(tab) == ["Anouk", "Bashir", "Cleo", "Dmitri", "Esme", "Finn"]
  expect early_lap_lines(tab)[2..] == [radio("Anouk, Bashir, Cleo, Dmitri, Esme and Finn")]
  expect stamped(tab) == ["Anouk", "Esme"]
}

test "the leader's line names people as their slips are headed" {
  tab = open_tab("/")
  tab.click("Add an early lap for Esme")
  expect early_lap_lines(tab) == ["Early lap: Esme, 15:38 to 15:51", radio("Bashir, Esme and Finn")]
  tab.type("Name of patroller 2", "Finn")
  expect early_lap_lines(tab)[1..] == [radio("Finn (2), Esme and Finn (6)")]
}

test "a gap isn't a shared run, and an early lap with no runs holds only its owner" {
  tab = open_tab("/")
  sample = tab.texts(css(".form"))
  tab.click("Add an early lap for Esme")
  tab.press_in("Remove Tea Road from Esme’s early lap", "enter")
  expect holding(tab) == ["Bashir", "Esme"]
  tab.press_in("Remove Main Street from Esme’s early lap", "enter")
  expect holding(tab) == ["Esme"] and early_lap_lines(tab) == ["Early lap: Esme", radio("Esme")]
  tab.press_in("Remove Esme’s early lap", "enter")
  expect tab.texts(css(".form")) == sample
  expect holding(tab).is_empty() and early_lap_lines(tab).is_empty()
}

test "whoever leaves the foot of a roped run holds, though they share no run with the early lap" {
  tab = open_tab("/")

  // Tea Road is roped, and ends at Midway Hut, where Bashir and Esme take Main Street.
  cover_for_finn(tab)
  expect holding(tab) == ["Anouk", "Bashir", "Esme"]

  // Bashir still leaves Midway Hut, across a gap, until he no longer comes down to it.
  tab.press_in("Remove Main Street from Bashir’s route", "enter")
  expect holding(tab) == ["Anouk", "Bashir", "Esme"]
  tab.press_in("Remove Sundog from Bashir’s route", "enter")
  expect holding(tab) == ["Anouk", "Esme"]

  // A closed run isn't roped, and has no guests.
  flip_run(tab, "Tea Road")
  expect holding(tab) == ["Anouk"]
}

test "someone who starts at the foot of a roped run holds" {
  tab = open_tab("/")
  pick_lift(tab, "Anouk", "Larch T-bar")
  tab.click("Add an early lap for Cleo")
  expect early_chain(tab, 3) == ["Skyline", "High Road", "Tea Road", "Main Street"]
  expect holding(tab) == ["Anouk", "Bashir", "Cleo", "Esme", "Finn"]
}

test "a roped run that ends at the base holds nobody else" {
  tab = open_tab("/")
  flip_run(tab, "Last Light")
  tab.click("Add an early lap for Finn")
  expect early_chain(tab, 6) == ["Ore Chute", "Last Light"] and holding(tab) == ["Dmitri", "Finn"]
}
