// What the leader is told of a lift that has no way down. Each test starts from the sample plan.
import test_tabs { css, open_tab }
import ../driving {
  add_early_laps, cover_for_two, flip_run, rope_off_raven_knob, take_off, toggle_on_the_map,
}
import ../reading { chain, early_chain, early_lap_lines, keep_off_lines, no_open_way, verdict }

with test_tabs

fn keep_off(lift: Str) -> Text {
  "Keep guests off the {lift}. Every way down from it is closed or roped."
}

test "a ready sheet keeps guests off a lift whose runs are all closed, until one is opened" {
  tab = open_tab("/")
  expect keep_off_lines(tab).is_empty()
  tab.click("Take Finn off the sweep")
  toggle_on_the_map(tab, ["Sundog", "Snowshoe"])
  expect chain(tab, 1) == ["Skyline", "Sundog", "Snowshoe", "Meadow"]
  for run in ["High Road", "Larch Glade", "Tea Road"] { flip_run(tab, run) }
  expect verdict(tab) == "Ready to print" and keep_off_lines(tab) == [keep_off("Larch T-bar")]
  flip_run(tab, "Tea Road")
  expect verdict(tab) == "1 run unswept" and keep_off_lines(tab).is_empty()
}

test "guests are kept off a lift whose one open run ends in ropes" {
  tab = open_tab("/")
  flip_run(tab, "High Road")
  take_off(tab, ["Anouk", "Bashir", "Finn"])
  tab.click("Edit Esme’s route")
  toggle_on_the_map(tab, ["Headwall", "The Gully", "Home Run"])
  expect chain(tab, 3) == chain(tab, 1)

  tab.click("Add an early lap for Esme")
  toggle_on_the_map(tab, ["Skyline", "Sundog"])
  add_early_laps(tab, ["Dmitri", "Cleo"])
  toggle_on_the_map(tab, ["Larch Glade", "Meadow"])
  expect early_chain(tab, 1) == ["Larch Glade", "Meadow"]
  expect early_chain(tab, 2) == ["Wingtip", "Lantern", "Main Street"]
  expect early_chain(tab, 3) == ["Skyline", "Sundog", "Snowshoe", "Meadow"]
  expect tab.texts(css(".early .lift")) == ["Larch T-bar", "Raven Chair", "Summit Chair"]
  expect verdict(tab) == "1 run unswept" and keep_off_lines(tab) == [keep_off("Larch T-bar")]
  expect not early_lap_lines(tab).any(line => line.starts_with("Shut"))
  flip_run(tab, "Cutoff")
  expect verdict(tab) == "2 runs unswept" and keep_off_lines(tab).is_empty()
}

test "each lift with no way down has a line, between those on stranded runs and the faults" {
  tab = open_tab("/")
  for run in ["Main Street", "Meadow", "Home Run"] { flip_run(tab, run) }
  expect keep_off_lines(tab) == ["Summit Chair", "Raven Chair", "Larch T-bar"].map(keep_off)
  expect tab.count(css(".stranded + .keep-off + .faults")) == 1
  flip_run(tab, "Last Light")
  expect keep_off_lines(tab) == [keep_off("Larch T-bar")]
}

test "a lift that has a Shut line gets no other" {
  tab = open_tab("/")
  cover_for_two(tab)
  expect early_lap_lines(tab).has("Shut the Larch T-bar to guests by 15:25.")
  expect keep_off_lines(tab).is_empty()
}

test "one lift can be shut while guests are kept off another" {
  tab = open_tab("/")
  rope_off_raven_knob(tab)
  lines: List<Text> = [
    "Early lap: Bashir and Cleo, 15:28 to 15:48",
    "Roped: Cornice 15:28, Wingtip 15:33, Ore Chute 15:33, Lantern 15:37 and Prospector 15:39",
    "Shut the Raven Chair to guests by 15:24.",
    "Radio Bashir, Cleo and Finn when the early lap is down.",
  ]
  expect verdict(tab) == "Ready to print" and early_lap_lines(tab) == lines

  for run in ["Larch Glade", "Tea Road"] { flip_run(tab, run) }
  expect verdict(tab) == "2 closed runs in use" and early_lap_lines(tab) == lines
  expect no_open_way(tab) == ["No open way to the base from High Road.", "Close it, or open a way."]
  expect keep_off_lines(tab) == [keep_off("Larch T-bar")]
}
