// What the form says of an early lap. Each test starts from the sample plan.
import test_tabs { css, open_tab, wait }
import ../driving { cover_for_finn, cover_for_two, flip_run, rope_off_keyhole }
import ../reading {
  early_chain, early_lap_lines, faults, holding, lap_lines, radio, slip_warnings, stamped, unswept,
  verdict,
}

with test_tabs

const hold = "Hold until the leader radios that the early lap is down."

test "a gap on an early lap is a fault, and is above all of its owner's sweep stops" {
  tab = open_tab("/")
  cover_for_finn(tab)
  tab.click("Remove Snowshoe from Anouk’s early lap")
  expect early_chain(tab, 1) == ["Tea Road", "Gap: Midway Hut to Beaver Pond", "Meadow"]
  expect faults(tab) == ["Early lap: Anouk has a gap from Midway Hut to Beaver Pond."]
  expect verdict(tab) == "1 run unswept, 1 gap"
  expect early_lap_lines(tab)
    == ["Early lap: Anouk", "Roped: Tea Road", radio("Anouk, Bashir and Esme")]
  expect tab.count(css(".slip time")) == 0 and tab.texts(css(".facts dd"))[2] == "–"

  at_the_pond: (Text, Text, Text) = ("Anouk", "Beaver Pond", "Unswept above: Snowshoe")
  expect slip_warnings(tab).filter(it => it.0 == "Anouk") == [at_the_pond, at_the_pond]

  warned = slip_warnings(tab).filter(it => it.2 == "Anouk may not get here. Radio the leader.")
  expect warned.map(it => "{it.0}, {it.1}") == [
    "Bashir, Summit", "Bashir, The Saddle", "Bashir, Base", "Cleo, Summit", "Cleo, Base",
    "Dmitri, Summit", "Dmitri, Base", "Esme, Base",
  ]
}

test "early faults are listed first, and a closed run that's on both laps is counted once" {
  tab = open_tab("/")
  cover_for_finn(tab)
  for run in ["Tea Road", "Meadow"] { flip_run(tab, run) }
  expect verdict(tab) == "2 closed runs in use"
  expect faults(tab) == [
    "Early lap: Anouk is sent down Tea Road, which is closed.",
    "Early lap: Anouk is sent down Meadow, which is closed.",
    "Anouk is sent down Meadow, which is closed.",
  ]
  expect early_lap_lines(tab)
    == ["Early lap: Anouk, 15:31 to 15:48", "Roped: Snowshoe 15:37", radio("Anouk")]
  expect tab.count(css(".faults + .early-lap")) == 1
}

test "the leader is told who skis early and when each rope goes up, before midnight too" {
  tab = open_tab("/")
  expect early_lap_lines(tab).is_empty()
  cover_for_finn(tab)
  expect verdict(tab) == "Ready to print" and tab.texts(css(".facts dd"))[2] == "16:24"
  expect early_lap_lines(tab) == [
    "Early lap: Anouk, 15:31 to 15:48",
    "Roped: Tea Road 15:31 and Snowshoe 15:37",
    radio("Anouk, Bashir and Esme"),
  ]
  tab.type("Sweep starts", "00:10")
  tab.press("enter")
  expect early_lap_lines(tab)[0] == "Early lap: Anouk, 23:41 to 23:58"
}

test "a lift is shut while it has open runs and all of them are roped" {
  tab = open_tab("/")
  cover_for_two(tab)
  expect early_lap_lines(tab) == [
    "Early lap: Bashir and Esme, 15:22 to 15:48",
    "Roped: High Road 15:26, Larch Glade 15:31, Tea Road 15:31, Snowshoe 15:37 and Meadow 15:42",
    "Shut the Larch T-bar to guests by 15:25.",
    radio("Bashir and Esme"),
  ]

  tab.click("Remove Larch Glade from Esme’s early lap")
  expect early_lap_lines(tab)[2..] == [radio("Bashir and Esme")]
  flip_run(tab, "Larch Glade")
  expect early_lap_lines(tab)[2..]
    == ["Shut the Larch T-bar to guests early.", radio("Bashir and Esme")]
  flip_run(tab, "Tea Road")
  expect early_lap_lines(tab)[2..] == [radio("Bashir and Esme")]
}

test "a run is roped once it's off every sweep route, and a gap there takes the early times too" {
  tab = open_tab("/")
  rope_off_keyhole(tab)
  expect early_lap_lines(tab) == [
    "Early lap: Finn, 15:32 to 15:54",
    "Roped: Keyhole 15:36",
    radio("Anouk, Bashir, Cleo, Esme and Finn"),
  ]
  tab.click("Remove Lantern from Esme’s route")
  expect early_chain(tab, 6) == ["Skyline", "Keyhole", "Lantern", "Main Street"]
  expect verdict(tab) == "1 gap" and tab.count(css(".slip time")) == 0
  expect early_lap_lines(tab) == [
    "Early lap: Finn",
    "Roped: Keyhole and Lantern",
    radio("Anouk, Bashir, Cleo, Esme and Finn"),
  ]
  expect tab.texts(css("#slip-6 .rope")) == ["Rope off Keyhole", "Rope off Lantern"]
}

test "an early lap that ropes nothing has no line on ropes" {
  tab = open_tab("/")
  tab.click("Add an early lap for Esme")
  expect early_lap_lines(tab) == ["Early lap: Esme, 15:38 to 15:51", radio("Bashir, Esme and Finn")]
}

test "a slip has the early lap first, with a box for each rope, and the hold before the sweep" {
  tab = open_tab("/")
  cover_for_finn(tab)
  expect tab.texts(css(".slip h4")) == ["First: early lap", "Then: sweep"]
  expect lap_lines(tab, 1, :early) == [
    "Larch T-bar", "15:31", "Larch Top", "Rope off Tea Road", "Tea Road", "15:37", "Midway Hut",
    "Rope off Snowshoe", "Snowshoe", "15:42", "Beaver Pond", "Meadow (stays open)", "15:48", "Base",
  ]
  expect tab.texts(css(".lap-early li:has(.initials) p"))
    == ["Rope off Tea Road", "Tea Road", "Rope off Snowshoe", "Snowshoe"]
  expect lap_lines(tab, 1, :sweep)[..4] == ["Summit Chair", hold, "16:00", "Summit"]
  expect tab.texts(css("#slip-1 .lap-sweep li:has(.initials) p"))
    == ["Skyline", "High Road", "Larch Glade", "Meadow"]
  expect stamped(tab) == ["Anouk"] and tab.count(css(".lap-sweep li:first-child", text: hold)) == 3
  expect holding(tab) == ["Anouk", "Bashir", "Esme"]
  expect lap_lines(tab, 2, :sweep)[10..13]
    == ["Wait Midway Hut", "for Esme off Lantern", "Main Street"]
}

test "two on the early lap wait for each other, and both rope off a run that they share" {
  tab = open_tab("/")
  cover_for_two(tab)
  expect lap_lines(tab, 1, :early) == [
    "Summit Chair",
    "15:22",
    "Summit",
    "Skyline (stays open)",
    "15:26",
    "The Saddle",
    "Rope off High Road",
    "High Road",
    "15:31",
    "Larch Top",
    "Rope off Tea Road",
    "Tea Road",
    "15:37",
    "Midway Hut",
    "Rope off Snowshoe",
    "Snowshoe",
    "15:42",
    "Wait Beaver Pond",
    "for Esme off Larch Glade",
    "Rope off Meadow",
    "Meadow",
    "15:48",
    "Wait Base",
    "for Esme",
  ]
  expect lap_lines(tab, 4, :early) == [
    "Larch T-bar",
    "15:31",
    "Wait Larch Top",
    "for Bashir off High Road",
    "Rope off Larch Glade",
    "Larch Glade",
    "15:42",
    "Wait Beaver Pond",
    "for Bashir off Snowshoe",
    "Rope off Meadow",
    "Meadow",
    "15:48",
    "Wait Base",
    "for Bashir",
  ]
}

test "an early lap adds only the hold to each sweep" {
  tab = open_tab("/")
  sample = List.filled_by(6, who => lap_lines(tab, who + 1, :sweep))
  rope_off_keyhole(tab)
  for who, lines in sample {
    expect lap_lines(tab, who + 1, :sweep).filter(line => line != hold) == lines
  }

  expect tab.texts(css(".lap-early .leg p"))
    == ["Skyline (stays open)", "Keyhole", "Lantern (stays open)", "Main Street (stays open)"]
}

test "an early lap is undone, saved and carried to tomorrow, and goes with its owner" {
  tab = open_tab("/")
  cover_for_finn(tab)
  form = tab.texts(css(".form"))
  tab.click("Remove Anouk’s early lap")
  expect unswept(tab) == ["Tea Road", "Snowshoe"]
  expect stamped(tab).is_empty() and not tab.is_visible(hold)
  tab.click("Undo")
  tab.reload()
  expect tab.texts(css(".form")) == form

  wait(24h)
  expect early_chain(tab, 1) == ["Tea Road", "Snowshoe", "Meadow"] and stamped(tab).is_empty()
  tab.click("Remove Anouk’s early lap")
  expect stamped(tab) == ["Anouk"]
  tab.click("Undo")
  tab.click("Take Anouk off the sweep")
  expect unswept(tab) == ["High Road", "Larch Glade", "Tea Road", "Snowshoe", "Meadow"]
  expect early_lap_lines(tab).is_empty() and not tab.is_visible(hold)
}
