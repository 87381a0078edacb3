import test_tabs { css, open_tab }
import ./driving { flip_run, toggle_on_the_map }
import ./reading { chain, early_lap_lines, faults, slip_lines, slip_names, unswept, verdict }

with test_tabs

test "the page opens on yesterday's plan, with a slip for each patroller" {
  tab = open_tab("/")
  expect slip_names(tab) == ["Anouk", "Bashir", "Cleo", "Dmitri", "Esme", "Finn"]
  expect tab.texts(css(".roll li"))
    == ["1 Anouk", "2 Bashir", "3 Cleo", "4 Dmitri", "5 Esme", "6 Finn"]
  expect tab.texts(css(".closed-runs dd")) == ["Keyhole, Last Light and Cutoff"]
  expect tab.is_visible("Every open run is on a slip (16 of 19 are open).")
  expect unswept(tab).is_empty() and faults(tab).is_empty()
}

test "README.md's example runs as it's shown" {
  tab = open_tab("/")
  expect verdict(tab) == "Ready to print"
  flip_run(tab, "Keyhole")
  expect verdict(tab) == "1 run unswept"

  tab.click("Add a patroller")
  tab.type("Name of patroller 7", "Greta")
  expect chain(tab, 7) == ["Gap: Summit to Base"]
  tab.click("Fill Greta’s gap from Summit")
  tab.click(css(".offer b", text: "Fill the whole gap"))
  expect chain(tab, 7) == ["Skyline", "Keyhole", "Lantern", "Main Street"]
  expect slip_lines(tab, 3)[2..5]
    == ["Wait Bowl Floor", "for Esme off Wingtip", "for Greta off Keyhole"]

  tab.click("Take Finn off the sweep")
  expect unswept(tab) == ["Tea Road", "Snowshoe"]
  tab.click("Add an early lap for Anouk")
  expect verdict(tab) == "Ready to print"
  expect early_lap_lines(tab) == [
    "Early lap: Anouk, 15:31 to 15:48",
    "Roped: Tea Road 15:31 and Snowshoe 15:37",
    "Radio Anouk, Bashir, Esme and Greta when the early lap is down.",
  ]

  tab.click("Rehearse")
  tab.click("Play")
  expect tab.is_visible("Pause") and tab.count(css(".patroller")) == 6
  tab.click("Print")
}

test "a slip says where to stop and whom to wait for, with a box to initial for each run" {
  tab = open_tab("/")
  expect tab.texts(css("#slip-5 .ride b")) == ["Raven Chair"]
  expect slip_lines(tab, 5) == [
    "Wait Raven Knob",
    "for Dmitri off Cornice",
    "Wingtip",
    "Wait Bowl Floor",
    "for Cleo off Headwall",
    "Lantern",
    "Wait Midway Hut",
    "for Bashir off Sundog",
    "for Finn off Tea Road",
    "Main Street",
    "Wait Base",
    "for Anouk, Bashir, Cleo, Dmitri and Finn",
  ]
  expect tab.count(css("#slip-5 .initials")) == 3
  expect slip_lines(tab, 4)[..5] == ["Summit", "Cornice", "Raven Knob", "Ore Chute", "Old Mine"]
}

test "every part of the page tells namesakes apart in the same way" {
  tab = open_tab("/")
  for who, name in ["Patroller 2", "", "Sam", "Sam", "Sam (3)"] {
    tab.type("Name of patroller {who + 1}", name)
  }

  expect slip_names(tab)
    == ["Patroller 2 (1)", "Patroller 2", "Sam (3)", "Sam (4)", "Sam (3) (5)", "Finn"]
  expect tab.texts(css(".roll li"))[1..3] == ["2 Patroller 2", "3 Sam (3)"]
  expect tab.texts(css("#slip-6 .awaited")) == [
    "for Patroller 2 (1) off High Road",
    "for Patroller 2 off Sundog",
    "for Sam (3) (5) off Lantern",
    "for Patroller 2 (1) off Larch Glade",
    "for Patroller 2 (1), Patroller 2, Sam (3), Sam (4) and Sam (3) (5)",
  ]
  tab.click("Remove Cornice from Sam (4)’s route")
  expect faults(tab) == ["Sam (4) has a gap from Summit to Raven Knob."]
}

test "the times follow the start, past midnight too, and go while a route has a gap" {
  tab = open_tab("/")
  expect tab.texts(css("#slip-5 time")) == ["16:05", "16:09", "16:15", "16:26"]
  tab.type("Sweep starts", "23:50")
  tab.press("enter")
  expect tab.texts(css("#slip-5 time")) == ["23:55", "23:59", "00:05", "00:16"]
  expect tab.texts(css(".facts dd"))[1..3] == ["23:50", "00:16"]
  tab.click("Remove Meadow from Finn’s route")
  expect tab.count(css(".slip time")) == 0 and tab.texts(css(".facts dd"))[2] == "–"
}

test "the page fits a phone, even with a long name" {
  tab = open_tab("/")
  tab.resize(360, 740)
  tab.type("Name of patroller 1", "W".repeat(30))
  for step in ["Open or close runs", "Rehearse", "Edit routes"] {
    tab.click(step)
    expect not tab.overflows_horizontally(css("html"))
  }
}

test "a slip with two laps fits the form at any width" {
  tab = open_tab("/")
  tab.click("Add an early lap for Anouk")
  for width in [360, 479, 480, 1000] {
    tab.resize(width, 740)
    expect not tab.overflows_horizontally(css("html, .form, .slips, .slip"))
  }
}

test "on a desk, notices keep clear of the form and the list of routes" {
  tab = open_tab("/")
  tab.type("Name of patroller 1", "W".repeat(30))
  toggle_on_the_map(tab, ["Ore Chute"])
  for width in [1000, 1366, 2200] {
    tab.resize(width, 768)
    notice = tab.bounding_box(css(".toast"))
    expect notice.x >= 0.0 and notice.x + notice.width <= tab.bounding_box(css(".tray")).x
    expect notice.y + notice.height <= tab.bounding_box(css(".steps")).y
  }
}
