import test_tabs { css, open_tab }
import ../driving { cover_for_finn }
import ../reading { faults, slip_legs, unswept, verdict }

with test_tabs

test "a run that's opened goes into the unswept box, and leaves it when it's closed again" {
  tab = open_tab("/")
  tab.click("Open or close runs")
  tab.click("Keyhole is open")
  expect tab.texts(css(".form .unswept li")) == ["Keyhole The Saddle to Bowl Floor"]
  expect tab.texts(css(".run-switches .trouble")) == ["Unswept"]
  expect tab.texts(css(".closed-runs dd")) == ["Last Light and Cutoff"]
  expect verdict(tab) == "1 run unswept"
  tab.click("Keyhole is open")
  expect unswept(tab).is_empty() and verdict(tab) == "Ready to print"
}

test "a run that's closed stays on its routes, and is flagged there" {
  tab = open_tab("/")
  tab.click("Open or close runs")
  tab.click("Skyline is open")
  expect slip_legs(tab, 2) == ["Closed: Skyline", "Sundog", "Main Street"]
  expect faults(tab) == [
    "Anouk is sent down Skyline, which is closed.",
    "Bashir is sent down Skyline, which is closed.",
  ]
  expect tab.is_visible("Closed: reroute Anouk and Bashir")
  expect verdict(tab) == "1 closed run in use"
}

test "what each grade's mark means can be read without a mouse" {
  tab = open_tab("/")
  tab.click("Open or close runs")
  expect tab.texts(css(".grades li")) == ["●Easy", "■Intermediate", "◆Expert"]
}

test "a run says who ropes it, and who has it on either lap once it's closed" {
  tab = open_tab("/")
  cover_for_finn(tab)
  tab.click("Add an early lap for Cleo")
  tab.click("Open or close runs")
  expect tab.is_visible("Roped by Anouk and Cleo") and tab.is_visible("Bashir and Esme")
  expect tab.count(css(".run-switches .trouble")) == 0
  for run in ["Main Street", "Meadow", "Snowshoe"] { tab.click("{run} is open") }
  expect tab.texts(css(".run-switches .trouble"))
    == ["Closed: reroute Bashir, Cleo and Esme", "Closed: reroute Anouk", "Closed: reroute Anouk"]
}
