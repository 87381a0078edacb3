import test_tabs { css, open_tab }
import ../reading { faults, slip_legs, unswept, verdict }

with test_tabs

test "a run that's opened goes into the unswept box, and leaves it when it's closed again" {
  tab = open_tab("/")
  tab.click("Open or close runs")
  tab.click("Keyhole is open")
  expect tab.texts(css(".form .unswept li")) == ["Keyhole The Saddle to Bowl Floor"]
  expect tab.texts(css(".run-switches .trouble")) == ["Unswept"]
  expect tab.texts(css(".closed-runs dd")) == ["Last Light and Cutoff"]
  expect verdict(tab) == "1 run unswept"
  tab.click("Keyhole is open")
  expect unswept(tab).is_empty() and verdict(tab) == "Ready to print"
}

test "a run that's closed stays on its routes, and is flagged there" {
  tab = open_tab("/")
  tab.click("Open or close runs")
  tab.click("Skyline is open")
  expect slip_legs(tab, 2) == ["Closed: Skyline", "Sundog", "Main Street"]
  expect faults(tab) == [
    "Anouk is sent down Skyline, which is closed.",
    "Bashir is sent down Skyline, which is closed.",
  ]
  expect tab.is_visible("Closed: reroute Anouk and Bashir")
  expect verdict(tab) == "1 closed run in use"
}

test "what each grade's mark means can be read without a mouse" {
  tab = open_tab("/")
  tab.click("Open or close runs")
  expect tab.texts(css(".grades li")) == ["●Easy", "■Intermediate", "◆Expert"]
}
