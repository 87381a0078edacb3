// What the form says of trouble on the hill. Each test starts from the sample plan.
import test_tabs { open_tab }
import ../reading { flip_run, slip_lines, slip_warnings }

with test_tabs

test "the sample has no warnings" { expect slip_warnings(open_tab("/")).is_empty() }

test "an unswept run is named at its foot, after the waits, and nowhere else" {
  tab = open_tab("/")
  flip_run(tab, "Keyhole")
  expect slip_warnings(tab) == [
    ("Cleo", "Bowl Floor", "Unswept above: Keyhole"),
    ("Esme", "Bowl Floor", "Unswept above: Keyhole"),
  ]
  expect slip_lines(tab, 3)[2..6]
    == ["Wait Bowl Floor", "for Esme off Wingtip", "Unswept above: Keyhole", "The Gully"]
}

test "unswept runs that end at one junction share a line, at the base too" {
  tab = open_tab("/")
  flip_run(tab, "Last Light")
  for name in ["Anouk", "Finn"] { tab.press_in("Take {name} off the sweep", "enter") }
  expect slip_lines(tab, 1).last() == "Unswept above: Last Light and Meadow"
}
