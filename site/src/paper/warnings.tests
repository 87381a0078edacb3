// What the form says of trouble on the hill. Each test starts from the sample plan.
import test_tabs { css, open_tab }
import ../driving { flip_run, take_off }
import ../reading { no_open_way, slip_lines, slip_warnings, unswept, verdict }

with test_tabs

fn warning_of(names: Str) -> Text { "{names} may not get here. Radio the leader." }

test "the sample has no warnings" {
  tab = open_tab("/")
  expect slip_warnings(tab).is_empty() and not tab.is_visible(css(".stranded"))
}

test "an unswept run is named at its foot, after the waits, and nowhere else" {
  tab = open_tab("/")
  flip_run(tab, "Keyhole")
  expect slip_warnings(tab) == [
    ("Cleo", "Bowl Floor", "Unswept above: Keyhole"),
    ("Esme", "Bowl Floor", "Unswept above: Keyhole"),
  ]
  expect slip_lines(tab, 3)[2..6]
    == ["Wait Bowl Floor", "for Esme off Wingtip", "Unswept above: Keyhole", "The Gully"]
  expect no_open_way(tab).is_empty()
}

test "unswept runs that end at one junction share a line, at the base too" {
  tab = open_tab("/")
  flip_run(tab, "Last Light")
  take_off(tab, ["Anouk", "Finn"])
  expect slip_lines(tab, 1).last() == "Unswept above: Last Light and Meadow"
}

test "a colleague's closed run is warned of below it, and is still waited for" {
  tab = open_tab("/")
  flip_run(tab, "Prospector")
  expect slip_lines(tab, 3)[5..8] == [
    "Wait Creek Bridge",
    "for Dmitri off Prospector",
    "Dmitri may not get here. Radio the leader.",
  ]

  // Esme meets him above Prospector, and Cleo isn't warned of though she waits for him.
  expect slip_warnings(tab) == [
    ("Anouk", "Base", warning_of("Dmitri")),
    ("Bashir", "Base", warning_of("Dmitri")),
    ("Cleo", "Creek Bridge", warning_of("Dmitri")),
    ("Cleo", "Base", warning_of("Dmitri")),
    ("Esme", "Base", warning_of("Dmitri")),
    ("Finn", "Base", warning_of("Dmitri")),
  ]
  expect verdict(tab) == "1 closed run in use"
}

test "a colleague who arrives across a gap is warned of, and isn't waited for" {
  tab = open_tab("/")
  tab.click("Remove Meadow from Finn’s route")
  expect slip_warnings(tab) == [
    ("Anouk", "Base", warning_of("Finn")),
    ("Bashir", "Base", warning_of("Finn")),
    ("Cleo", "Base", warning_of("Finn")),
    ("Dmitri", "Base", warning_of("Finn")),
    ("Esme", "Base", warning_of("Finn")),
  ]
  waits_at_base = tab.texts(css(".stop:last-child .awaited"))
  expect waits_at_base.size == 6 and not waits_at_base.any(line => line.contains("Finn"))
  expect slip_lines(tab, 1)[7..10] == ["Wait Beaver Pond", "for Finn off Snowshoe", "Meadow"]
}

test "a first stop can have both warnings, and isn't marked as a wait for them" {
  tab = open_tab("/")
  tab.click("Remove Cornice from Dmitri’s route")
  expect slip_lines(tab, 5)[..4]
    == ["Raven Knob", warning_of("Dmitri"), "Unswept above: Cornice", "Wingtip"]
  expect tab.count(css("#slip-5 .wait:first-child")) == 0
  expect slip_lines(tab, 4)[2..5] == ["Raven Knob", "Unswept above: Cornice", "Ore Chute"]
  expect slip_lines(tab, 3)[5..8]
    == ["Wait Creek Bridge", "for Dmitri off Prospector", warning_of("Dmitri")]
}

test "colleagues in trouble share a line, which never names the slip's owner" {
  tab = open_tab("/")
  flip_run(tab, "Skyline")
  expect slip_warnings(tab) == [
    ("Anouk", "The Saddle", warning_of("Bashir")),
    ("Anouk", "Base", warning_of("Bashir")),
    ("Bashir", "The Saddle", warning_of("Anouk")),
    ("Bashir", "Base", warning_of("Anouk")),
    ("Cleo", "Base", warning_of("Anouk and Bashir")),
    ("Dmitri", "Base", warning_of("Anouk and Bashir")),
    ("Esme", "Midway Hut", warning_of("Bashir")),
    ("Esme", "Base", warning_of("Anouk and Bashir")),
    ("Finn", "Larch Top", warning_of("Anouk")),
    ("Finn", "Midway Hut", warning_of("Bashir")),
    ("Finn", "Beaver Pond", warning_of("Anouk")),
    ("Finn", "Base", warning_of("Anouk and Bashir")),
  ]
}

test "a warning has the names that head the slips, in the crew's order and once each" {
  tab = open_tab("/")
  for who, name in ["Sam", "", "Sam", " Al  B "] { tab.type("Name of patroller {who + 1}", name) }
  for run in ["Prospector", "Cornice", "Skyline"] { flip_run(tab, run) }
  expect slip_lines(tab, 3).last() == warning_of("Sam (1), Patroller 2 and Al B")
}

test "the leader is told of a run with no way out, until she closes it or opens one" {
  tab = open_tab("/")
  flip_run(tab, "Prospector")
  expect no_open_way(tab) == ["No open way to the base from Ore Chute.", "Close it, or open a way."]
  flip_run(tab, each("Ore Chute", "Last Light"))
  expect no_open_way(tab).is_empty()
}

test "the leader is told of runs with no way in, whether or not they're on a route" {
  tab = open_tab("/")
  flip_run(tab, "Skyline")
  if each(false, true) {
    tab.click("Remove Sundog from Bashir’s route")
    expect unswept(tab) == ["Sundog"]
  }

  expect no_open_way(tab)
    == ["No open way from a lift to High Road and Sundog.", "Close them, or open a way."]
}

test "a run can be in both of the leader's lines, and counts as one" {
  tab = open_tab("/")
  for run in ["Skyline", "Snowshoe", "Main Street"] { flip_run(tab, run) }
  expect no_open_way(tab) == [
    "No open way from a lift to High Road and Sundog.",
    "No open way to the base from Sundog, Lantern and Tea Road.",
    "Close them, or open a way.",
  ]

  for run in ["High Road", "Lantern", "Tea Road"] { flip_run(tab, run) }
  expect no_open_way(tab) == [
    "No open way from a lift to Sundog.",
    "No open way to the base from Sundog.",
    "Close it, or open a way.",
  ]
}

test "one run in each of the leader's lines makes two" {
  tab = open_tab("/")
  for run in ["Skyline", "High Road", "Prospector"] { flip_run(tab, run) }
  expect no_open_way(tab) == [
    "No open way from a lift to Sundog.",
    "No open way to the base from Ore Chute.",
    "Close them, or open a way.",
  ]
}
