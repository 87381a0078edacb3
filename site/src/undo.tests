// Undo and Redo, by their buttons and their keys.
import test_tabs { BrowserTab, css, open_tab, wait }
import ./driving { take_off }
import ./reading { slip_names, unswept }

with test_tabs

test "undo takes back one edit at a time, and a typed name all at once" {
  tab = open_tab("/")
  tab.click("Remove Sundog from Bashir’s route")
  for name in ["Z", "Zo", "Zoe"] { tab.type("Name of patroller 1", name) }
  tab.click("Undo")
  expect slip_names(tab)[0] == "Anouk" and unswept(tab) == ["Sundog"]
  tab.press("ctrl+z")
  expect unswept(tab).is_empty() and tab.is_disabled("Undo")
  tab.press("ctrl+shift+z")
  tab.click("Redo")
  expect slip_names(tab)[0] == "Zoe" and unswept(tab) == ["Sundog"]
}

test "undo brings back a name that was typed over on a later visit to its field" {
  tab = open_tab("/")
  tab.type("Name of patroller 1", "Greta")
  tab.click("Edit Cleo’s route")
  tab.type("Name of patroller 1", "x")
  tab.click("Undo")
  expect slip_names(tab)[0] == "Greta"
}

test "undo takes back a typed start time whole, and doesn't stop at a half-typed one" {
  tab = open_tab("/")
  tab.focus("Sweep starts")
  for digit in ["0", "3", "4", "5"] { tab.press(digit) }
  expect tab.texts(css(".facts dd"))[1] == "15:45"
  tab.click("Undo")
  expect tab.texts(css(".facts dd"))[1] == "16:00"
}

test "Ctrl+Z in a field takes back the last edit, and leaves a name that was typed before it" {
  tab = open_tab("/")
  tab.type("Name of patroller 2", "Greta")
  tab.click("Add a patroller")
  tab.press("ctrl+z")
  expect slip_names(tab) == ["Anouk", "Greta", "Cleo", "Dmitri", "Esme", "Finn"]
  tab.press("ctrl+z")
  expect slip_names(tab)[1] == "Bashir" and tab.value("Name of patroller 2") == "Bashir"
  tab.press("ctrl+shift+z")
  expect slip_names(tab)[1..] == ["Greta", "Cleo", "Dmitri", "Esme", "Finn"]
  tab.press("ctrl+shift+z")
  crew = slip_names(tab)
  expect crew[1..] == ["Greta", "Cleo", "Dmitri", "Esme", "Finn", "Patroller 7"]

  tab.focus("Sweep starts")
  for digit in ["0", "3", "4", "5"] { tab.press(digit) }
  expect tab.value("Sweep starts") == "15:45"
  tab.press("ctrl+z")
  expect tab.value("Sweep starts") == "16:00" and tab.texts(css(".facts dd"))[1] == "16:00"
  expect slip_names(tab) == crew
}

// The form, the fields, and whether there's more to undo or redo.
fn all_that_shows(tab: BrowserTab) -> List<Text> {
  fields = ["Name of patroller 1", "Name of patroller 2", "Sweep starts"]
  tab.texts(css(".form, .top-bar button:disabled"))
    + fields.filter(it => tab.is_visible(it)).map(it => tab.value(it))
}

test "wherever the cursor is, the keys for Undo and Redo do just what the buttons do" {
  set_time_limit(4m)
  (step, field, typed) = each(
    ("Edit routes", "Name of patroller 2", "Greta"),
    ("Edit routes", "Sweep starts", "15:45"),
    ("Open or close runs", "Name of patroller 2", "Greta"),
    ("Rehearse", "Sweep starts", "15:45"),
  )

  tab = open_tab("/")
  take_off(tab, ["Cleo", "Dmitri", "Esme", "Finn"])

  // Tab doesn't go on past a notice.
  wait(10s)
  tab.type("Name of patroller 1", "Hugo")
  tab.type(field, typed)
  tab.click(step)
  tab.click("Undo")
  undone = all_that_shows(tab)
  tab.click("Redo")
  redone = all_that_shows(tab)
  expect undone != redone

  // The map's other runs are like its last.
  tab.focus("Home Run on the map")
  for _ in 0..60 {
    if tab.is_focused("Print preview") { break }
    tab.press("ctrl+z")
    expect all_that_shows(tab) == undone
    tab.press("ctrl+shift+z")
    expect all_that_shows(tab) == redone
    tab.press("tab")
  }

  expect tab.is_focused("Print preview")
}
