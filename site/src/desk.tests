import test_tabs { BrowserTab, css, open_blank_tab, open_tab, wait }
import ./driving { flip_run, take_off }
import ./reading { chain, slip_lines, slip_names, stamped, unswept }

with test_tabs

test "undo takes back one edit at a time, and a typed name all at once" {
  tab = open_tab("/")
  tab.click("Remove Sundog from Bashir’s route")
  for name in ["Z", "Zo", "Zoe"] { tab.type("Name of patroller 1", name) }
  tab.click("Undo")
  expect slip_names(tab)[0] == "Anouk" and unswept(tab) == ["Sundog"]
  tab.press("ctrl+z")
  expect unswept(tab).is_empty() and tab.is_disabled("Undo")
  tab.press("ctrl+shift+z")
  tab.click("Redo")
  expect slip_names(tab)[0] == "Zoe" and unswept(tab) == ["Sundog"]
}

test "a plan outlasts a reload, gaps and all, and yesterday's is still there to go back to" {
  tab = open_tab("/")
  tab.click("Remove Sundog from Bashir’s route")
  tab.reload()
  expect chain(tab, 2) == ["Skyline", "Gap: The Saddle to Midway Hut", "Main Street"]
  expect tab.count(css(".stamp")) == 1 and tab.is_visible(css("#slip-2 .stamp"))
  tab.click("Back to yesterday’s plan")
  expect unswept(tab).is_empty() and tab.is_visible("This is yesterday’s plan")
  tab.click("Undo")
  expect unswept(tab) == ["Sundog"]
}

test "overnight, today's plan becomes yesterday's" {
  tab = open_tab("/")
  flip_run(tab, "Keyhole")
  expect tab.texts(css(".facts dd"))[0] == "Mar 1, 2027"
  wait(24h)
  expect tab.texts(css(".facts dd"))[0] == "Mar 2, 2027"
  flip_run(tab, "Cutoff")
  tab.click("Back to yesterday’s plan")
  expect unswept(tab) == ["Keyhole"]
}

test "the day changes at the hut's midnight, and not at Greenwich's" {
  tab = open_blank_tab()
  tab.set_time_zone("America/Vancouver")
  tab.visit("/")

  // It's 01:00 there, and Greenwich's day ends at 16:00, just as the sweep starts.
  tab.click("Remove Sundog from Bashir’s route")
  wait(16h)
  expect tab.texts(css(".facts dd"))[0] == "Mar 1, 2027" and stamped(tab) == ["Bashir"]
  wait(8h)
  expect tab.texts(css(".facts dd"))[0] == "Mar 2, 2027" and stamped(tab).is_empty()
}

test "a page that's opened days later starts from the last plan" {
  tab = open_tab("/")
  tab.click("Remove Sundog from Bashir’s route")
  tab.close()
  wait(72h)
  later = open_tab("/")
  expect unswept(later) == ["Sundog"] and later.is_visible("This is yesterday’s plan")
}

test "two tabs edit one plan, and neither can undo the other's work" {
  (first, second) = (open_tab("/"), open_tab("/"))
  flip_run(first, "Keyhole")
  flip_run(second, "Cutoff")
  expect unswept(first) == ["Keyhole", "Cutoff"] and first.is_disabled("Undo")
}

// As the page has always saved it, with a crew of one.
fn saved_logbook(runs: Str) -> Text {
  crew = `[{"name":"Greta","route":{"lift":"summit_chair","runs":[` + runs + `]}}]`
  saved_plan = `{"crew":` + crew + `,"closed":[],"start":"16:00:00"}`
  `{"plan":` + saved_plan + `,"earlier":` + saved_plan + `,"edited_on":"2027-02-28"}`
}

test "a plan that an earlier version saved is taken up, and doesn't come back over later edits" {
  tab = open_blank_tab()
  tab.store(:local, "logbook", saved_logbook(`"skyline","sundog"`))
  tab.visit("/")
  expect slip_names(tab) == ["Greta"] and tab.is_visible("This is yesterday’s plan")
  tab.click("Remove Sundog from Greta’s route")
  tab.reload()
  expect chain(tab, 1) == ["Skyline", "Gap: The Saddle to Base"]
  tab.click("Back to yesterday’s plan")
  expect chain(tab, 1) == ["Skyline", "Sundog", "Gap: Midway Hut to Base"]
}

test "a plan that was saved before there were early laps opens with none" {
  tab = open_tab("/")
  tab.store(:unsent, "logbook", saved_logbook(`"skyline","sundog","main_street"`))
  tab.reload()
  expect slip_lines(tab, 1) == [
    "Summit",
    "Skyline",
    "The Saddle",
    "Sundog",
    "Midway Hut",
    "Unswept above: Lantern and Tea Road",
    "Main Street",
    "Base",
    "Unswept above: Last Light, Meadow and Home Run",
  ]
  expect stamped(tab).is_empty() and tab.is_visible("Add an early lap for Greta")
}

test "a saved route that climbs is refused, and the page says so until there's a new plan" {
  tab = open_tab("/")
  area = each(test_tabs.TabStorageArea.unsent, test_tabs.TabStorageArea.local)
  tab.store(area, "logbook", saved_logbook(`"sundog","skyline"`))
  tab.reload()
  warning = "The saved plan couldn’t be read, so this is the sample one."
  expect tab.is_visible(warning)
  expect chain(tab, 2) == ["Skyline", "Sundog", "Main Street"]
  flip_run(tab, "Keyhole")
  expect not tab.is_visible(warning)
}

test "the sheet can still be edited when nothing can be saved" {
  tab = open_tab("/")
  tab.set_storage_full(true)
  flip_run(tab, "Keyhole")
  flip_run(tab, "Cutoff")
  expect unswept(tab) == ["Keyhole", "Cutoff"]
}

test "leaving the tab and printing keep each edit and its undo, even if it couldn't be saved" {
  tab = open_tab("/")
  flip_run(tab, "Keyhole")
  tab.set_storage_full(each(false, true))
  flip_run(tab, "Cutoff")
  tab.hide()
  tab.show()
  tab.click("Print")
  expect unswept(tab) == ["Keyhole", "Cutoff"]
  tab.click("Undo")
  expect unswept(tab) == ["Keyhole"]
}

test "undo brings back a name that was typed over on a later visit to its field" {
  tab = open_tab("/")
  tab.type("Name of patroller 1", "Greta")
  tab.click("Edit Cleo’s route")
  tab.type("Name of patroller 1", "x")
  tab.click("Undo")
  expect slip_names(tab)[0] == "Greta"
}

test "undo takes back a typed start time whole, and doesn't stop at a half-typed one" {
  tab = open_tab("/")
  tab.focus("Sweep starts")
  for digit in ["0", "3", "4", "5"] { tab.press(digit) }
  expect tab.texts(css(".facts dd"))[1] == "15:45"
  tab.click("Undo")
  expect tab.texts(css(".facts dd"))[1] == "16:00"
}

test "a tab that missed another's edit while it was hidden doesn't write over it" {
  elsewhere = open_tab("/", browser: "elsewhere")
  flip_run(elsewhere, "Keyhole")
  tab = open_tab("/")
  tab.hide()
  tab.store(:unsent, "logbook", elsewhere.stored(:unsent, "logbook"), is_heard: false)
  tab.show()
  flip_run(tab, "Cutoff")
  expect unswept(tab) == ["Keyhole", "Cutoff"]
}

// It's 23:00:50 there, so the page's own minutes don't end at midnight.
fn open_late_at_night() -> BrowserTab {
  tab = open_blank_tab()
  tab.set_time_zone("Pacific/Kiritimati")
  wait(50s)
  tab.visit("/")
  tab
}

test "a sheet that's printed in the day's first minute has that day's date" {
  tab = open_late_at_night()
  wait(1h - 30s)
  tab.set_printing(true)
  expect tab.texts(css(".facts dd"))[0] == "Mar 2, 2027"
}

type Comeback = shown | printed_from_the_menu | printed_by_the_button

test "on coming back to the page or printing it, the sheet is the one that a reload would give" {
  set_time_limit(3m)
  elsewhere = open_tab("/", browser: "elsewhere")
  elsewhere.click("Take Cleo off the sweep")
  tab = open_late_at_night()
  tab.click("Remove Sundog from Bashir’s route")
  before = tab.texts(css(".form"))

  comeback = each(Comeback.all)
  if comeback == :shown { tab.hide() }
  if each(true, false) {
    wait(1h - 30s)
  } else {
    tab.store(:unsent, "logbook", elsewhere.stored(:unsent, "logbook"), is_heard: false)
  }

  match comeback {
    :shown => tab.show()
    :printed_from_the_menu => tab.set_printing(true)
    :printed_by_the_button => tab.click("Print")
  }

  after = tab.texts(css(".form"))
  tab.reload()
  expect after == tab.texts(css(".form")) and after != before
}

test "Ctrl+Z in a field takes back the last edit, and leaves a name that was typed before it" {
  tab = open_tab("/")
  tab.type("Name of patroller 2", "Greta")
  tab.click("Add a patroller")
  tab.press("ctrl+z")
  expect slip_names(tab) == ["Anouk", "Greta", "Cleo", "Dmitri", "Esme", "Finn"]
  tab.press("ctrl+z")
  expect slip_names(tab)[1] == "Bashir" and tab.value("Name of patroller 2") == "Bashir"
  tab.press("ctrl+shift+z")
  expect slip_names(tab)[1..] == ["Greta", "Cleo", "Dmitri", "Esme", "Finn"]
  tab.press("ctrl+shift+z")
  crew = slip_names(tab)
  expect crew[1..] == ["Greta", "Cleo", "Dmitri", "Esme", "Finn", "Patroller 7"]

  tab.focus("Sweep starts")
  for digit in ["0", "3", "4", "5"] { tab.press(digit) }
  expect tab.value("Sweep starts") == "15:45"
  tab.press("ctrl+z")
  expect tab.value("Sweep starts") == "16:00" and tab.texts(css(".facts dd"))[1] == "16:00"
  expect slip_names(tab) == crew
}

// The form, the fields, and whether there's more to undo or redo.
fn all_that_shows(tab: BrowserTab) -> List<Text> {
  fields = ["Name of patroller 1", "Name of patroller 2", "Sweep starts"]
  tab.texts(css(".form, .top-bar button:disabled"))
    + fields.filter(it => tab.is_visible(it)).map(it => tab.value(it))
}

test "wherever the cursor is, the keys for Undo and Redo do just what the buttons do" {
  set_time_limit(4m)
  (step, field, typed) = each(
    ("Edit routes", "Name of patroller 2", "Greta"),
    ("Edit routes", "Sweep starts", "15:45"),
    ("Open or close runs", "Name of patroller 2", "Greta"),
    ("Rehearse", "Sweep starts", "15:45"),
  )

  tab = open_tab("/")
  take_off(tab, ["Cleo", "Dmitri", "Esme", "Finn"])

  // Tab doesn't go on past a notice.
  wait(10s)
  tab.type("Name of patroller 1", "Hugo")
  tab.type(field, typed)
  tab.click(step)
  tab.click("Undo")
  undone = all_that_shows(tab)
  tab.click("Redo")
  redone = all_that_shows(tab)
  expect undone != redone

  // The map's other runs are like its last.
  tab.focus("Home Run on the map")
  for _ in 0..60 {
    if tab.is_focused("Print preview") { break }
    tab.press("ctrl+z")
    expect all_that_shows(tab) == undone
    tab.press("ctrl+shift+z")
    expect all_that_shows(tab) == redone
    tab.press("tab")
  }

  expect tab.is_focused("Print preview")
}
