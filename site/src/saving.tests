// What the browser keeps of a plan, from one visit, version or tab to another.
import test_tabs { css, open_blank_tab, open_tab }
import ./driving { flip_run }
import ./reading { chain, slip_lines, slip_names, stamped, unswept }

with test_tabs

test "a plan outlasts a reload, gaps and all, and yesterday's is still there to go back to" {
  tab = open_tab("/")
  tab.click("Remove Sundog from Bashir’s route")
  tab.reload()
  expect chain(tab, 2) == ["Skyline", "Gap: The Saddle to Midway Hut", "Main Street"]
  expect tab.count(css(".stamp")) == 1 and tab.is_visible(css("#slip-2 .stamp"))
  tab.click("Back to yesterday’s plan")
  expect unswept(tab).is_empty() and tab.is_visible("This is yesterday’s plan")
  tab.click("Undo")
  expect unswept(tab) == ["Sundog"]
}

// As the page has always saved it, with a crew of one.
fn saved_logbook(runs: Str) -> Text {
  crew = `[{"name":"Greta","route":{"lift":"summit_chair","runs":[` + runs + `]}}]`
  saved_plan = `{"crew":` + crew + `,"closed":[],"start":"16:00:00"}`
  `{"plan":` + saved_plan + `,"earlier":` + saved_plan + `,"edited_on":"2027-02-28"}`
}

test "a plan that an earlier version saved is taken up, and doesn't come back over later edits" {
  tab = open_blank_tab()
  tab.store(:local, "logbook", saved_logbook(`"skyline","sundog"`))
  tab.visit("/")
  expect slip_names(tab) == ["Greta"] and tab.is_visible("This is yesterday’s plan")
  tab.click("Remove Sundog from Greta’s route")
  tab.reload()
  expect chain(tab, 1) == ["Skyline", "Gap: The Saddle to Base"]
  tab.click("Back to yesterday’s plan")
  expect chain(tab, 1) == ["Skyline", "Sundog", "Gap: Midway Hut to Base"]
}

test "a plan that was saved before there were early laps opens with none" {
  tab = open_tab("/")
  tab.store(:unsent, "logbook", saved_logbook(`"skyline","sundog","main_street"`))
  tab.reload()
  expect slip_lines(tab, 1) == [
    "Summit",
    "Skyline",
    "The Saddle",
    "Sundog",
    "Midway Hut",
    "Unswept above: Lantern and Tea Road",
    "Main Street",
    "Base",
    "Unswept above: Last Light, Meadow and Home Run",
  ]
  expect stamped(tab).is_empty() and tab.is_visible("Add an early lap for Greta")
}

test "a saved route that climbs is refused, and the page says so until there's a new plan" {
  tab = open_tab("/")
  area = each(test_tabs.TabStorageArea.unsent, test_tabs.TabStorageArea.local)
  tab.store(area, "logbook", saved_logbook(`"sundog","skyline"`))
  tab.reload()
  warning = "The saved plan couldn’t be read, so this is the sample one."
  expect tab.is_visible(warning)
  expect chain(tab, 2) == ["Skyline", "Sundog", "Main Street"]
  flip_run(tab, "Keyhole")
  expect not tab.is_visible(warning)
}

test "the sheet can still be edited when nothing can be saved" {
  tab = open_tab("/")
  tab.set_storage_full(true)
  flip_run(tab, "Keyhole")
  flip_run(tab, "Cutoff")
  expect unswept(tab) == ["Keyhole", "Cutoff"]
}

test "leaving the tab and printing keep each edit and its undo, even if it couldn't be saved" {
  tab = open_tab("/")
  flip_run(tab, "Keyhole")
  tab.set_storage_full(each(false, true))
  flip_run(tab, "Cutoff")
  tab.hide()
  tab.show()
  tab.click("Print")
  expect unswept(tab) == ["Keyhole", "Cutoff"]
  tab.click("Undo")
  expect unswept(tab) == ["Keyhole"]
}

test "two tabs edit one plan, and neither can undo the other's work" {
  (first, second) = (open_tab("/"), open_tab("/"))
  flip_run(first, "Keyhole")
  flip_run(second, "Cutoff")
  expect unswept(first) == ["Keyhole", "Cutoff"] and first.is_disabled("Undo")
}

test "a tab that missed another's edit while it was hidden doesn't write over it" {
  elsewhere = open_tab("/", browser: "elsewhere")
  flip_run(elsewhere, "Keyhole")
  tab = open_tab("/")
  tab.hide()
  tab.store(:unsent, "logbook", elsewhere.stored(:unsent, "logbook"), is_heard: false)
  tab.show()
  flip_run(tab, "Cutoff")
  expect unswept(tab) == ["Keyhole", "Cutoff"]
}
