// Helpers that work the page, for the page tests. Those that read it back are in reading.tests.
import test_tabs { BrowserTab, role }
import ./plan { Lap }

// Opens a closed run or closes an open one, and goes back to the routes.
pub fn flip_run(tab: BrowserTab, run: Str) {
  tab.click("Open or close runs")
  tab.click("{run} is open")
  tab.click("Edit routes")
}

// Presses Enter on each run. Under "Edit routes", that puts it on the picked route or takes it off.
pub fn toggle_on_the_map(tab: BrowserTab, runs: [Str]) {
  for run in runs { tab.press_in("{run} on the map", "enter") }
}

pub fn pick_lift(tab: BrowserTab, name: Str, lift: Str, lap: Lap = :sweep) {
  tab.click(if lap == :early { "{name}’s early lift" } else { "{name}’s lift" })
  tab.click(role(:option, lift))
}

pub fn take_off(tab: BrowserTab, names: [Str]) {
  for name in names { tab.press_in("Take {name} off the sweep", "enter") }
}

pub fn add_early_laps(tab: BrowserTab, names: [Str]) {
  for name in names { tab.press_in("Add an early lap for {name}", "enter") }
}

// Inside the margins, A4 is 703 pixels wide and US Letter is 965 high.
pub fn put_on_paper(tab: BrowserTab) {
  tab.resize(703, 965)
  tab.set_printing(true)
}

// From the sample, this has Anouk rope off Tea Road and Snowshoe.
pub fn cover_for_finn(tab: BrowserTab) {
  tab.click("Take Finn off the sweep")
  tab.click("Add an early lap for Anouk")
}

// From the sample, this has Bashir and Esme rope off five runs, and both ways down from Larch Top.
pub fn cover_for_two(tab: BrowserTab) {
  take_off(tab, ["Anouk", "Finn"])
  add_early_laps(tab, ["Bashir", "Esme"])
}

// From the sample, this has Finn ski Tea Road, Cutoff and Home Run early.
pub fn rope_off_cutoff(tab: BrowserTab) {
  flip_run(tab, "Cutoff")
  tab.click("Add an early lap for Finn")
}

// From the sample, this has Finn ski Skyline, Keyhole, Lantern and Main Street early.
pub fn rope_off_keyhole(tab: BrowserTab) {
  flip_run(tab, "Keyhole")
  tab.click("Add an early lap for Finn")
}

// From the sample, this has Bashir and Cleo rope off five runs, and both ways down from Raven Knob.
pub fn rope_off_raven_knob(tab: BrowserTab) {
  take_off(tab, ["Dmitri", "Esme"])
  add_early_laps(tab, ["Bashir", "Cleo"])
}
