// Helpers that read the page back, for the page tests.
import test_tabs { BrowserTab, css, role }

// Each line of the slip that has this number.
pub fn slip_lines(tab: BrowserTab, number: Int) -> List<Text> {
  tab.texts(css("#slip-{number} li p"))
}

pub fn slip_legs(tab: BrowserTab, number: Int) -> List<Text> {
  tab.texts(css("#slip-{number} .leg p"))
}

pub fn slip_names(tab: BrowserTab) -> List<Text> { tab.texts(css(".slip h3")) }

// The names on the slips that are stamped "New route".
pub fn stamped(tab: BrowserTab) -> List<Text> { tab.texts(css(".slip:has(.stamp) h3")) }

pub fn unswept(tab: BrowserTab) -> List<Text> { tab.texts(css(".form .unswept li b")) }

pub fn faults(tab: BrowserTab) -> List<Text> { tab.texts(css(".faults li")) }

pub fn verdict(tab: BrowserTab) -> Text { tab.texts(css(".verdict")).join("") }

pub fn chain(tab: BrowserTab, number: Int) -> List<Text> { tab.texts(css("#chain-{number} > li")) }

// Opens a closed run or closes an open one, and goes back to the routes.
pub fn flip_run(tab: BrowserTab, run: Str) {
  tab.click("Open or close runs")
  tab.click("{run} is open")
  tab.click("Edit routes")
}

pub fn pick_lift(tab: BrowserTab, name: Str, lift: Str) {
  tab.click("{name}’s lift")
  tab.click(role(:option, lift))
}
