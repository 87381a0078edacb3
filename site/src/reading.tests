// Helpers that read the page back, for the page tests. Those that work it are in driving.tests.
import test_tabs { BrowserTab, css }
import ./plan { Lap }

// Each line of the slip that has this number.
pub fn slip_lines(tab: BrowserTab, number: Int) -> List<Text> {
  tab.texts(css("#slip-{number} li p"))
}

// One lap of a slip: its lift and each of its lines, with a stop's time before its name.
pub fn lap_lines(tab: BrowserTab, number: Int, lap: Lap) -> List<Text> {
  part = "#slip-{number} .lap-{lap.name}"
  tab.texts(css("{part} .ride b, {part} time, {part} li p"))
}

pub fn slip_legs(tab: BrowserTab, number: Int) -> List<Text> {
  tab.texts(css("#slip-{number} .leg p"))
}

// Every warning on the slips, after its slip's heading and its junction.
pub fn slip_warnings(tab: BrowserTab) -> List<(Text, Text, Text)> {
  var warnings = List<(Text, Text, Text)>()
  for who, name in slip_names(tab) {
    for lap in Lap.all {
      rows = "#slip-{who + 1} .lap-{lap.name} li"
      for row in 1..=tab.count(css(rows)) {
        stop = "{rows}:nth-child({row})"
        for line in tab.texts(css("{stop} .caution")) {
          place = tab.texts(css("{stop} .place")).join("").replace("Wait ", "")
          warnings.push((name, place, line))
        }
      }
    }
  }

  warnings
}

pub fn slip_names(tab: BrowserTab) -> List<Text> { tab.texts(css(".slip h3")) }

// The names on the slips that are stamped "New route".
pub fn stamped(tab: BrowserTab) -> List<Text> { tab.texts(css(".slip:has(.stamp) h3")) }

// The names on the slips that have the hold.
pub fn holding(tab: BrowserTab) -> List<Text> { tab.texts(css(".slip:has(.hold) h3")) }

pub fn unswept(tab: BrowserTab) -> List<Text> { tab.texts(css(".form .unswept li b")) }

pub fn no_open_way(tab: BrowserTab) -> List<Text> { tab.texts(css(".stranded p")) }

pub fn keep_off_lines(tab: BrowserTab) -> List<Text> { tab.texts(css(".keep-off p")) }

pub fn faults(tab: BrowserTab) -> List<Text> { tab.texts(css(".faults li")) }

pub fn early_lap_lines(tab: BrowserTab) -> List<Text> { tab.texts(css(".early-lap p")) }

// The last of the `early_lap_lines`, as it reads with these names.
pub fn radio(names: Str) -> Text { "Radio {names} when the early lap is down." }

pub fn verdict(tab: BrowserTab) -> Text { tab.texts(css(".verdict")).join("") }

pub fn chain(tab: BrowserTab, number: Int) -> List<Text> {
  tab.texts(css("#chain-sweep-{number} > li"))
}

pub fn early_chain(tab: BrowserTab, number: Int) -> List<Text> {
  tab.texts(css("#chain-early-{number} > li"))
}
