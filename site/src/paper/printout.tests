// The form under its print styles. test/paper.py goes on to print it, and reads the pages.
import test_tabs { BrowserTab, css, open_tab }
import ../driving { flip_run, put_on_paper }
import ../reading { faults, slip_lines, stamped, unswept }

with test_tabs

// A sheet that has an unswept run, a gap, a closed run in use and a stamp.
fn open_troubled_sheet() -> BrowserTab {
  tab = open_tab("/")
  tab.click("Remove High Road from Anouk’s route")
  flip_run(tab, "Prospector")
  tab
}

test "only the form is printed, and the sample's fits on one sheet" {
  tab = open_tab("/")
  put_on_paper(tab)
  expect not tab.is_visible(css(".editor")) and tab.is_visible(css(".form"))
  expect tab.bounding_box(css(".form")).height <= 965.0
}

test "the printout says all that the preview does, and nothing else" {
  tab = open_troubled_sheet()
  preview = tab.texts(css(".form"))
  put_on_paper(tab)
  expect tab.texts(css("body")) == preview
  expect unswept(tab) == ["High Road"] and stamped(tab) == ["Anouk"]
  expect faults(tab) == [
    "Anouk has a gap from The Saddle to Larch Top.",
    "Dmitri is sent down Prospector, which is closed.",
  ]
  expect slip_lines(tab, 5).has("for Finn off Tea Road")
  expect not tab.overflows_horizontally(css("html, .form, .slip"))
}

test "each run to be swept has a printed box with room for initials" {
  tab = open_troubled_sheet()
  put_on_paper(tab)
  boxes = tab.bounding_boxes(css(".initials"))
  expect boxes.size == 18 and boxes.all(box => box.width >= 30.0 and box.height >= 20.0)
}

test "unswept runs get a banner across the form, above the faults and the slips" {
  tab = open_troubled_sheet()
  if each(false, true) { put_on_paper(tab) }
  box = tab.bounding_box(css(".form .unswept.has-runs"))
  banner = tab.bounding_box(css(".form .unswept h3"))
  expect tab.texts(css(".form .unswept h3")) == ["Unswept: 1 open run on nobody’s slip"]
  expect banner.width >= 0.9 * tab.bounding_box(css(".slips")).width and banner.height >= 30.0
  expect tab.bounding_boxes(css(".faults, .roll, .slip")).all(it => it.y >= box.y + box.height)
}

test "with nothing unswept, the box says so quietly" {
  tab = open_tab("/")
  put_on_paper(tab)
  expect tab.texts(css(".form .unswept h3")) == ["Unswept: none"]
  expect not tab.is_visible(css(".form .unswept.has-runs"))
  expect tab.bounding_box(css(".form .unswept h3")).height < 20.0
}
