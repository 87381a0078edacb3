// The change of day, and how a page that was left open catches up.
import test_tabs { BrowserTab, css, open_blank_tab, open_tab, wait }
import ./driving { flip_run }
import ./reading { stamped, unswept }

with test_tabs

test "overnight, today's plan becomes yesterday's" {
  tab = open_tab("/")
  flip_run(tab, "Keyhole")
  expect tab.texts(css(".facts dd"))[0] == "Mar 1, 2027"
  wait(24h)
  expect tab.texts(css(".facts dd"))[0] == "Mar 2, 2027"
  flip_run(tab, "Cutoff")
  tab.click("Back to yesterday’s plan")
  expect unswept(tab) == ["Keyhole"]
}

test "the day changes at the hut's midnight, and not at Greenwich's" {
  tab = open_blank_tab()
  tab.set_time_zone("America/Vancouver")
  tab.visit("/")

  // It's 01:00 there, and Greenwich's day ends at 16:00, just as the sweep starts.
  tab.click("Remove Sundog from Bashir’s route")
  wait(16h)
  expect tab.texts(css(".facts dd"))[0] == "Mar 1, 2027" and stamped(tab) == ["Bashir"]
  wait(8h)
  expect tab.texts(css(".facts dd"))[0] == "Mar 2, 2027" and stamped(tab).is_empty()
}

test "a page that's opened days later starts from the last plan" {
  tab = open_tab("/")
  tab.click("Remove Sundog from Bashir’s route")
  tab.close()
  wait(72h)
  later = open_tab("/")
  expect unswept(later) == ["Sundog"] and later.is_visible("This is yesterday’s plan")
}

// It's 23:00:50 there, so the page's own minutes don't end at midnight.
fn open_late_at_night() -> BrowserTab {
  tab = open_blank_tab()
  tab.set_time_zone("Pacific/Kiritimati")
  wait(50s)
  tab.visit("/")
  tab
}

test "a sheet that's printed in the day's first minute has that day's date" {
  tab = open_late_at_night()
  wait(1h - 30s)
  tab.set_printing(true)
  expect tab.texts(css(".facts dd"))[0] == "Mar 2, 2027"
}

type Comeback = shown | printed_from_the_menu | printed_by_the_button

test "on coming back to the page or printing it, the sheet is the one that a reload would give" {
  set_time_limit(3m)
  elsewhere = open_tab("/", browser: "elsewhere")
  elsewhere.click("Take Cleo off the sweep")
  tab = open_late_at_night()
  tab.click("Remove Sundog from Bashir’s route")
  before = tab.texts(css(".form"))

  comeback = each(Comeback.all)
  if comeback == :shown { tab.hide() }
  if each(true, false) {
    wait(1h - 30s)
  } else {
    tab.store(:unsent, "logbook", elsewhere.stored(:unsent, "logbook"), is_heard: false)
  }

  match comeback {
    :shown => tab.show()
    :printed_from_the_menu => tab.set_printing(true)
    :printed_by_the_button => tab.click("Print")
  }

  after = tab.texts(css(".form"))
  tab.reload()
  expect after == tab.texts(css(".form")) and after != before
}
