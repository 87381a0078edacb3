// Where the keyboard is left when something has gone, and what it can do from there.
import test_tabs { BrowserTab, css, open_tab }
import ../reading { slip_names }

with test_tabs

fn expect_idle_keys(tab: BrowserTab) {
  form = tab.texts(css(".form"))
  for key in ["space", "enter", "space", "x"] {
    tab.press(key)
    expect tab.texts(css(".form")) == form
  }
}

type Press = click | enter | space

test "after any removal the keys change nothing, Tab goes on from there, and Ctrl+Z works" {
  set_time_limit(4m)
  press = each(Press.all)
  tab = open_tab("/")
  tab.click("Add an early lap for Esme")
  (before, crew) = (tab.texts(css(".form")), slip_names(tab))
  for (control, next) in [
    ("Take Anouk off the sweep", "Edit Bashir’s route"),
    ("Take Cleo off the sweep", "Edit Dmitri’s route"),
    ("Take Dmitri off the sweep", "Edit Esme’s route"),
    ("Take Esme off the sweep", "Edit Finn’s route"),
    ("Take Finn off the sweep", "Edit Esme’s route"),
    ("Remove Esme’s early lap", "Edit Esme’s route"),
    ("Remove Tea Road from Esme’s early lap", "Fill Esme’s early gap from Larch Top"),
    ("Remove The Gully from Cleo’s route", "Swap Headwall on Cleo’s route"),
    ("Headwall on the map", "Headwall on the map"),
  ] {
    if press == :click { tab.click(control) } else { tab.press_in(control, press.name) }
    expect tab.texts(css(".form")) != before
    expect_idle_keys(tab)
    expect slip_names(tab) == crew.filter(name => control != "Take {name} off the sweep")
    tab.press("ctrl+z")
    expect tab.texts(css(".form")) == before

    if press == :click { tab.click(control) } else { tab.press_in(control, press.name) }
    tab.press("tab")
    expect (control, tab.name_of(css(":focus"))) == (control, next)
    tab.click("Undo")
  }
}

test "when undo or redo moves the rows, the cursor isn't left in someone else's controls" {
  set_time_limit(4m)
  key = each("ctrl+z", "ctrl+shift+z")
  tab = open_tab("/")
  tab.click("Take Cleo off the sweep")
  for control in ["input", ".lift", ".remove[aria-label*='Home Run']", ".add-lap", ".take-off"] {
    if key != "ctrl+z" { tab.click("Undo") }
    tab.press_in(css(".route:nth-child(3) {control}"), key)
    expect_idle_keys(tab)
    tab.press("tab")
    expect tab.is_focused(css(".route:nth-child(3) .bib"))
    if key == "ctrl+z" { tab.click("Redo") }
  }
}

test "the keys change nothing once the last patroller has gone" {
  tab = open_tab("/")
  for _ in 0..6 { tab.press_in(css(".route:last-child .take-off"), "enter") }
  expect_idle_keys(tab)
  tab.press("tab")
  expect tab.is_focused("Add a patroller")
}
