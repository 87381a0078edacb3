import test_tabs { css, open_tab, wait }
import ../driving { flip_run, pick_lift, toggle_on_the_map }
import ../reading { stamped }

with test_tabs

test "a name that's retyped with other spacing or case gets no stamp, but another name does" {
  tab = open_tab("/")
  for name in ["Anouk ", "  Anouk", "ANOUK"] {
    tab.type("Name of patroller 1", name)
    expect stamped(tab).is_empty()
  }

  tab.type("Name of patroller 1", "Anouka")
  expect stamped(tab) == ["Anouka"] and tab.texts(css(".stamp")) == ["New route"]
}

test "a change of runs or of lift is stamped, until it's put back or a day has passed" {
  tab = open_tab("/")
  tab.click("Remove Sundog from Bashir’s route")
  pick_lift(tab, "Finn", "Summit Chair")
  expect stamped(tab) == ["Bashir", "Finn"]
  pick_lift(tab, "Finn", "Larch T-bar")
  expect stamped(tab) == ["Bashir"]
  wait(24h)
  expect stamped(tab).is_empty()
  for _ in 0..3 { tab.click("Undo") }
  expect stamped(tab) == ["Bashir"]
}

test "two who trade routes are both stamped" {
  tab = open_tab("/")
  tab.type("Name of patroller 1", "Bashir")
  tab.type("Name of patroller 2", "Anouk")
  expect stamped(tab) == ["Bashir", "Anouk"]
}

test "a newcomer is stamped, but not those whose slip's number, waits or open runs have changed" {
  tab = open_tab("/")
  tab.click("Take Anouk off the sweep")
  flip_run(tab, "Sundog")
  tab.click("Add a patroller")
  expect stamped(tab) == ["Patroller 6"]
}

test "a Sam who moves up to another Sam's number and route is stamped" {
  tab = open_tab("/")
  tab.type("Name of patroller 2", "Sam")
  tab.type("Name of patroller 3", "Sam")
  wait(24h)
  tab.click("Take Anouk off the sweep")
  tab.click("Edit Sam (2)’s route")
  toggle_on_the_map(tab, ["Skyline", "Sundog", "Main Street"])
  expect stamped(tab).has("Sam (2)")
}
