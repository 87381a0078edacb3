// What the form says of an early lap. Each test starts from the sample plan.
import test_tabs { open_tab }
import ../reading { cover_for_finn, early_chain, faults, flip_run, slip_warnings, verdict }

with test_tabs

test "a gap on an early lap is a fault, and is above all of its owner's sweep stops" {
  tab = open_tab("/")
  cover_for_finn(tab)
  tab.click("Remove Snowshoe from Anouk’s early lap")
  expect early_chain(tab, 1) == ["Tea Road", "Gap: Midway Hut to Beaver Pond", "Meadow"]
  expect faults(tab) == ["Early lap: Anouk has a gap from Midway Hut to Beaver Pond."]

  warned = slip_warnings(tab).filter(it => it.2 == "Anouk may not get here. Radio the leader.")
  expect warned.map(it => "{it.0}, {it.1}") == [
    "Bashir, Summit", "Bashir, The Saddle", "Bashir, Base", "Cleo, Summit", "Cleo, Base",
    "Dmitri, Summit", "Dmitri, Base", "Esme, Base",
  ]
}

test "early faults are listed first, and a closed run that's on both laps is counted once" {
  tab = open_tab("/")
  cover_for_finn(tab)
  for run in ["Tea Road", "Meadow"] { flip_run(tab, run) }
  expect verdict(tab) == "2 closed runs in use"
  expect faults(tab) == [
    "Early lap: Anouk is sent down Tea Road, which is closed.",
    "Early lap: Anouk is sent down Meadow, which is closed.",
    "Anouk is sent down Meadow, which is closed.",
  ]
}
