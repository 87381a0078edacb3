import test_tabs { css, open_tab, wait }
import ../driving {
  cover_for_finn, flip_run, pick_lift, rope_off_cutoff, rope_off_keyhole, rope_off_raven_knob,
  toggle_on_the_map,
}
import ../reading { verdict }
import ./terrain { Curve }

with test_tabs

test "thirteen minutes in, everyone is where the slips put them" {
  tab = open_tab("/")
  tab.click("Rehearse")
  tab.type("Minutes into the sweep", "13")
  expect tab.texts(css(".now")) == ["16:13"]
  expect tab.texts(css(".doing")) == [
    "Sweeping Larch Glade", "Waiting at Midway Hut for Finn", "Sweeping The Gully",
    "Sweeping Prospector", "Waiting at Midway Hut for Finn", "Sweeping Tea Road",
  ]

  // Bashir and Esme stand on either side of Midway Hut, which is at 385, 345.
  expect tab.attribute(css("#patroller-2"), "transform") == "translate(373.0,345.0)"
  expect tab.attribute(css("#patroller-5"), "transform") == "translate(397.0,345.0)"

  // Finn is on Tea Road from minute 9 to minute 15, out of 26.
  bar = tab.attribute(css(`#bars-6 [title="Tea Road"]`), "style") else ""
  expect bar.contains("left: 34.6") and bar.contains("width: 23.0")

  // Eight runs have been swept to the bottom.
  expect tab.count(css(`.swept[stroke-dasharray^="1"]`)) == 8

  // Only Anouk and Finn, on Meadow, are still out at minute 23.
  tab.type("Minutes into the sweep", "23")
  expect tab.texts(css(".doing"))[..2] == ["Sweeping Meadow", "At Base, with 2 to come"]
}

test "it plays to the end with no guest left, plays again, and stops when its tab is left" {
  tab = open_tab("/")
  tab.set_frame_rate(4)
  tab.click("Rehearse")
  expect tab.count(css(".guest")) > 0
  tab.click("Play")
  wait(20s)
  expect tab.texts(css(".now")) == ["16:26"] and tab.count(css(".guest")) == 0
  expect tab.count(css(".doing", text: "Down")) == 6
  tab.click("Play")
  wait(2s)
  expect tab.texts(css(".now")) == ["16:02"]
  tab.click("Edit routes")
  tab.click("Rehearse")
  wait(2s)
  expect tab.texts(css(".now")) == ["16:00"]
}

test "guests from an unswept run come down the open runs below it" {
  tab = open_tab("/")
  flip_run(tab, "Keyhole")
  flip_run(tab, "Lantern")
  tab.click("Rehearse")
  expect tab.texts(css(".hint"))
    == ["Guests could be left on Keyhole, and drift onto The Gully and Home Run behind the patrol."]
  tab.type("Minutes into the sweep", "26")
  expect tab.count(css(".guest.missed")) == 9 and tab.count(css(".guest")) == 9
}

test "with every run open, guests from three unswept runs drift onto all that lies below them" {
  tab = open_tab("/")
  for run in ["Keyhole", "Last Light", "Cutoff"] { flip_run(tab, run) }
  expect tab.texts(css(".closed-runs dd")) == ["None"] and verdict(tab) == "3 runs unswept"
  tab.click("Rehearse")
  expect tab.texts(css(".hint")) == [
    "Guests could be left on Keyhole, Last Light and Cutoff, and drift onto Lantern, The Gully, "
      + "Snowshoe, Main Street, Meadow and Home Run behind the patrol.",
  ]
}

test "guests from an unswept run that ends at the base drift nowhere, and the map takes no edits" {
  tab = open_tab("/")
  flip_run(tab, "Last Light")
  tab.click("Rehearse")
  expect tab.texts(css(".hint")) == ["Guests could be left on Last Light."]

  form = tab.texts(css(".form"))
  sundog = Curve(:sundog).at(0.5)
  tab.point_at(css(".map"), sundog.x, sundog.y)
  tab.pointer_down()
  tab.pointer_up()
  toggle_on_the_map(tab, ["Sundog"])
  expect tab.texts(css(".form")) == form
}

test "Pause stops the clock, and Play goes on from there" {
  tab = open_tab("/")
  tab.set_frame_rate(4)
  flip_run(tab, "Last Light")
  tab.click("Rehearse")
  tab.click("Play")
  wait(2s)
  tab.click("Pause")
  expect tab.texts(css(".now")) == ["16:02"]
  wait(5s)
  expect tab.texts(css(".now")) == ["16:02"]
  tab.click("Play")
  wait(2s)
  expect tab.texts(css(".now")) == ["16:05"]
}

test "an undo that opens a gap ends the rehearsal" {
  tab = open_tab("/")
  tab.click("Remove Sundog from Bashir’s route")
  tab.click("Back to yesterday’s plan")
  tab.click("Rehearse")
  tab.click("Play")
  expect tab.count(css(".patroller")) == 6
  tab.click("Undo")
  wait(1s)
  expect tab.has_text(css(".hint"), "no gap in any route") and tab.count(css(".patroller")) == 0
}

test "the early lap plays first while the others hold, and then rides back up for the sweep" {
  tab = open_tab("/")
  tab.set_frame_rate(4)
  rope_off_keyhole(tab)
  tab.click("Rehearse")
  expect tab.texts(css(".now")) == ["15:32"] and tab.count(css("#bars-6 span")) == 7
  for (minute, clock, esme, finn) in [
    ("-20", "15:40", "Holding at Raven Knob", "Skiing Keyhole early"),
    ("-6", "15:54", "Ready at Raven Knob", "Riding the Larch T-bar"),
    ("0", "16:00", "Waiting at Raven Knob for Dmitri", "Waiting at Larch Top for Anouk"),
  ] {
    tab.type("Minutes into the sweep", minute)
    expect tab.texts(css(".now")) == [clock] and tab.texts(css(".doing"))[4..] == [esme, finn]
  }

  tab.click("Play")
  wait(20s)
  expect tab.texts(css(".now")) == ["16:26"] and tab.count(css(".guest")) == 0
  tab.click("Play")
  wait(2s)
  expect tab.texts(css(".now")) == ["15:34"]
}

test "two on the early lap wait for each other, and ride back up together" {
  tab = open_tab("/")
  rope_off_raven_knob(tab)
  tab.click("Rehearse")
  tab.type("Minutes into the sweep", "-30")
  expect tab.texts(css(".now")) == ["15:30"]
  expect tab.texts(css(".doing")) == [
    "Ready at Summit",
    "Skiing Cornice early",
    "Waiting at Raven Knob for Bashir",
    "Holding at Larch Top",
  ]
  tab.type("Minutes into the sweep", "-10")
  expect tab.texts(css(".now")) == ["15:50"]
  expect tab.texts(css(".doing"))[1..]
    == ["Riding the Summit Chair", "Riding the Summit Chair", "Ready at Larch Top"]
}

test "someone with no hold is ready from the beginning, and still sets off with the rest" {
  tab = open_tab("/")
  rope_off_cutoff(tab)
  tab.click("Rehearse")
  waiting: List<Text> = [
    "Ready at Summit",
    "Ready at Summit",
    "Holding at Summit",
    "Holding at Summit",
    "Ready at Raven Knob",
  ]
  expect tab.texts(css(".now")) == ["15:39"] and tab.texts(css(".doing"))[..5] == waiting
  tab.type("Minutes into the sweep", "-15")
  expect tab.texts(css(".now")) == ["15:45"] and tab.texts(css(".doing"))[..5] == waiting
  tab.type("Minutes into the sweep", "-0.25")
  expect tab.count(css(".doing", text: "Ready at Summit")) == 4
  tab.type("Minutes into the sweep", "0")
  expect tab.texts(css(".doing"))[..4]
    == ["Sweeping Skyline", "Sweeping Skyline", "Sweeping Headwall", "Sweeping Cornice"]
}

test "no guest enters a run once its rope is up, but they follow onto one that stays open" {
  tab = open_tab("/")
  rope_off_keyhole(tab)
  tab.click("Rehearse")

  // Finn is on Keyhole from 15:36 to 15:43, and a guest behind him there would be marked as missed.
  for minute in -28..0 {
    tab.type("Minutes into the sweep", "{minute}")
    expect tab.count(css("#rope-keyhole")) == if minute >= -24 { 1 } else { 0 }
    expect tab.count(css(".guest.missed")) == 0 and tab.count(css(".guest.on-lantern")) == 3
    if minute < -24 { expect tab.count(css(".guest.on-keyhole")) == 3 }
    if minute >= -17 { expect tab.count(css(".guest.on-keyhole")) == 0 }
  }

  expect tab.count(css(`.swept[stroke-dasharray^="1"]`)) == 1
}

test "guests from an unswept run don't drift past a rope, or onto the runs beyond it" {
  tab = open_tab("/")
  cover_for_finn(tab)
  pick_lift(tab, "Anouk", "Larch T-bar")
  tab.click("Rehearse")
  expect tab.texts(css(".hint")) == [
    "Guests could be left on High Road, and drift onto Larch Glade and Meadow behind the patrol.",
  ]
  tab.type("Minutes into the sweep", "0")
  expect tab.count(css(".guest.on-tea_road, .guest.on-snowshoe")) == 0
  expect tab.count(css(".guest.on-high_road")) == 3
}
