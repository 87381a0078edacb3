import test_tabs { css, open_tab }
import ../reading { slip_names }

with test_tabs

type Press = double_click | held_enter | held_space

test "a control that's pressed twice by accident makes its edit just once" {
  set_time_limit(3m)
  press = each(Press.all)
  (careful, hasty) = (open_tab("/", browser: "careful"), open_tab("/", browser: "hasty"))
  six = "Anouk, Bashir, Cleo, Dmitri, Esme, Finn"
  five = "Anouk, Bashir, Dmitri, Esme, Finn"
  for (step, control, crew) in [
    ("Edit routes", "Ore Chute on the map", six),
    ("Edit routes", "Remove Sundog from Bashir’s route", six),
    ("Edit routes", "Take Cleo off the sweep", five),
    ("Edit routes", "Add an early lap for Anouk", five),
    ("Edit routes", "Remove Anouk’s early lap", five),
    ("Edit routes", "Add a patroller", "{five}, Patroller 6"),
    ("Open or close runs", "Cutoff on the map", "{five}, Patroller 6"),
    ("Open or close runs", "Back to yesterday’s plan", six),
  ] {
    before = careful.texts(css(".form"))
    careful.click(step)
    careful.press_in(control, "enter")
    expect careful.texts(css(".form")) != before

    hasty.click(step)
    if press == :double_click {
      hasty.double_click(control)
    } else {
      held = if press == :held_enter { "enter" } else { "space" }
      hasty.focus(control)
      hasty.key_down(held)
      hasty.key_repeat(held)
      hasty.key_up(held)
    }

    expect (control, hasty.texts(css(".form"))) == (control, careful.texts(css(".form")))
    expect slip_names(hasty).join(", ") == crew
  }
}
