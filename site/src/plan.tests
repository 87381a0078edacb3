test "names that are blank or shared are told apart by number" {
  var plan = Plan.sample()
  plan.crew[1].name = " anouk "
  plan.crew[2].name = "  "
  expect List.filled_by(4, who => plan.name_of(who))
    == ["Anouk (1)", "anouk (2)", "Patroller 3", "Dmitri"]
}
