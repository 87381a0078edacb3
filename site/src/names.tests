import ./plan { Patroller, Plan }
import ./route { Route }

test "names that are blank or shared are told apart by number" {
  var plan = Plan.sample()
  plan.crew[1].name = " anouk "
  plan.crew[2].name = "  "
  expect plan.names()[..4] == ["Anouk (1)", "anouk (2)", "Patroller 3", "Dmitri"]
}

fn printed(typed: [Text]) -> List<Text> {
  crew = typed.map(name => Patroller { name, route: Route(:summit_chair) })
  Plan { ..Plan.sample(), crew }.names()
}

test "a name that reads like a colleague's numbered one is numbered too" {
  expect printed(["Al", "Bo", "Sam", "Sam", "Sam (3)"])
    == ["Al", "Bo", "Sam (3)", "Sam (4)", "Sam (3) (5)"]
  expect printed(["Sam", "Sam", "SAM (1)", "Sam (1) (3)"])
    == ["Sam (1)", "Sam (2)", "SAM (1) (3)", "Sam (1) (3) (4)"]
}

test "a name that reads like a blank one's stand-in is numbered" {
  expect printed(["Patroller 2", ""]) == ["Patroller 2 (1)", "Patroller 2"]
  expect printed(["Patroller 2", "Bo"]) == ["Patroller 2", "Bo"]
}

test "a difference that doesn't show on paper doesn't tell two names apart" {
  expect printed(["Mary Ann", "Mary  Ann", "Mary\u{a0}Ann"])
    == ["Mary Ann (1)", "Mary Ann (2)", "Mary Ann (3)"]
  expect printed(["Sam", "Sam\u{200b}", "\u{200b}"])
    == ["Sam (1)", "Sam\u{200b} (2)", "Patroller 3"]
  expect printed(["Zo\u{eb}", "Zoe\u{308}", "Zoe"]) == ["Zo\u{eb} (1)", "Zoe\u{308} (2)", "Zoe"]
}

const awkward_names: List<Text> = [
  "", "Sam", " sam", "Sam (1)", "SAM  (2)", "Sam (1) (3)", "Patroller", "patroller 1",
  "Patroller 2",
]

test "no two of any four awkward names are printed alike, even in capitals" {
  names = printed(List.filled_by(4, _ => each(awkward_names)))
  expect Set.of(names.map(name => name.upper_ascii().words().list().join(" "))).size == 4
}

test "an unseen character in a pasted name can't turn a slip's words around, or pass for a name" {
  expect printed(["Finn\u{202e}", "\u{2800}"]) == ["Finn", "Patroller 2"]
}

test "no control, and nothing that sets the direction of later text, gets into a heading" {
  // These are Unicode's category Cc, and its embeddings, overrides and isolates.
  (first, last) = each((0x0, 0x1f), (0x7f, 0x9f), (0x202a, 0x202e), (0x2066, 0x2069))
  for code in first..=last {
    unseen = Char.of(code) else panic("none of these is a surrogate")
    expect printed(["{unseen}Al", "Sam{unseen}", "Sam", "{unseen}"])
      == ["Al", "Sam (2)", "Sam (3)", "Patroller 4"]
  }
}

test "a name in any script is printed as it was typed, joiners and all" {
  name = each("O’Neil", "שרה", "علی\u{200c}رضا", "श्\u{200d}री", "李 明")
  expect printed([name]) == [name]
  expect printed(["Mary\tAnn"]) == ["Mary Ann"]
}
