// A name may be written from right to left. Each is set apart from the words around it, or the
// browser would turn the commas, numbers and other such names beside it around too. So draw every
// name with what's here. Only a field can't be, and has `dir="auto"`.

pub view CrewName(name: Str) { <bdi>{name}</bdi> }

pub view CrewNames(names: [Text], people: [Size]) {
  for at, who in people key at {
    if at == people.size - 1 and at > 0 { " and " } else if at > 0 { ", " }
    <bdi>{names[who]}</bdi>
  }
}

// Does the job of `CrewName` in a notice, which is plain text.
pub fn set_apart(name: Str) -> Text {
  for char in name.chars {
    if is_right_to_left(char) { return "\u{2068}{name}\u{2069}" }
  }

  name
}

// These are the blocks that Unicode keeps for such scripts, and the right-to-left mark.
fn is_right_to_left(char: Char) -> Bool {
  char is '\u{590}'..='\u{8ff}' | '\u{200f}' | '\u{fb1d}'..='\u{fdff}' | '\u{fe70}'..='\u{fefc}'
    | '\u{10800}'..='\u{10fff}' | '\u{1e800}'..='\u{1efff}'
}
