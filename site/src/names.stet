// What the crew are called on paper, where "Wait for Sam" has to mean one person.
import unicode

const blank_braille_cell = '\u{2800}'

// A name gets its slip's number if it's blank, or if it reads like a colleague's, with or without
// that one's number.
pub fn told_apart(names: [Text]) -> List<Text> {
  claim result.size == names.size
  claim every who, name in names {
    result[who] == if is_unmistakable(names, who) { name } else { numbered(name, who) }
  }

  // No slip is nameless, and no two have the same heading.
  claim every name in result { not name.is_empty() }
  claim every later in 0..result.size {
    every earlier in 0..later { result[earlier] != result[later] }
  }

  with_numbers = List.filled_by(names.size, who => numbered(names[who], who))
  readings = names.map(name => as_read(name))
  numbered_readings = with_numbers.map(name => as_read(name))
  prove every later in 0..names.size {
    every earlier in 0..later { with_numbers[earlier] != with_numbers[later] }
  }

  List.filled_by(names.size, who => {
    if needs_number(readings, numbered_readings, who) { with_numbers[who] } else { names[who] }
  })
}

spec fn is_unmistakable(names: [Text], who: Size) -> Bool {
  own = as_read(names[who])
  not own.is_empty() and every other, theirs in names {
    other == who or (own != as_read(theirs) and own != as_read(numbered(theirs, other)))
  }
}

fn needs_number(readings: [Text], numbered_readings: [Text], who: Size) -> Bool {
  own = readings[who]
  for other, theirs in readings {
    if other != who and (own == theirs or own == numbered_readings[other]) { return true }
  }

  own.is_empty()
}

// No two of these are the same, since each ends in its own number.
fn numbered(name: Str, who: Size) -> Text {
  claim last_word(result.bytes) == "{who + 1}".bytes
    or last_word(result.bytes) == "({who + 1})".bytes

  if as_read(name).is_empty() { "Patroller {who + 1}" } else { "{name} ({who + 1})" }
}

spec fn last_word(name: [u8]) -> [u8] { name.cut_last(' ').1 else name }

// Given how two days' names read, someone is known by a name that's theirs alone on both days. With
// a blank or shared one they're known by their place, so long as all who have it have kept theirs.
pub spec fn is_same_person(today: [Text], who: Int, earlier: [Text], then: Int) -> Bool {
  today[who] == earlier[then]
    and ((is_only_one(today, who) and is_only_one(earlier, then))
      or (who == then
        and keeps_places(today[who], today, earlier)
        and keeps_places(today[who], earlier, today)))
}

pub fn earlier_place(today: [Text], who: Size, earlier: [Text]) -> Size? {
  require who < today.size
  claim if result is some(then) { then < earlier.size }
  claim every then in 0..earlier.size {
    (result is some(found) and found == then) == is_same_person(today, who, earlier, then)
  }

  own = today[who]
  if keeps_places(own, today, earlier) and keeps_places(own, earlier, today) { return who }
  then = try earlier.find(own)
  if is_only_one(today, who) and is_only_one(earlier, then) { then } else { none }
}

fn is_only_one(readings: [Text], who: Int) -> Bool {
  require 0 <= who < readings.size
  claim result
    == (not readings[who].is_empty()
      and every other, theirs in readings { other == who or theirs != readings[who] })

  own = readings[who]
  not (own.is_empty() or readings[..who].has(own) or readings[who + 1..].has(own))
}

fn keeps_places(name: Str, one_day: [Text], another: [Text]) -> Bool {
  claim result == every at, reading in one_day {
    if reading == name { at < another.size and another[at] == name }
  }

  for at, reading in one_day {
    if reading == name and another.get(at) != name { return false }
  }

  true
}

// A page draws any run of spaces as one, and none at either end.
pub fn tidied(name: Str) -> Text {
  var kept = ""
  for char in name.chars {
    if char.is_space() or char == blank_braille_cell {
      kept.push(' ')
    } else if not is_control(char) {
      kept.push_char(char)
    }
  }

  unicode.words(kept).join(" ")
}

// The last two ranges set the direction of the text that follows, even past the end of a name.
fn is_control(char: Char) -> Bool {
  char is '\u{0}'..='\u{1f}' | '\u{7f}'..='\u{9f}' | '\u{202a}'..='\u{202e}'
    | '\u{2066}'..='\u{2069}'
}

// Names read alike if they differ only in case, spacing or characters that leave no mark.
pub fn as_read(name: Str) -> Text {
  if name.is_empty() { return "" }

  var visible = ""
  for char in name.chars {
    if not unicode.is_default_ignorable(char) { visible.push_char(char) }
  }

  unicode.name_key(tidied(visible))
}
