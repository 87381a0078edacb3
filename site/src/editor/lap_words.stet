// What the editor calls each lap.
import ../plan { Lap }

// This and the next two follow a name, as in "Anouk’s early lap".
pub table route(lap: Lap) -> Str {
  :early => "early lap"
  :sweep => "route"
}

pub table lift(lap: Lap) -> Str {
  :early => "early lift"
  :sweep => "lift"
}

pub table gap(lap: Lap) -> Str {
  :early => "early gap"
  :sweep => "gap"
}

// This follows "Anouk now rides the Summit Chair".
pub table ride_purpose(lap: Lap) -> Str {
  :early => " to the early lap"
  :sweep => ""
}

// The hint's words after a name: first those that are bold with it, and then the rest.
pub table hint(lap: Lap, has_early_lap: Bool) -> (Str, Str) {
  :early | _     => ("’s early lap", "")
  :sweep | true  => ("’s sweep", " route")
  :sweep | false => ("’s", " route")
}

pub table map_caption(lap: Lap) -> Str {
  :early => "Editing the early lap"
  :sweep => "Editing the sweep"
}
