// Phrases that the editor and the form share.
import ./mountain { Run }
import ./plan { Plan }

pub fn in_a_list(words: [Text]) -> Text {
  last = words.last() else return ""
  if words.size == 1 { last } else { "{words[..words.size - 1].join(", ")} and {last}" }
}

pub fn run_names(runs: [Run]) -> Text { in_a_list(runs.map(run => "{run.label}")) }

// The time of day, this many minutes into the sweep.
pub fn clock_time(plan: Plan, minutes: Int) -> Text {
  at = plan.start.plus(1m * minutes)
  "{at.hour.zero_pad(2)}:{at.minute.zero_pad(2)}"
}

expect run_names([]) == ""
expect run_names([:meadow]) == "Meadow"
expect run_names([:skyline, :sundog, :cutoff]) == "Skyline, Sundog and Cutoff"
