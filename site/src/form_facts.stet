// All that the printed form is drawn from. desk.stet works out each part once, for the editor too.
import time { Date }
import ./mountain { Junction, Lift }
import ./plan { Lap, Plan }
import ./sheet { Sheet }
import ./timetable { Timetable }
import ./words { clock_time }

pub data FormFacts {
  day: Date,
  plan: Plan,
  sheet: Sheet,
  // Each slip's heading, and whether it's stamped "New route", in the crew's order.
  names: List<Text>,
  stamps: List<Bool>,
  // If this is none, so is each time below but the start.
  times: Timetable?,
}

pub fn FormFacts.start(self) -> Text { clock_time(@plan, 0) }

// When this lap is due to leave the junction, or at the base, to be down.
pub fn FormFacts.due(self, lap: Lap, junction: Junction) -> Text? {
  clock_time(@plan, try @times?.all_in(lap, junction))
}

pub fn FormFacts.early_start(self) -> Text? { clock_time(@plan, try @times?.begins()) }

pub fn FormFacts.shut_by(self, lift: Lift) -> Text? {
  clock_time(@plan, try @times?.last_ride(lift))
}
