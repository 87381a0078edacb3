// What's kept between visits. The plan that one day ends with is the next one's "yesterday".
import json { Json }
import time { Date }
import ./plan { Plan }

// `earlier` is the plan as it stood when the day of the last edit began.
pub type Logbook { pub readonly plan: Plan, earlier: Plan, edited_on: Date? }

pub Logbook is Json

pub fn Logbook.new() -> Logbook {
  Logbook { plan: Plan.sample(), earlier: Plan.sample(), edited_on: none }
}

pub fn Logbook.yesterday(self, today: Date) -> Plan {
  if @edited_on == today { @earlier } else { @plan }
}

pub fn Logbook.write(edit self, plan: Plan, today: Date) {
  claim identical(@plan, plan)

  // No edit loses yesterday's plan.
  claim identical(@yesterday(today), old @yesterday(today))

  // Any later day starts from this plan, however many days go by.
  claim every day: Date {
    if day != today { identical(@yesterday(day), plan) }
  }

  @earlier = @yesterday(today)
  @plan = plan
  @edited_on = today
}
