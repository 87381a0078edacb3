// The plan that's being edited, and all that follows from it.
import locale
import time
import ./plan { Plan }
import ./sheet { Sheet }

pub var today = locale.local_date(Clock.now()) else time.date(Clock.now())
pub var plan = Plan.sample()
pub live sheet = Sheet(@plan)
pub live faults = @sheet.faults(@plan)

pub fn change(make_change: fn(edit Plan)) { make_change(edit @plan) }
