// The plan that's being edited, its history, and all that follows from it.
import locale
import storage
import time { Date }
import extra/undo { History }
import ./form_facts { FormFacts }
import ./logbook { Logbook }
import ./plan { Plan }
import ./sheet { Sheet }
import ./timetable { Timetable }
import ./verdict { Verdict }

var today = local_date()
pub var history = History<Plan>.new()

// Whether the last edit was typed in this visit to a field, so that the next key joins it.
var is_typing = false

// Where earlier versions of the page saved the plan. It's used until the first edit.
live old_logbook = storage.slot("logbook", Logbook())

// Only the :unsent area outlasts a crash.
// Undo would erase what another tab has done, so that tab's edits end the history here.
live logbook =
  storage.slot("logbook", @old_logbook.value, area: :unsent, on.outside_change: forget_history())

pub live plan = @logbook.value.plan
pub live yesterday = @logbook.value.yesterday(@today)

pub live is_unreadable =
  @logbook.is_unreadable or (@logbook.found is none and @old_logbook.is_unreadable)

pub live names = @plan.names()
pub live sheet = Sheet(@plan)
pub live times = Timetable.of(@plan)
pub live verdict = Verdict(@sheet)

pub live form_facts = FormFacts {
  day: @today,
  plan: @plan,
  sheet: @sheet,
  names: @names,
  stamps: @plan.stamps(@yesterday),
  times: @times,
}

// The patrol hut's computer may have this page open all season.
task follow_the_date {
  loop {
    await sleep(1m)
    @today = local_date()
  }
}

// A page that's asleep has no timers, and may not hear what another tab saves.
task wake_up {
  loop {
    await Window.wait_for(["visibilitychange", "focus", "beforeprint"])
    catch_up()
  }
}

pub action print() {
  skip if running

  catch_up()
  await next_draw()
  Window.print()
}

fn catch_up() {
  @today = local_date()
  @logbook.read_again()
}

pub fn change(make_change: fn(edit Plan)) {
  var changed = copy @plan
  @history.change(edit changed, make_change)
  save(changed)
}

pub fn enter_field() { @is_typing = false }

// All that's typed after `enter_field` is one step of the history.
pub fn type_in(make_change: fn(edit Plan)) {
  var changed = copy @plan
  make_change(edit changed)
  if changed == @plan { return }

  if not @is_typing { @history.record(@plan) }
  save(changed)
  @is_typing = true
}

pub fn back_to_yesterday() {
  earlier = copy @yesterday
  change(it => it = earlier)
}

pub fn undo_edit() {
  var changed = copy @plan
  if @history.undo(edit changed) { save(changed) }
}

pub fn redo_edit() {
  var changed = copy @plan
  if @history.redo(edit changed) { save(changed) }
}

fn save(changed: Plan) {
  day = local_date()
  @today = day
  @is_typing = false
  @logbook.change(it => it.write(changed, day))
}

fn forget_history() {
  @history.clear()
  @is_typing = false
}

fn local_date() -> Date { locale.local_date(Clock.now()) else time.date(Clock.now()) }
