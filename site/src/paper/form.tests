// Makes a long session of edits both on the page and in a plain model, and compares what's drawn
// with the model after each one.
import random
import test_tabs { BrowserTab, css, open_tab, wait }
import ../driving { flip_run, pick_lift, toggle_on_the_map }
import ../model { Draft, Person, Way }
import ../mountain { Lift }
import ../plan { Lap }
import ../reading { early_lap_lines, faults, keep_off_lines, no_open_way, unswept, verdict }

with test_tabs

type Edit =
  | open_or_close
  | click_the_map
  | remove_a_run
  | take_an_offer
  | pick_a_lift
  | rename
  | set_the_start
  | add_a_patroller
  | take_one_off
  | add_an_early_lap
  | remove_an_early_lap
  | back_to_yesterday
  | undo
  | redo
  | reload
  | sleep_on_it

// Sessions are dealt from this, so that each has every kind of edit and most change a route.
const deck: List<Edit> = Edit.all + [
  :open_or_close, :click_the_map, :click_the_map, :click_the_map, :remove_a_run, :rename, :rename,
  :undo, :add_an_early_lap, :add_an_early_lap, :add_an_early_lap,
]

const typed_names: List<Text> = ["", "Sam", "sam ", "Anouk ", "CLEO", "Sam (2)", "Patroller 3"]
const typed_starts: List<Text> = ["15:45", "16:00", "23:50"]

data Session { now: Draft, yesterday: Draft, past: List<Draft> = [], undone: List<Draft> = [] }

fn Session.change(edit self, make_change: fn(edit Draft)) {
  before = copy @now
  make_change(edit @now)
  if @now != before {
    @past.push(before)
    @undone = []
  }
}

fn Session.change_way(edit self, who: Int, lap: Lap, make_change: fn(edit Way)) {
  @change(it => {
    if lap == :sweep {
      make_change(edit it.crew[who].sweep)
    } else if edit it.crew[who].early is some(way) {
      make_change(edit way)
    }
  })
}

fn one_of<T: Copy>(choices: [T], roll: Int) -> T? {
  if choices.is_empty() { none } else { choices[roll % choices.size] }
}

// However much is typed in one visit, it's one edit.
fn visit_field(tab: BrowserTab, field: Str, attempts: [Text]) {
  tab.focus("Print")
  for attempt in attempts {
    tab.type(field, attempt)
    tab.press("enter")
  }
}

// `roll` chooses among the laps, runs, lifts or names that the edit could use.
fn Session.make(edit self, tab: BrowserTab, kind: Edit, who: Int, roll: Int) {
  (person, name) = (copy @now.crew[who], @now.heading(who))
  lap: Lap = if person.early is not none and roll < 600 { :early } else { :sweep }
  way = person.way(lap) else panic("they have this lap")
  route = if lap == :early { "{name}’s early lap" } else { "{name}’s route" }
  any_run = Run.all[roll % Run.all.size]
  match kind {
    :open_or_close => {
      flip_run(tab, any_run.label)
      @change(it => it.flip(any_run))
    }
    :click_the_map => {
      tab.click("Edit {route}")
      toggle_on_the_map(tab, [any_run.label])
      if way.runs.has(any_run) {
        @change_way(who, lap, it => it.runs.retain(run => run != any_run))
      } else if not @now.closed.has(any_run) {
        @change_way(who, lap, it => it.add(any_run))
      }
    }
    :remove_a_run => {
      removed = one_of(way.runs, roll) else return
      tab.click("Remove {removed.label} from {route}")
      @change_way(who, lap, it => it.runs.retain(run => run != removed))
    }
    :take_an_offer => {
      (from, _, taken) = one_of(way.stretches(), roll) else panic("no lift ends at the base")
      offers = Run.all.filter(run => run.top == from and taken != run and not @now.closed.has(run))
      offer = one_of(offers, roll / 10) else return
      tab.click(match taken {
        some(run) => "Swap {run.label} on {route}"
        none if lap == :early => "Fill {name}’s early gap from {from.label}"
        none => "Fill {name}’s gap from {from.label}"
      })

      tab.click(css(".offer b", text: offer.label))
      @change_way(who, lap, it => it.add(offer))
    }
    :pick_a_lift => {
      lift = Lift.all[roll % Lift.all.size]
      pick_lift(tab, name, lift.label, lap: lap)
      if lift != way.lift { @change_way(who, lap, it => it.ride(lift)) }
    }
    :rename => for visit in 0..=roll % 2 {
      others = typed_names.filter(it => it != @now.crew[who].name)
      typed = one_of(others, roll / 2 + visit) else return
      visit_field(tab, "Name of patroller {who + 1}", ["Oops", typed])
      @change(it => it.crew[who].name = typed)
    }
    :set_the_start => for visit in 0..=roll % 2 {
      typed = one_of(typed_starts.filter(it => it != @now.start), roll / 2 + visit) else return
      visit_field(tab, "Sweep starts", ["01:01", typed])
      @change(it => it.start = typed)
    }
    :add_a_patroller => {
      tab.click("Add a patroller")
      @change(it => it.crew.push(Person("", :summit_chair, [])))
    }
    :take_one_off => {
      tab.click("Take {name} off the sweep")
      @change(it => _ = it.crew.remove(who))
    }
    :add_an_early_lap => if person.early is none {
      tab.click("Add an early lap for {name}")
      @change(it => it.crew[who].early = it.new_early_lap())
    }
    :remove_an_early_lap => {
      owner = @now.crew.find_where(it => it.early is not none) else return
      tab.click("Remove {@now.heading(owner)}’s early lap")
      @change(it => it.crew[owner].early = none)
    }
    :back_to_yesterday => if @now != @yesterday {
      tab.click("Back to yesterday’s plan")
      earlier = copy @yesterday
      @change(it => it = earlier)
    }
    :undo => {
      earlier = @past.pop() else return
      tab.click("Undo")
      @undone.push(replace(edit @now, earlier))
    }
    :redo => {
      // There's seldom anything to redo by chance.
      for _ in 0..2 { @make(tab, :undo, 0, roll) }
      later = @undone.pop() else return
      tab.click("Redo")
      @past.push(replace(edit @now, later))
    }
    :reload => {
      tab.reload()
      self = Session { now: @now, yesterday: @yesterday }
    }
    :sleep_on_it => {
      // A tooltip under the resting pointer would have timers to run all night.
      tab.hover("Print")
      wait(24h)
      @yesterday = @now
    }
  }
}

fn Session.check_form(self, tab: BrowserTab) {
  expect unswept(tab) == @now.unswept().map(run => "{run.label}")
  expect no_open_way(tab) == @now.no_open_way()
  expect keep_off_lines(tab) == @now.keep_off_lines()
  expect faults(tab) == @now.faults()
  expect early_lap_lines(tab) == @now.early_lap_lines()
  expect tab.texts(css(".facts dd"))[1] == @now.start
  expect tab.texts(css(".slip h3, .slip .stamp, .slip .ride span, .slip time, .slip li p"))
    == List.filled_by(@now.crew.size, who => @now.slip(who, @yesterday)).flat_map(lines => lines)
  expect tab.is_visible(css(".slip time")) == (@now.gap_count() == 0)
}

fn Session.check_editor(self, tab: BrowserTab) {
  expect verdict(tab) == @now.verdict()
  expect tab.texts(css(".chain > li"))
    == @now.ways().flat_map(it => it.stretches()).map(((from, to, taken)) => match taken {
      none => "Gap: {from.label} to {to.label}"
      some(run) if @now.closed.has(run) => "Closed: {run.label}"
      some(run) => "{run.label}"
    })

  expect tab.texts(css(".route .lift")) == @now.ways().map(it => "{it.lift.label}")
  expect tab.is_disabled(css("[aria-label=Undo]")) == @past.is_empty()
  expect tab.is_disabled(css("[aria-label=Redo]")) == @undone.is_empty()
}

test "the form keeps the brief's rules after every edit" {
  set_time_limit(4m)
  tab = open_tab("/")
  var dice = random.new(each(1, 2, 3))
  var session = Session { now: Draft.sample(), yesterday: Draft.sample() }
  var edits = deck + deck + deck, had_an_effect = Set<Edit>()
  dice.shuffle(edit edits)
  for kind in edits {
    before = copy session
    session.make(tab, kind, dice.below(session.now.crew.size), dice.below(1000))
    if session != before { had_an_effect.add(kind) }
    session.check_form(tab)
    session.check_editor(tab)
  }

  expect Edit.all.filter(kind => not had_an_effect.has(kind)) == []
}

// A random session soon has a gap, and then no times. These have none until their last step.
test "short crews' early laps, ropes and times agree with the model" {
  set_time_limit(4m)
  tab = open_tab("/")
  var dice = random.new(each(1, 2, 3, 4, 5, 6, 7, 8))
  var session = Session { now: Draft.sample(), yesterday: Draft.sample() }
  for (kind, times) in [
    (Edit.take_one_off, 1 + dice.below(4)),
    (Edit.open_or_close, dice.below(4)),
    (Edit.add_an_early_lap, 4),
    (Edit.remove_a_run, 1),
  ] {
    for _ in 0..times {
      session.make(tab, kind, dice.below(session.now.crew.size), dice.below(1000))
    }

    session.check_form(tab)
    session.check_editor(tab)
  }
}

test "no run of clicks and keys makes the page panic" {
  set_time_limit(2m)
  open_tab("/").run_random_steps(150)
}
