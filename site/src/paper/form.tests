// Holds what's drawn to the brief's rules, through a long session of edits. The expected lines are
// worked out from the page's own text, without the code that makes the slips.
import random
import test_tabs { BrowserTab, css, open_tab }
import ../mountain { Junction }
import ../reading { chain, flip_run, slip_legs, slip_names, unswept }
import ../words { in_a_list }

with test_tabs

fn runs_in(lines: [Text]) -> List<Run> {
  lines.filter_map(
    line => Run.all.first_where(run => line == run.label or line == "Closed: {run.label}")
  )
}

fn expected_stop(junction: Junction, owner: Int, names: [Text], routes: [List<Run>]) -> List<Text> {
  var awaited = List<Text>(), lines = List<Text>()
  for who, runs in routes {
    for run in runs.filter(it => who != owner and it.bottom == junction) {
      awaited.push(names[who])
      lines.push("for {names[who]} off {run.label}")
    }
  }

  if awaited.is_empty() { return [junction.label] }
  if junction == :base { return ["Wait Base", "for {in_a_list(awaited)}"] }
  ["Wait {junction.label}"] + lines
}

fn check_form(tab: BrowserTab, closed: Set<Run>) {
  names = slip_names(tab)
  routes = List.filled_by(names.size, who => runs_in(chain(tab, who + 1)))
  left_out = Run.all.filter(run => not closed.has(run) and not routes.any(runs => runs.has(run)))
  expect runs_in(unswept(tab)) == left_out

  for who, runs in routes {
    expect runs_in(slip_legs(tab, who + 1)) == runs
    lift = mountain.Lift.from_name(tab.value("{names[who]}’s lift")) else panic("no such lift")
    passed = Junction.all.filter(
      it => it == lift.top or it == :base or runs.any(run => it == run.top or it == run.bottom)
    )
    expect tab.texts(css("#slip-{who + 1} .stop p"))
      == passed.flat_map(junction => expected_stop(junction, who, names, routes))
  }
}

fn check_removal(tab: BrowserTab, who: Int, run: Run) {
  before = runs_in(chain(tab, who + 1))
  tab.click("Remove {run.label} from {slip_names(tab)[who]}’s route")
  expect runs_in(chain(tab, who + 1)) == before.filter(other => other != run)
  expect slip_legs(tab, who + 1).any(line => line.starts_with("Gap:"))
}

test "the form keeps the brief's rules after every edit" {
  set_time_limit(2m)
  tab = open_tab("/")
  var dice = random.new(each(1, 2, 3))
  var closed = Set.of([Run.keyhole, Run.last_light, Run.cutoff])
  for _ in 0..25 {
    who = dice.below(6)
    run = Run.all[dice.below(Run.all.size)]
    runs = runs_in(chain(tab, who + 1))
    match dice.below(4) {
      0 => {
        flip_run(tab, run.label)
        _ = if closed.has(run) { closed.swap_remove(run) } else { closed.add(run) }
      }
      1 if not runs.is_empty() => check_removal(tab, who, runs[dice.below(runs.size)])
      else => {
        tab.click("Edit {slip_names(tab)[who]}’s route")
        tab.press_in("{run.label} on the map", "enter")
      }
    }

    check_form(tab, closed)
  }
}

test "no run of clicks and keys makes the page panic" {
  set_time_limit(2m)
  open_tab("/").run_random_steps(150)
}
