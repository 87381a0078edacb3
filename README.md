# Closing Sweep Sheet

An editor for a ski patrol's end-of-day sweep of Mount Vesper, an invented mountain. Beside your
edits it draws a black-and-white form, with a tear-off slip for each patroller that says where to
stop, whom to wait for and what's wrong above. It's a web page with no server of its own, written in
Stet. It has to be served as plain files, and won't open straight from a file.
Stet's pages are experimental, and this one has been tried only in Chromium.

    stet run --watch       # serves the page, and prints its address
    stet test              # runs the tests, some of which need Chromium
    stet test --scripts    # also clicks, prints and kills the built page, with Python 3.10+
    stet prove             # proves the claims
    stet release           # writes the site to site/dist

## Using it

The page opens on yesterday's plan, which on a first visit is a sample. Each edit is saved in the
browser and can be undone, and the plan that you end the day with is tomorrow's starting point.

1. **Open or close runs** with the switches, or by clicking the map.
2. **Edit routes.** Pick a patroller, and click runs on the map to put them on or take them off. In
   the chain, × removes a run, a run's name offers others, and a gap offers ways to fill it.
   "Add an early lap" gives someone a second row. The map edits the row that's picked, and names its lap.
3. **Rehearse** to watch the sweep go down the hill, and see where a missed guest could end up.
4. **Print.** Only the form is printed, and the sample's fits on one sheet of A4 or Letter.

A click or a key changes only what it was aimed at.

- **One click or tap works the control that it began on,** since nothing moves while it's pressed. If
  a menu is open, a click outside it only closes the menu.
- **Ctrl+Z and Ctrl+Shift+Z** do just what Undo and Redo do, even in a field. So does the Undo in the
  browser's own menus, when the browser offers it.
- **After a removal, Space and Enter change nothing,** until you move to another control. That goes for
  a patroller, an early lap, and a run that's taken off in its chain or on the map. The keyboard rests
  there, and Tab goes on from that row, chain or run. It also steps out of a row's controls when undo
  or redo changes the size of the crew.

## Warnings

A sheet with faults still prints, since the sweep has to go out. So at each stop, after any waits, a
slip may have two more lines. Neither is a wait, and neither gets the stop marked "Wait".

- **"Dmitri may not get here. Radio the leader."** This names, in the crew's order, each colleague who
  stops there too and has a gap or a closed run between their own lift and that junction. Trouble
  lower down doesn't count, and nor does trouble on the route of someone that they wait for.
- **"Unswept above: Keyhole"** names each run in the unswept box that ends there.

A closed run can't be used as a way to an open one. So the leader's part names, under the unswept
box, the open runs that no route can sweep, whether or not anyone has them.

- **"No open way from a lift to High Road and Sundog."** These don't begin at the top of a lift, and
  no open runs lead down to them from one.
- **"No open way to the base from Ore Chute."** These don't end at the base, and no open runs lead
  down to it from them.
- **"Close them, or open a way."** follows once. If there's just one run, even one that's in both
  lines, it's "Close it, or open a way."

Runs are named in the unswept box's order, and a line with no names is left off. A slip that would
be nearly a page tall is set across the page in columns, so that it isn't split, if it has warnings or
anyone has an early lap.

## A lift with no way down

**"Keep guests off the Larch T-bar. Every way down from it is closed or roped."** The leader's part has
this for each lift from whose top no chain of open runs without ropes leads to the base, unless it has
a "Shut" line (below). An unswept run counts as a way down. The lines go in the order Summit, Raven,
Larch, after any "No open way" lines and before the faults. They have no time, and need no early lap.
Like a "Shut" line they leave the verdict alone, so a sheet that's "Ready to print" may have them.

## Early laps

A short crew skis some runs early, ropes them off, and rides back up for the sweep. Each patroller may
have one early lap, which is a second route from a lift to the base. It's edited, undone, saved and
carried to tomorrow as a sweep route is, and an edit to one lap never changes the other. With no early
lap, the form has none of what follows.

- **"Add an early lap"** starts it as the unbroken route of open runs that has the most unswept runs.
  Ties go to the fewest minutes of skiing, and then to the first differing run, in the unswept box's
  order. With no such route, it's the Summit Chair and no runs.
- **Ropes.** An open run that's only on early laps is roped, and isn't unswept. Everyone who has it is
  told "Rope off Tea Road" directly before it, with a box for initials. Any other open run on an early
  lap reads "Meadow (stays open)", with no box. The map marks roped runs.
- **A slip** stays one piece, with the early lap first: on the left, or on a phone, on top. "New route"
  compares both laps with yesterday's.
- **Waits** hold within each lap, so nobody waits for someone's other lap. The hold does that job.
- **The hold** comes before the sweep's first stop: "Hold until the leader radios that the early lap is
  down." Gaining or losing it doesn't stamp a slip. It's on the slips of just these people:
  - Anyone who has an early lap.
  - Anyone whose sweep route shares a run with an early lap, open or closed. A gap isn't a run.
  - Anyone whose sweep leaves a junction where a roped run ends, even if they start there, or go on
    across a gap. Nobody leaves the base, so that doesn't count. They hold even if they share no run
    with an early lap, since no guest may drift onto a cleared run. Take Finn off the sample and give
    Anouk an early lap, and she ropes Tea Road, which ends at Midway Hut. If she ran late and Bashir
    and Esme didn't hold, they would clear Main Street from there, with guests still on Tea Road.
- **Warnings.** "May not get here" works within each lap too, but a fault on someone's early lap counts
  as above all their sweep stops, even the first. "Unswept above" appears on both laps.
- **Faults** on an early lap are listed first, each beginning "Early lap: ". The verdict counts both
  laps, and a closed run once.
- **Times.** The sweep's come from sweep routes alone. The early lap is timed the same way, but ends at
  the start time less the longest ride that anyone on it then takes to their sweep. The Summit Chair
  takes 12 minutes, the Raven Chair 9 and the Larch T-bar 6. A gap on either lap leaves off all times.
- **The rehearsal** plays the early lap first, and no guest passes a rope once it's up. Someone with no
  hold is "Ready at" the top of their lift from the beginning, and still sets off at the start time.

The leader's part has these lines after the faults. One with nothing to name is left off.

- **"Early lap: Bashir and Esme, 15:22 to 15:48"**, in the crew's order.
- **"Roped: Tea Road 15:31 and Snowshoe 15:37"**, in the unswept box's order, with the early lap's time
  at each top.
- **"Shut the Larch T-bar to guests by 15:25."** This is for each lift whose top has open runs leaving
  it, all of them roped. The time is the early lap's there, less the ride. Without times it's "Shut the
  Larch T-bar to guests early."
- **"Radio Cleo, Dmitri and Finn when the early lap is down."** This names everyone who holds, in the
  crew's order and as their slips are headed, with or without times.

## The rules

These are **proved** of what the sheet is worked out to say, for every plan. No proof covers what the
page then draws, prints or saves, or which edit a control makes. A *fault* is a gap or a closed run in
someone's route.

| The slips | Where |
|-|-|
| Every open run is on someone's slip or in the unswept box, and never both. | sheet.stet |
| A slip shows its owner's laps, with just their runs and a stop at each junction from their lift to the base. A stretch that has no run is shown as a gap. | slip.stet |
| At each stop, a patroller waits for exactly the colleagues who come down a run into it on the same lap. | slip.stet |
| When someone leaves a junction on the sweep as their slip says, each open run into it is clear or is in the unswept box. It's clear if they swept it, or waited for someone who did, or held for the early lap that roped and swept it. | safety.stet |
| Nobody waits or holds forever, so long as each patroller gets past any fault somehow, and the leader radios those on her line once the early lap is down. | safety.stet |
| Each slip is headed by its own patroller's name. No two headings are the same, and none is empty. A name gets a number exactly when it's blank or reads like a colleague's, with or without that one's number. | names.stet, plan.stet |
| A slip is stamped "New route" exactly when its owner can't be found in yesterday's plan with the same laps. "Where the brief is silent" says how people are recognized. | plan.stet, names.stet |
| Times are left off exactly when a route on either lap has a gap or there's no crew. Nobody is timed to leave a junction before those they wait for could be there. The early lap ends at the start time less the longest ride back up. | timetable.stet |

| Early laps | Where |
|-|-|
| A run is roped exactly when it's open, on an early lap and on no sweep route. | sheet.stet |
| A slip has the hold exactly when its owner has an early lap, or their sweep shares a run with one, or their sweep leaves a junction where a roped run ends. With no early lap, nobody holds. | hold.stet, sheet.stet, safety.stet |
| The leader is told to radio exactly those whose slips have the hold, once each and in the crew's order. | sheet.stet |
| At the end of the sweep, every slip waits for, or warns of, each colleague who has an early lap. So a roped run that ends at the base needs no hold. | safety.stet |
| A lift is to be shut exactly when open runs leave its top and all of them are roped. | lifts.stet |
| On a sheet that's "Ready to print", ropes trap no guest: from each open run that isn't roped, and from each lift that's left running with a rope at its top, open runs with no rope lead to the base. On other sheets, a guest who takes the wrong run can still come to a rope. | safety.stet |

| Faults and warnings | Where |
|-|-|
| The leader's list has every fault, on either lap, and nothing else. | fault.stet, sheet.stet |
| The verdict is "Ready to print" exactly when every open run is on a route, no closed run is, and each route is unbroken from its lift to the base. Early laps count as routes. | readiness.stet |
| A sheet that's "Ready to print" has no "No open way" line, and no warning on any slip. | readiness.stet |
| A stop warns of a colleague exactly when they stop there on the same lap and have a fault above it. A fault on their early lap counts as above their whole sweep. Each is named once, in the crew's order. | slip.stet, fault.stet |
| Nobody waits unwarned for a colleague whose own route has a fault on the way there. At the end of the sweep, every slip warns of each colleague who has a fault. | safety.stet |
| A stop warns of a run exactly when it's in the unswept box and ends there, and keeps the box's order. | slip.stet, sheet.stet |
| An open run is in a "No open way" line exactly when no unbroken route of open runs, from a lift to the base, could include it. Each line has just the runs that "Warnings" describes. A roped run counts as open here. | stranded.stet |
| On every sheet, ready or not, each lift has exactly one of these: a way to the base on open runs without ropes, a "Shut" line, or a "Keep guests off" line. | lifts.stet |

| Edits | Where |
|-|-|
| Opening or closing a run changes nothing else in the plan. | plan.stet |
| Setting one lap's route changes nothing else about its patroller. | plan.stet |
| Removing a run from a route leaves a gap where it was, even if it was the first or the last. The lift and the other runs stay as they were, in order. | route.stet |
| One junction can be reached from another exactly when a chain of runs, open or closed, leads down to it. | mountain.stet |
| Adding a run drops just the runs that can't be skied on one descent with it, which are the ones that its menu item names. The lift stays if the run can be reached from it, and otherwise becomes the Summit Chair. | route.stet, advice.stet |
| Picking a lift drops just the runs that can't be reached from it. | route.stet |
| Adding, removing and picking a lift never put a run out of its patroller's reach. | route.stet |
| "Fill the whole gap" offers only a way that crosses all of it, on open runs. The single runs in that menu may lead elsewhere. | advice.stet |
| Today's edits never change yesterday's plan, and the next day starts from the last of them. | logbook.stet |

Since "reach" and "one descent" count closed runs as ways down, an edit can leave a gap that no open run
crosses. Adding Home Run to Finn's sample route does, as Cutoff is closed. It's flagged like any other gap.

These are **only tested**:

- **Where the proofs stop.** How a name is tidied, which names are blank or read alike, and that two
  numbered headings never do; the order of the faults and the waits, and that none is listed twice;
  the order of the runs in a "No open way" line, and of the "Keep guests off" lines; the counts in a
  verdict that isn't "Ready to print"; that a way is suggested when there is one, and that it's the
  best; the sample's routes; and the exact times. The sweep's times are checked against patrollers who
  know nothing but their slips.
- **Of early laps:** the route that a new one starts as; which runs read "Rope off" or "(stays open)",
  and their boxes; and the words, order and times of the leader's lines. paper/early_lap.tests and
  paper/hold.tests have these, and so does the plain model.
- **The page:** its drawing and controls, the refusal of a closed run, the rehearsal, saving, undo
  and the change of day. paper/form.tests makes random sessions of edits to the runs, both laps,
  lifts, names, crew and start, with undo, redo, reloads and new days. After each step it compares the
  slips, their times, the leader's part and the verdict with a plain model, in model.tests.
  paper/warnings.tests checks the warnings' words and their order, and the choice of "it" or "them".
  test/crash.py checks that edits outlast a browser that's killed three seconds later.
- **Clicks, keys and directions.** test/clicks.py presses each button and field with a real pointer,
  and checks that none of them moves. undo.tests tries the keys for Undo and Redo at each stop of Tab,
  and test/edit_menu.py the browser's own Undo. editor/removals.tests tries the keys after each kind of
  removal. test/directions.py reads where each character is drawn, with Hebrew and Arabic names.
- **The paper.** test/paper.py prints the built page to PDF in Chromium, on A4 and Letter, with crews
  of up to 14. It checks that all of the preview's text is there in black and white, that no slip is
  split across pages, and that the first page has the faults, the "No open way" and "Keep guests
  off" lines and the unswept box, under a black banner. It also checks that a slip's warnings stand out
  from its waits. With early laps it tries crews of up to 10 who all have one, and 14 of whom one does,
  and checks the leader's lines and the laps' headings.
  paper/printout.tests measures that banner and the boxes for initials. No real printer has been tried.

One rule is **checked at run time**: a saved plan in which a route climbs is refused as it's read.

## Where the brief is silent

- The base and the tops of the lifts are junctions too. So at the base everyone waits for all whose
  runs reach it, and someone who starts partway down waits there for those above. Nobody waits for a
  colleague who only starts at a junction, or who reaches it across a gap.
- A closed run stays on its routes, flagged, until the leader reroutes them, and colleagues still
  wait for whoever has it. The times and the rehearsal still have them ski it. A closed run can't be
  added to a route.
- Adding a run, or picking a lower lift, drops the runs that can't be skied on the same descent.
  Adding one that the patroller's lift doesn't serve moves them to the Summit Chair. A notice says so.
- With nothing unswept, "Add an early lap" gives the quickest open route. An early lap that has no
  runs yet still puts the hold on its owner's slip.
- A roped run has two boxes for initials, one for the rope and one for sweeping it.
- All that's typed in one visit to a field is one step to undo.
- A start time that's cleared or half typed is ignored, and the sheet keeps the last whole one.
- A sheet with unswept runs or faults can be printed, and says so at the top.
- Times are estimates on a 24-hour clock, and are left off while any route has a gap.
- Names read alike if they differ only in case, spacing or invisible characters. One that's blank or
  shared gets its slip's number. So does one that reads like a colleague's with its number.
- A name reads in the direction of its first letter, and sits where any other name would, on the
  screen and on paper. Its slip's number is part of it, so that's on the left of a Hebrew or Arabic name.
- A slip is stamped "New route" unless its owner had the same routes yesterday. People are known by
  their names. Those with a blank or shared name are known by their place in the crew, so long as
  all who have that name keep theirs.

## Limits

- "New route" compares with the plan at midnight, and not with the last sheet printed, so a route
  that's changed the evening before gets no stamp. Nor does one Sam who takes over another's slip and
  route, if the Sams' slips have the same numbers as before.
- Undo ends at a reload, so "Back to yesterday's plan" and then a reload loses the day's edits. It
  doesn't restore who's picked: undoing a removal keeps the picked number, which may then be someone
  else's.
- Names that only look alike aren't numbered, such as O'Neil and O’Neil, or two Sams of whom one has
  a Cyrillic а.
- Those with a blank or shared name are all stamped if any of them has come, gone or moved up, since
  the sheet can't tell which Sam is which.
- A heading can end in two numbers: "Sam", "Sam" and "Sam (3)" on slips 3 to 5 are printed as
  "Sam (3)", "Sam (4)" and "Sam (3) (5)".
- A slip that's taller than a page is split. Its height is only estimated, and it isn't set in
  columns without warnings or an early lap, so slips can split with ten people on one long route, or
  with many very long names. Those in columns can too, with a larger crew.
- An edit while the computer's date is wrong can lose yesterday's plan, and the stamps with it.
- A tab that's still running a version from before early laps drops them when it saves. Reload it first.
- A phone can cut off the end of a run's menu, until the menu is scrolled sideways.
- While a notice shows, Tab doesn't reach the preview.

## The code

The rules are the plain files at the top of site/src, and desk.stet holds the state. editor/ and
paper/ draw the two halves of the page, and crew_names.stet draws a list of names for either.

It uses Stet's look, icons, tabs, menus, toasts, tooltips, shortcuts and extra/undo. These parts were
left out:

- extra/sortable, since the mountain decides the order of a route's runs.
- extra/data_table, since the form is fixed paper, with nothing to sort or filter.
- extra/panes, since the form has a paper's width, and the halves stack on a phone.
- extra/zoomable, since the whole map is in view, and its double click would also edit a run.
- combobox, since at most three runs leave a junction, and dialog, since undo does in place of asking.
