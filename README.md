# Closing Sweep Sheet

At the end of the day a ski patrol skis every open run, to make sure that nobody is left on the
hill. That's the **sweep**. Where runs meet, patrollers wait for their colleagues above. Otherwise a
guest could come down behind them, onto a run that has already been cleared.

On this web page the patrol's leader plans the sweep of Mount Vesper, an invented mountain. The page
works out the waits, and draws a black-and-white form to print. You'll need these words:

- A **junction** is where runs meet. The base and the tops of the three lifts are junctions too.
- A **route** is one patroller's lift, and their chain of runs from its top to the base.
- A **gap** is a stretch of a route that has no run. A **fault** is a gap or a closed run in a
  route.
- A **slip** is one patroller's tear-off piece of the form, with a **stop** at each of their
  junctions.
- The **leader's part** is the top of the form. Its **unswept box** lists the open runs that nobody
  has.
- An **early lap** is a second route, which a short crew skis before the sweep. They **rope off**
  its runs and ride back up, while those affected **hold** until the leader radios that it's down.
- The **verdict**, at the top of the page, is "Ready to print" or a count of what's wrong.

## Start it

    stet run --watch       # serves the page, and prints its address
    stet test              # runs the tests, some of which need Chromium
    stet test --scripts    # also clicks, prints and kills the built page, with Python 3.10+
    stet prove             # proves the claims
    stet release           # writes the site to site/dist

The page is written in Stet, whose pages are experimental, and has been tried only in Chromium. It
has no server of its own, but it has to be served as plain files, and won't open straight from a
file.

## Plan a day's sweep

The page opens on yesterday's plan, which on a first visit is a sample that's "Ready to print". Say
that Keyhole opens today, Greta joins the crew, and Finn goes home.

1. Under "Open or close runs", switch on Keyhole, or click it on the map. The verdict is "1 run
   unswept".
2. Under "Edit routes", click "Add a patroller" and type "Greta". Click her "Gap: Summit to Base",
   and then "Fill the whole gap". She gets Skyline, Keyhole, Lantern and Main Street, and Cleo's
   slip now says to wait at Bowl Floor "for Greta off Keyhole".
3. Click "Take off the sweep", the button at the end of Finn's row. Tea Road and Snowshoe go into
   the unswept box.
4. Click "Add an early lap" in Anouk's row. The verdict is "Ready to print", and the leader's part
   says:

       Early lap: Anouk, 15:31 to 15:48
       Roped: Tea Road 15:31 and Snowshoe 15:37
       Radio Anouk, Bashir, Esme and Greta when the early lap is down.

5. Under "Rehearse", click "Play" to watch the patrol go down the hill. Then click "Print".

To change a route, click its row, and then click runs on the map to put them on or take them off. In
its chain, × removes a run, a run's name offers others, and a gap offers ways to fill it. The start
time is under the rows, at "Sweep starts".

## The rules, proved and tested

A rule that's **proved** holds for every plan, in what the form is worked out to say. No proof
covers the words or the order of the form's lines, what the page draws, prints or saves, or which
edit a control makes. Those are **only tested**, as is each rule that's listed so below.

### Slips and waits

These are proved, in sheet.stet, slip.stet and safety.stet:

- Every open run is on someone's slip or in the unswept box, and never both.
- A slip shows its owner's laps, with just their runs, their gaps and a stop at each junction.
- At each stop, a patroller waits for exactly the colleagues who come down a run into it on the same
  lap, even a closed run. That includes their first stop and the base. So nobody waits for a
  colleague who only starts there, or who arrives across a gap.
- When someone leaves a junction on the sweep as their slip says, each open run into it is clear or
  is in the unswept box. It's clear if they swept it, or waited for someone who did, or held for the
  early lap that roped and swept it.
- Nobody waits or holds forever, so long as each patroller gets past any fault somehow, and the
  leader radios those on her line.

It's only tested that no wait is listed twice, and that each run to be swept has a box for initials.

### Faults and warnings

These are proved, in fault.stet, slip.stet, stranded.stet, readiness.stet and safety.stet:

- The leader's part lists every fault, on either lap, and nothing else as one.
- The verdict is "Ready to print" exactly when there's no fault and no unswept run. Such a sheet has
  none of the three warnings that follow.
- "Dmitri may not get here. Radio the leader." names exactly the colleagues who share that stop on
  the same lap and have a fault of their own above it, once each and in the crew's order. A fault on
  an early lap is above all of its owner's sweep stops. So nobody waits unwarned for a colleague
  with a fault on the way, and at the end of the sweep every slip warns of each colleague who has
  one.
- "Unswept above: Keyhole" names exactly the unswept runs that end at that stop, on either lap, in
  the box's order.
- "No open way from a lift to Sundog." names exactly the open runs that can't be reached from a lift
  by open runs, and "No open way to the base from Ore Chute." those from which open runs don't reach
  the base. A roped run counts as open. Together they're just the open runs that no route without a
  fault could include, whether or not anyone has them.

These are only tested:

- A slip's warnings follow that stop's waits and stand out from them, and don't get it marked
  "Wait".
- "Close them, or open a way." follows the "No open way" lines once. It's "Close it, or open a way."
  if they name just one run, even in both lines.
- No fault is listed twice. An early lap's come first, and begin "Early lap: ".
- The verdict counts the unswept runs, the gaps on both laps, and each closed run in use once.

### Early laps, ropes and lifts

Each patroller may have one early lap. These are proved, in hold.stet, lifts.stet, sheet.stet and
safety.stet:

- A run is roped exactly when it's open, on an early lap and on no sweep route.
- A slip has the hold exactly when its owner has an early lap, or their sweep shares a run with one,
  open or closed, or their sweep leaves a junction where a roped run ends, even as its start or
  across a gap. So with no early lap, nobody holds. That last case is why Bashir holds in the
  example: if Anouk ran late, he would clear Main Street with guests still above him on Tea Road.
- The "Radio" line names exactly those who hold, once each and in the crew's order.
- Nobody leaves the base, so a roped run that ends there needs no hold. At the end of the sweep,
  every slip waits for, or warns of, each colleague who has an early lap.
- "Shut the Larch T-bar to guests by 15:25." is given exactly when open runs leave a lift's top and
  all of them are roped.
- Each lift has exactly one of three things: a way to the base on open runs without ropes, swept or
  not; a "Shut" line; or "Keep guests off the Larch T-bar. Every way down from it is closed or
  roped." The last needs no early lap, and a sheet that's "Ready to print" may have either line.
- On a sheet that's "Ready to print", ropes trap no guest. Open runs without ropes lead to the base
  from each such run, and from each lift that has a rope at its top and isn't shut. On other sheets,
  a guest who takes the wrong run can still come to a rope.

These are only tested:

- A new early lap is the unbroken route of open runs that has the most unswept runs. Ties go to the
  fewest minutes of skiing, and then to the first differing run in the box's order. With no such
  route, it's the Summit Chair and no runs.
- Everyone who has a roped run is told "Rope off Tea Road" directly before it, with one box to
  initial for the rope and one for the run. Any other open run on an early lap reads "Meadow (stays
  open)", with no box. The map marks roped runs.
- "Hold until the leader radios that the early lap is down." comes before the sweep's first stop.

### Times and the rehearsal

Times are estimates on a 24-hour clock. These are proved, in timetable.stet:

- All times are left off exactly when a route on either lap has a gap, or there's no crew.
- Nobody is timed to leave a junction before those they wait for could be there.
- The early lap ends at the start time, less the longest ride that anyone on it then takes to their
  sweep. The Summit Chair takes 12 minutes, the Raven Chair 9 and the Larch T-bar 6.

These are only tested:

- The exact times come from each lap's own routes alone. A closed run is timed and rehearsed as if
  it's skied.
- The "Early lap" line says who has one, and when it begins and ends. The "Roped" line has its time
  at each run's top. A "Shut" line has its time at the lift's top less the ride, or says "early"
  when there are no times. A "Keep guests off" line has no time.
- The rehearsal shows where a guest on an unswept run could end up. It plays the early lap first,
  and no guest passes a rope once it's up. Someone with no hold is "Ready at" the top of their lift
  from the beginning, and sets off at the start time.

### Names and stamps

These are proved, in names.stet and plan.stet:

- Each slip is headed by its own patroller's name. No heading is empty, and no two are the same. A
  name gets its slip's number exactly when it's blank or reads like a colleague's, with or without
  that one's number.
- A slip is stamped "New route" exactly when its owner can't be found in yesterday's plan with the
  same routes on both laps. People are known by their names. Those with a blank or shared name are
  known by their place in the crew, so long as all who have that name keep theirs.

These are only tested:

- Names read alike if they differ only in case, spacing or invisible characters, and two numbered
  headings never do. A name is tidied of extra spaces and control characters, and its field takes 30
  characters. The rest of the page names people as their slips are headed.
- A name reads in the direction of its first letter, and sits where any other name would. Its number
  is part of it, so that's on the left of a Hebrew or Arabic name.

### Edits

These are proved, in plan.stet, route.stet, advice.stet, mountain.stet and logbook.stet:

- Opening or closing a run changes nothing else in the plan, so a closed run stays on its routes.
- Setting one lap's route changes nothing else about its patroller.
- Removing a run leaves a gap where it was, even the first or the last. The lift and the other runs
  stay as they were, in order.
- Adding a run drops just the runs that can't be skied on one descent with it, which its menu item
  names. The lift stays if the run can be reached from it, and otherwise becomes the Summit Chair.
- Picking a lift drops just the runs that can't be reached from it.
- None of those three edits puts a run out of its patroller's reach. Here a junction can be reached
  exactly when a chain of runs, open or closed, leads down to it. So an edit can leave a gap that no
  open run crosses, as adding Home Run to Finn's sample route does while Cutoff is closed.
- "Fill the whole gap" offers only a way that crosses all of it, on open runs. The single runs in
  that menu may lead elsewhere.
- Today's edits never change yesterday's plan, and the next day starts from the last of them.

These are only tested:

- A closed run can't be added to a route. A notice tells of any runs that an edit drops, and of a
  move to the Summit Chair.
- A way across a gap is suggested when there is one, and the best is chosen as for a new early lap.
- An early lap has a row of its own, and is edited, undone and saved as a sweep route is. The map
  edits the row that's picked, and names its lap.
- Each edit is saved in the browser, and can be undone. All that's typed in one visit to a field is
  one step. A start time that's cleared or half typed is ignored.

One rule is **checked at run time**: a saved plan in which a route climbs is refused as it's read.

### The paper

These are only tested:

- Only the form is printed, and the sample's fits on one sheet of A4 or Letter. A sheet with faults
  or unswept runs still prints, since the sweep has to go out, and says so at the top, with a black
  banner over any unswept runs.
- The leader's part has the unswept box, the "No open way" lines, the "Keep guests off" lines and
  the faults, and then the lines "Early lap", "Roped", "Shut" and "Radio". A line with nothing to
  name is left off. Runs are in the box's order, people in the crew's, and lifts in the order
  Summit, Raven, Larch.
- A slip stays in one piece, with any early lap on the left, or on top on a phone. One that would be
  nearly a page tall is set across the page in columns, if it has warnings or anyone has an early
  lap.

### Clicks and keys

These are only tested:

- One click or tap works the control that it began on, since nothing moves while it's pressed. If a
  menu is open, a click outside it only closes the menu.
- Ctrl+Z and Ctrl+Shift+Z do just what Undo and Redo do, even in a field. So does the Undo in the
  browser's own menus, when the browser offers it.
- After a patroller, an early lap or a run is removed, in a row or on the map, Space and Enter
  change nothing until you move to another control. The keyboard rests there, and Tab goes on from
  that row, chain or run. It also steps out of a row's controls when undo or redo changes the size
  of the crew.

## Limits

- "New route" compares with the plan at midnight, and not with the last sheet printed, so a route
  that's changed the evening before gets no stamp.
- The sheet can't tell which Sam is which. Those with a blank or shared name are all stamped if any
  of them has come, gone or moved up, and none is if they trade slips and routes under the same
  numbers.
- Names that only look alike aren't numbered, such as O'Neil and O’Neil, or two Sams of whom one has
  a Cyrillic а.
- A heading can end in two numbers: "Sam", "Sam" and "Sam (3)" on slips 3 to 5 are printed as "Sam
  (3)", "Sam (4)" and "Sam (3) (5)".
- Undo ends at a reload, so "Back to yesterday's plan" and then a reload loses the day's edits.
  Undoing a removal keeps the picked number, which may then be someone else's.
- An edit while the computer's date is wrong can lose yesterday's plan, and the stamps with it.
- A tab that's still running a version from before early laps drops them when it saves. Reload it
  first.
- A slip's height is only estimated, and one that's taller than a page is split. That can happen
  with ten people on one long route, or with many very long names, and in columns too with a larger
  crew.
- A phone can cut off the end of a run's menu, until the menu is scrolled sideways.
- While a notice shows, Tab doesn't reach the preview.

## The code and its tests

The rules are the plain files at the top of site/src, and desk.stet holds the state. editor/ draws
the controls and the map, and paper/ draws the form from form_facts.stet. Draw any name with
crew_names.stet.

The page's tests work it through driving.tests, and read it back through reading.tests.
paper/form.tests makes random sessions of every kind of edit, and after each step compares the form
with a plain model, in model.tests. timetable.tests checks the sweep's times against patrollers who
know nothing but their slips. app.tests has the example above.

The scripts in test/ drive the built page in Chromium. They use a real pointer and the browser's own
Undo, read where right-to-left names are drawn, and check that edits outlast a browser that's killed
three seconds later. paper.py prints PDFs on A4 and Letter, with crews of up to 14, or 10 who all
have early laps. It checks that all the text is there in black and white, that no slip is split, and
that the leader's warnings are on the first page. No real printer has been tried.

The page uses Stet's look, icons, tabs, menus, toasts, tooltips, shortcuts and extra/undo. It leaves
out:

- extra/sortable, since the mountain decides the order of a route's runs.
- extra/data_table, since the form is fixed paper, with nothing to sort or filter.
- extra/panes, since the form has a paper's width, and the halves stack on a phone.
- extra/zoomable, since the whole map is in view, and its double click would also edit a run.
- combobox, since at most three runs leave a junction, and dialog, since undo does in place of
  asking.
