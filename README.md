# Closing Sweep Sheet

An editor for a ski patrol's end-of-day sweep of Mount Vesper, an invented mountain. Beside your
edits it draws a black-and-white form, with a tear-off slip for each patroller that says where to
stop and whom to wait for. It's a web page with no server, written in Stet. Stet's pages are
experimental, and this one has been tried only in Chromium.

    stet run --watch    # serves the page, and prints its address
    stet test           # runs the tests, some of which need Chromium
    stet prove          # proves the claims
    stet release        # writes the site to site/dist

## Using it

The page opens on yesterday's plan, which on a first visit is a sample. Each edit is saved in the
browser and can be undone, and the plan that you end the day with is tomorrow's starting point.

1. **Open or close runs** with the switches, or by clicking the map.
2. **Edit routes.** Pick a patroller, and click runs on the map to put them on or take them off. In
   the chain, × removes a run, a run's name offers others, and a gap offers ways to fill it.
3. **Rehearse** to watch the sweep go down the hill, and see where a missed guest could end up.
4. **Print.** Only the form is printed, and the sample's fits on one sheet of A4 or Letter.

## The rules

These are **proved** of what the sheet is worked out to say, for every plan.

| Rule | Where |
|-|-|
| Every open run is on someone's slip or in the unswept box, and never both. | sheet.stet |
| A slip has just its owner's runs, and a stop at each junction from their lift to the base. Any stretch that has no run is there as a gap. | slip.stet |
| At each stop, a patroller waits for exactly the colleagues who have a run that comes down into it. | slip.stet |
| Removing a run leaves a gap where it was, even if it was the first or the last. The lift and the other runs stay as they were, in order. | route.stet |
| Opening or closing a run changes no other run, and no route. | plan.stet |
| When someone leaves a junction as their slip says, each open run that feeds it has been swept by them or by someone they waited for, or else is in the unswept box. | safety.stet |
| The waits never deadlock: until everyone is at the base, someone is free to go on. This takes it that a patroller gets across any gap or closed run somehow. | safety.stet |

These are **only tested**: that the page draws the sheet and that its controls make the right edits;
the list of faults and "Ready to print"; which junctions can be reached from which, and so which
runs a new one pushes out; the suggested ways; the times and the rehearsal; and saving, undo and the
change of day. One test makes random edits and checks the drawn form against the brief's rules after
each. Another checks the times against patrollers who know nothing but their slips. The printout is
tested by its print styles and its height, and not on paper.

## Where the brief is silent

- The base and the tops of the lifts are junctions too. So everyone waits for everyone at the base,
  and someone who starts partway down waits there for those above. Nobody waits for a colleague who
  only starts at a junction, or who reaches it across a gap.
- A closed run stays on its routes, flagged, until the leader reroutes them, and colleagues still
  wait for whoever has it. A closed run can't be added to a route.
- Adding a run, or picking a lower lift, drops the runs that can't be skied on the same descent.
  Adding one that the patroller's lift doesn't serve moves them to the Summit Chair. A notice says so.
- A sheet with unswept runs or faults can be printed, and says so at the top.
- Times are estimates on a 24-hour clock, and are left off while any route has a gap.
- A slip is stamped "New route" unless someone of that name had the same route yesterday.
- A name that's blank or shared gets its slip's number.

## The code

The rules are the plain files at the top of site/src, and desk.stet holds the state. editor/ and
paper/ draw the two halves of the page.

It uses Stet's look, icons, tabs, menus, toasts, tooltips, shortcuts and extra/undo. These parts were
left out:

- extra/sortable, since the mountain decides the order of a route's runs.
- extra/data_table, since the form is fixed paper, with nothing to sort or filter.
- extra/panes, since the form has a paper's width, and the halves stack on a phone.
- extra/zoomable, since the whole map is in view, and its double click would also edit a run.
- combobox, since at most three runs leave a junction, and dialog, since undo does in place of asking.
