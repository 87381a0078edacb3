# Reviews

## 2027-01-08, of edafd2d

One bug, in undo by keyboard. I found no wrong wait, warning, rope, hold or time.

**Tried,** on the built page in Chromium:

- 600 random plans against a model written for this review, with up to 8 people, early laps, gaps,
  closed runs and starts near midnight. Every slip, the leader's lines on the early lap and the
  unswept box agreed.
- About 370 plans printed to PDF, with crews of 4 to 20. No text was lost.
- Double clicks on each × and on the menus' items at three desk sizes, and double taps on a phone.
- Odd names, a cleared start time, undo and redo after several kinds of edit, the rehearsal, two tabs
  editing at once, a reload straight after an edit, a new day, a saved plan cut short and no crew.

### Bug: Ctrl+Z in a field spoils an earlier name, and doesn't undo the last edit

**Input.** On the sample, click Bashir's name, select it all and type "Greta". Click "Add a
patroller", which puts the cursor in the new row's name. Press Ctrl+Z.

**Right answer.** The new patroller goes and Greta stays, which is what the Undo button does. Ctrl+Z is
the page's key for Undo, and README.md says that each edit can be undone, and that all that's typed in
one visit to a field is one step.

**What it did.** "Patroller 7" stays, and Greta is renamed "G". Her slip is headed "G", and Anouk's
says "for G off Skyline". There's no notice, Redo is disabled, and "G" is still there after a reload.
A second Ctrl+Z makes her "Bashir" again, and a third does nothing, so Patroller 7 stays. Until a
reload, the Undo button brings Greta back.

Also seen:

- Type "Greta" as above, then type 03:45 in "Sweep starts" and press Ctrl+Z there. The start stays
  15:45, and Greta becomes "G". With no name typed before, the key does nothing.
- Add a patroller, type "Greta", add another and press Ctrl+Z. Both rows stay, and her name is erased.

### For the owner to decide

I saw each of these. README.md's rules or limits allow them, but they could hurt.

1. **A lift can be left running into ropes,** on a sheet that isn't "Ready to print". Close High Road,
   and let three early laps ski Larch Glade and Meadow; Wingtip, Lantern and Main Street; and Skyline,
   Sundog, Snowshoe and Meadow, with the sweeps only on Cleo's and Dmitri's sample routes. The T-bar's
   guests have just Tea Road, and every open run from its foot is roped. The leader is told that Tea
   Road is unswept, but gets no "Shut" or "No open way" line. Should those lines count ropes lower
   down?
2. **A lift whose runs are all closed gets no "Shut" line.** Take Finn off, send Anouk down Skyline,
   Sundog, Snowshoe and Meadow, and close High Road, Larch Glade and Tea Road. The sheet is "Ready to
   print", and says nothing of the T-bar. Should it?
3. **A route that's changed the evening before has no "New route" stamp** on the next day's sheet,
   though its owner has never been given it. Should the stamp compare with the last sheet printed?
4. **"Back to yesterday's plan" and then a reload loses the day's edits for good.** It's one click,
   and nothing is asked.
5. **Tall slips are split across pages** a little sooner than README.md's "a dozen people" and "very
   long names". On one five-run route it takes 11 people, or 10 on Letter with names such as "Cleo
   Marchetti". Slips in columns split too, for 11 such names who all have early laps. Some sheets of
   20 people on mixed routes split while "Ready to print". None of the smaller mixed crews that I
   tried did.
6. **Undoing a removal picks someone else.** Pick Dmitri, take Anouk off and undo, and the map now
   edits Cleo's route.
7. **O'Neil and O’Neil aren't numbered,** so a wait for one reads like a wait for the other.
8. **An edit in the version from before early laps erases them all,** without a notice.
9. **The hold is on more slips than the ticket says.** With Finn off and an early lap for Anouk, Bashir
   and Esme hold. That's README.md's open question, and its reason is sound: keep it.

## 2027-01-08, of 28bcedc

Two bugs: a click that's lost, and a line that's printed out of order. I found no wrong wait, rope, hold
or time. The code is as it was for the review above, so that one's bug and questions still stand.

**Tried,** on the built page in Chromium, where that review didn't look:

- Single clicks and taps on the rows' controls, at widths of 320 to 1366, and what a click on each
  letter of a run's name on the map would hit.
- 60 random ready plans, rehearsed half a minute at a time. Everyone set off down each run when their
  slip said, and no guest was left. Also undo and redo during a rehearsal, and with a menu open.
- 200 random forms at a paper's width, with crews of up to 16. No text overlapped or left its slip.
  One was printed to PDF in landscape, on A5 and Legal, from a phone's size, and in dark and high-contrast
  modes, and lost no text.
- Names in Hebrew and Arabic, a name typed through an IME, a start time typed in ten ways, six time
  zones, printing and undo after midnight, blocked storage, a browser killed 50 ms after an edit, and a
  crew of 80.

### Bug: a click in another row is lost, and repeating it can edit the wrong person's route

**Input.** In a window of 1280 by 720, on the sample, rename Anouk to "Maria Fernandez". Click the ×
beside The Gully in Cleo's row, 6 pixels below its middle. Then click again without moving the mouse.

**Right answer.** The first click takes The Gully off Cleo's route and flags the gap. README.md says
that × removes a run, and it does so at 1366 by 768. Dmitri's route stays as it was entered.

**What it did.** The rows jump up 19 pixels as the button goes down, and the first click removes
nothing. The second takes Ore Chute off Dmitri's route, and Cleo still has The Gully. The gap is flagged
on Dmitri's route, and Undo mends it.

A first click on the very middle of an × is lost too, though the second then does nothing. The lift, a
run's menu and "Add an early lap" lose clicks in the same way, and repeating one on Bashir's "Add an
early lap" gave the lap to Cleo. I also saw a first click or tap lost in each of these:

- The untouched sample at 1152 by 720, on the × of Cleo's The Gully.
- The sample at 1200 by 800, after adding an early lap for Anouk, on the × of Bashir's Sundog.
- The same at 1366 by 768, with Anouk renamed "Christopher Anderson".
- A phone 360 wide, with Anouk renamed so and no early lap, on that same ×.

### Bug: a Hebrew or Arabic name is printed in the middle of the early lap's times

**Input.** On the sample, open Cutoff, add an early lap for Finn, and rename him "דנה".

**Right answer.** From left to right, the leader's line has "Early lap:", the name, and ", 15:39 to
15:54", as in README.md and the ticket's first case.

**What it did.** From left to right, it has "Early lap: 15:39 ,", the name, and "to 15:54", both in the
preview and in print layout. It shows only in a picture, since the page's text is in the right order.
Two such names side by side in a list, as in the "Radio" line, also change places.

### For the owner to decide

1. **After "Take off the sweep", Space or Enter takes off the next person too.** Click Cleo's button and
   press Space, as if to scroll, and Dmitri goes as well. Each gets a notice, and can be undone. Should
   the focus move to something harmless?
2. **A half-typed start time is ignored without a word.** Delete the hour, type 30 for the minutes and
   click elsewhere. The sheet keeps 16:00, and is "Ready to print".
3. **An edit while the computer's date is wrong loses yesterday's plan.** Edit Bashir's route, set the
   date back a day, edit Cleo's and put the date right. Neither slip is stamped, and the page says "This
   is yesterday's plan".
4. **On a phone, a run's menu cuts off the runs that a swap would drop,** until it's scrolled sideways.
   At 390 wide, the one for Anouk's Skyline ends "High Road and Larch Gla".
5. **The released page doesn't open from a file.** It says "Put it on a web server", so a hut with no
   network has to run one. Is that what SPEC.md's "with no server" allows?
