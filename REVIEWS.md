# Reviews

## 2027-01-08, of edafd2d

One bug, in undo by keyboard. I found no wrong wait, warning, rope, hold or time.

**Tried,** on the built page in Chromium:

- 600 random plans against a model written for this review, with up to 8 people, early laps, gaps,
  closed runs and starts near midnight. Every slip, the leader's lines on the early lap and the
  unswept box agreed.
- About 370 plans printed to PDF, with crews of 4 to 20. No text was lost.
- Double clicks on each × and on the menus' items at three desk sizes, and double taps on a phone.
- Odd names, a cleared start time, undo and redo after several kinds of edit, the rehearsal, two tabs
  editing at once, a reload straight after an edit, a new day, a saved plan cut short and no crew.

### Bug: Ctrl+Z in a field spoils an earlier name, and doesn't undo the last edit

**Input.** On the sample, click Bashir's name, select it all and type "Greta". Click "Add a
patroller", which puts the cursor in the new row's name. Press Ctrl+Z.

**Right answer.** The new patroller goes and Greta stays, which is what the Undo button does. Ctrl+Z is
the page's key for Undo, and README.md says that each edit can be undone, and that all that's typed in
one visit to a field is one step.

**What it did.** "Patroller 7" stays, and Greta is renamed "G". Her slip is headed "G", and Anouk's
says "for G off Skyline". There's no notice, Redo is disabled, and "G" is still there after a reload.
A second Ctrl+Z makes her "Bashir" again, and a third does nothing, so Patroller 7 stays. Until a
reload, the Undo button brings Greta back.

Also seen:

- Type "Greta" as above, then type 03:45 in "Sweep starts" and press Ctrl+Z there. The start stays
  15:45, and Greta becomes "G". With no name typed before, the key does nothing.
- Add a patroller, type "Greta", add another and press Ctrl+Z. Both rows stay, and her name is erased.

### For the owner to decide

I saw each of these. README.md's rules or limits allow them, but they could hurt.

1. **A lift can be left running into ropes,** on a sheet that isn't "Ready to print". Close High Road,
   and let three early laps ski Larch Glade and Meadow; Wingtip, Lantern and Main Street; and Skyline,
   Sundog, Snowshoe and Meadow, with the sweeps only on Cleo's and Dmitri's sample routes. The T-bar's
   guests have just Tea Road, and every open run from its foot is roped. The leader is told that Tea
   Road is unswept, but gets no "Shut" or "No open way" line. Should those lines count ropes lower
   down?
2. **A lift whose runs are all closed gets no "Shut" line.** Take Finn off, send Anouk down Skyline,
   Sundog, Snowshoe and Meadow, and close High Road, Larch Glade and Tea Road. The sheet is "Ready to
   print", and says nothing of the T-bar. Should it?
3. **A route that's changed the evening before has no "New route" stamp** on the next day's sheet,
   though its owner has never been given it. Should the stamp compare with the last sheet printed?
4. **"Back to yesterday's plan" and then a reload loses the day's edits for good.** It's one click,
   and nothing is asked.
5. **Tall slips are split across pages** a little sooner than README.md's "a dozen people" and "very
   long names". On one five-run route it takes 11 people, or 10 on Letter with names such as "Cleo
   Marchetti". Slips in columns split too, for 11 such names who all have early laps. Some sheets of
   20 people on mixed routes split while "Ready to print". None of the smaller mixed crews that I
   tried did.
6. **Undoing a removal picks someone else.** Pick Dmitri, take Anouk off and undo, and the map now
   edits Cleo's route.
7. **O'Neil and O’Neil aren't numbered,** so a wait for one reads like a wait for the other.
8. **An edit in the version from before early laps erases them all,** without a notice.
9. **The hold is on more slips than the ticket says.** With Finn off and an early lap for Anouk, Bashir
   and Esme hold. That's README.md's open question, and its reason is sound: keep it.
