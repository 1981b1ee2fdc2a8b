# Reviews

## 2027-01-09, at 437aa3a
Three bugs were found, all in what the page says. None lost a saved stop, charged a minute wrongly or let a stranger in.

### Bugs, worst first
Unless one says otherwise, it starts from `two_operators()` in src/plant.tests, on Monday 2027-03-01.

**1. One stop is shown at two different times, where the browser's time zone rules aren't the server's.**
- Input: the line's zone is America/Havana, with shifts from 06:00. Ann adds a past fault of the Filler, 07:00–07:12, and opens the board in Chromium 156. A scene needs `browser_only()` and `--browser`.
- Right: 07:00–07:12 everywhere, in the shift 06:00–14:00. NOTES.md says that everyone sees and types a line's times by its zone, and those are the times that she typed.
- Seen: her card says 07:00–07:12, and the bar is drawn at the 07:00 mark. But the table of stops and the download say 06:00–06:12, and the shift is titled "05:00–13:00" above an axis that starts at 06:00. Nothing warns of it. With the built server on 2027-01-09, Corrections was an hour out too.
- Reach: of the server's 598 zones, compared on three dates in 2027, this browser differs only on Havana and its alias Cuba. An older phone or tablet may differ on more, and none was tried.

**2. An operator is told that a stop isn't counted, when it is.**
- Input: Ann presses Fault on the Filler at 10:00:10, and puts her phone away (`tab.hide()`). At 10:15 she wakes it, and presses Running again in the 2 seconds before its network is back (`:offline`, `tab.show()`, and then `:ok`).
- Right: the fault is saved, with no such message. Only a stop that's over in the minute that it began is dropped.
- Seen: the fault is saved as "10:00–10:15 · 15 min", and the screen says "A stop that's over within its first minute isn't counted."
- The same happens with a screen that's awake, if Running again is pressed at 10:00:59 and takes 2 seconds to arrive (`:late_request(2s)`). That keeps a fault of 1 minute.

**3. An operator's own press is said to be someone else's, and her second press is refused.**
- Input: on a slow network (`:late_request(2s)`), Ann presses No room on the Filler by mistake at 10:00, and Fault a second later. Nobody else does anything.
- Right: the Filler ends up in Fault, since NOTES.md says that a second press in the minute takes back the wrong button. At the least, she isn't told that a colleague has reported it.
- Seen: the Filler stays in No room, and the screen says "Someone else has just reported for Filler. Check it, and press again." It's the same with 5 min ago. If she trusts that colleague, the fault is never reported.

### For the owner to decide
Each of these was seen. README.md or NOTES.md names all but the first.
- **Should renaming a machine leave an entry?** The Filler is charged 20 minutes in the morning shift. At 15:00 Sue swaps the Filler's and the Capper's names, in three renames. The finished shift now blames "Capper", and Corrections is empty. The minutes stay with the same saved machine, but NOTES.md says that who is charged for a finished shift never changes without an entry, and a reader only has the name.
- **Should an entry be able to drop out of sight?** After a stop's reason was corrected, another's note was reworded 1,001 times, which took a script under a second. The first entry was then on no screen, so an operator can bury a correction of their own. Stops that are added late use up the same 1,000.
- **Should a press for minutes ago ever leave an entry?** Fault with 5 min ago at 14:02 is listed as "Added late", and the card doesn't say so. The ticket says that such a press leaves none. This is the open question in NOTES.md.
- **Should the form ask which hour is meant when the clocks go back?** In Berlin on 2027-10-31, the Packer waits in the first 02:10–02:20. The Filler's fault for those minutes is typed in two hours later, and lands in the second. The table then shows both at "02:10–02:20", with the wait unexplained. The first of those hours is titled "02:00–02:00".
- **Should two people be able to share a name?** A second "ann" withdraws the first one's fault. Corrections says "ann", and a supervisor can't tell which.
- **Should a gap explain a wait that begins long after its fault?** With 61 minutes of travel, a 1-minute fault of the Filler that ended at 13:58 is charged all 30 minutes that the Packer waits from 14:20.

### What else was tried, and held
- Strangers: a disabled operator's press, an operator's invitation, and a supervisor inviting again or withdrawing an invited admin or an active operator.
- Repeats and races: four presses for minutes ago at once on the built server, which was then killed and restarted. A press during an outage of 70 seconds. A note typed while a colleague ends that stop. A half-typed past stop after Cancel and after a reload.
- Edges: a press for minutes ago that touches or overlaps the last stop, the years 1 and 9999, bad addresses, and going to a day whose first shift begins at a time that's skipped or shown twice.
- Text: names and notes with a formula, quotes, commas, markup and a line break, in the table and the download.
- Size: a week of 3,754 stops is traced in 27 ms and drawn in Chromium in under a second. A week with 100 machines all stopped takes 0.3 s. At 320 px, the buttons stay put on a card that's holding up nine machines.
