# Reviews

## 2027-01-09, at 437aa3a
Three bugs were found, all in what the page says. None lost a saved stop, charged a minute wrongly or let a stranger in.

### Bugs, worst first
Unless one says otherwise, it starts from `two_operators()` in src/plant.tests, on Monday 2027-03-01.

**1. One stop is shown at two different times, where the browser's time zone rules aren't the server's.**
- Input: the line's zone is America/Havana, with shifts from 06:00. Ann adds a past fault of the Filler, 07:00–07:12, and opens the board in Chromium 156. A scene needs `browser_only()` and `--browser`.
- Right: 07:00–07:12 everywhere, in the shift 06:00–14:00. NOTES.md says that everyone sees and types a line's times by its zone, and those are the times that she typed.
- Seen: her card says 07:00–07:12, and the bar is drawn at the 07:00 mark. But the table of stops and the download say 06:00–06:12, and the shift is titled "05:00–13:00" above an axis that starts at 06:00. Nothing warns of it. With the built server on 2027-01-09, Corrections was an hour out too.
- Reach: of the server's 598 zones, compared on three dates in 2027, this browser differs only on Havana and its alias Cuba. An older phone or tablet may differ on more, and none was tried.

**2. An operator is told that a stop isn't counted, when it is.**
- Input: Ann presses Fault on the Filler at 10:00:10, and puts her phone away (`tab.hide()`). At 10:15 she wakes it, and presses Running again in the 2 seconds before its network is back (`:offline`, `tab.show()`, and then `:ok`).
- Right: the fault is saved, with no such message. Only a stop that's over in the minute that it began is dropped.
- Seen: the fault is saved as "10:00–10:15 · 15 min", and the screen says "A stop that's over within its first minute isn't counted."
- The same happens with a screen that's awake, if Running again is pressed at 10:00:59 and takes 2 seconds to arrive (`:late_request(2s)`). That keeps a fault of 1 minute.

**3. An operator's own press is said to be someone else's, and her second press is refused.**
- Input: on a slow network (`:late_request(2s)`), Ann presses No room on the Filler by mistake at 10:00, and Fault a second later. Nobody else does anything.
- Right: the Filler ends up in Fault, since NOTES.md says that a second press in the minute takes back the wrong button. At the least, she isn't told that a colleague has reported it.
- Seen: the Filler stays in No room, and the screen says "Someone else has just reported for Filler. Check it, and press again." It's the same with 5 min ago. If she trusts that colleague, the fault is never reported.

### For the owner to decide
Each of these was seen. README.md or NOTES.md names all but the first.
- **Should renaming a machine leave an entry?** The Filler is charged 20 minutes in the morning shift. At 15:00 Sue swaps the Filler's and the Capper's names, in three renames. The finished shift now blames "Capper", and Corrections is empty. The minutes stay with the same saved machine, but NOTES.md says that who is charged for a finished shift never changes without an entry, and a reader only has the name.
- **Should an entry be able to drop out of sight?** After a stop's reason was corrected, another's note was reworded 1,001 times, which took a script under a second. The first entry was then on no screen, so an operator can bury a correction of their own. Stops that are added late use up the same 1,000.
- **Should a press for minutes ago ever leave an entry?** Fault with 5 min ago at 14:02 is listed as "Added late", and the card doesn't say so. The ticket says that such a press leaves none. This is the open question in NOTES.md.
- **Should the form ask which hour is meant when the clocks go back?** In Berlin on 2027-10-31, the Packer waits in the first 02:10–02:20. The Filler's fault for those minutes is typed in two hours later, and lands in the second. The table then shows both at "02:10–02:20", with the wait unexplained. The first of those hours is titled "02:00–02:00".
- **Should two people be able to share a name?** A second "ann" withdraws the first one's fault. Corrections says "ann", and a supervisor can't tell which.
- **Should a gap explain a wait that begins long after its fault?** With 61 minutes of travel, a 1-minute fault of the Filler that ended at 13:58 is charged all 30 minutes that the Packer waits from 14:20.

### What else was tried, and held
- Strangers: a disabled operator's press, an operator's invitation, and a supervisor inviting again or withdrawing an invited admin or an active operator.
- Repeats and races: four presses for minutes ago at once on the built server, which was then killed and restarted. A press during an outage of 70 seconds. A note typed while a colleague ends that stop. A half-typed past stop after Cancel and after a reload.
- Edges: a press for minutes ago that touches or overlaps the last stop, the years 1 and 9999, bad addresses, and going to a day whose first shift begins at a time that's skipped or shown twice.
- Text: names and notes with a formula, quotes, commas, markup and a line break, in the table and the download.
- Size: a week of 3,754 stops is traced in 27 ms and drawn in Chromium in under a second. A week with 100 machines all stopped takes 0.3 s. At 320 px, the buttons stay put on a card that's holding up nine machines.

## 2027-01-09, at f628195
This second review looked where the first didn't: accounts, Set-up, the forms in a real browser, screens that stay open, and the saved files. It found two bugs. One drops a press, but only after a rare mishap, and the other is in the layout. The code hasn't changed, so the three above still stand.

### Bugs, worst first
**4. A new fault is taken for a repeat of one from two hours before, and isn't saved.**
- Input: from `two_operators()`, Ann presses Fault on the Filler at 10:00. It's saved, but her phone loses the reply and then its network (`:lost_reply(1)`, and then `:offline`). Her session ends meanwhile, as she changes her password on another device. At 10:03 the network is back, and she signs in again on the same page. It says "This may or may not have been saved", and the card shows the fault. Bo ends that at 10:10. At 12:00 he presses No bottles on the Packer, and she presses Fault on the Filler.
- Right: a second fault begins at 12:00, and is charged the Packer's waiting. Her card said Running, the first fault had been over for 110 minutes, and the machine is hers.
- Seen: nothing is saved, and the screen says "That was the same as your earlier try, so it's been saved only once." The card stays at Running, and at 12:20 the Packer's 20 minutes are unexplained. Pressing once more does begin a fault.
- Reach: it's the same in Chromium, with 5 min ago both times, and if she was disabled and enabled in place of the new password. If she ends the first fault herself, the message is "Your earlier try was saved, so this one wasn't sent." It didn't happen after an outage or a crash of 5 minutes that her session outlasted.

**5. On a phone, one long machine name squeezes every lane.**
- Input: a machine is named "Flaschenreinigungsmaschine", which is German for a bottle washer. Its line's board is opened 360 px wide, on a shift with stops.
- Right: the name is wrapped or cut short, and the lanes can still be read. A name may have 40 characters.
- Seen: the names take 200 px, and leave 126 for the whole shift, where it usually has 264. The axis reads "06:0008:0010:00", and a stop of 20 minutes is about 5 px wide. "Flaschenreinigungsmaschinenauslaufband 1" leaves 42 px. The figures are right.

### For the owner to decide
Each of these was seen. README.md or NOTES.md names or allows the first three.
- **Should an operator be told when a colleague rewrites their stop?** Bo changes the note on Ann's fault to "I left the guard open". The board shows those words under "reported by ann", with no sign of an edit, and her Corrections is empty. Only Bo and the supervisors can see who wrote them.
- **Should a wrong press be able to erase a note?** Ann presses Fault at 10:00, and gives it a note. In that minute she presses No room by mistake, and Fault again. The fault still begins at 10:00, but its note is gone, with no message and no entry.
- **Should names that only look alike count as the same?** One line can have both "Capper 1" and "Capper  1", with two spaces. "Unexplained" is accepted too if it has a zero-width space or a soft hyphen in it, as pasted text may.
- **Should Backspace take an operator off a machine?** In Set-up, Sue deletes a mistyped search and presses Backspace once too often. Bo is unassigned at once, with no question and no undo. Holding the key down is safe.
- **Should the board's wording be mended as the card's was?** A chosen wait says "Unexplained, with no fault upstream" just under "Charged to Filler, upstream, whose fault ended at 12:27". The ticket objects to that on the card, but says that nothing else changes.

### What else was tried, and held
Most of this was on the built server, with Chromium for the page.
- Accounts: inviting an address that's taken, in other capitals, or three times over. Disabling or promoting someone before they accept. Two admins who disable or demote each other at once. Restarting with ADMIN_EMAIL set to someone who is demoted, disabled, invited or an operator.
- Screens that stay open: while their user is demoted, unassigned or disabled, through an outage of 20 minutes, and while another tab signs out. A half-typed stop while the server restarts or its machine is moved.
- Presses: with a full disk, while the page is still loading, and offline on a page that's then frozen for two minutes. Plain HTTP by a local name, with nine windows open.
- Forms: a half-cleared end time, Escape during a save that's refused, a date typed a key at a time, odd travel times, and two supervisors saving one line. Quick moves and assignments on a slow network, and a move during a colleague's.
- The board: in Thai, Persian, Arabic and German browsers, in distant zones, and filtered by a name that's full of punctuation.
- Size: with 57,580 stops, the server restarts in 0.4 s and takes 80 MB. A week of 13,455 is traced in 63 ms and drawn in under 3 s, and its download adds up to the ranking.
- Files: a second server on the same data refuses to start, and so does one whose journal is cut in half.
