# Notes

## Open questions about the spec
- **Does a press overrule a colleague's unseen report if the machine is back to what her card shows?** Ann's phone sleeps on Running, while Bo presses Fault and then Running again. She presses Fault before the card has caught up. The ticket doesn't play this. It's refused, since it would undo Bo's last report, and might carry on the fault that he ended. She only has to press again.

## Rules that always hold
### Who may see and do what
- Nobody gets in without an invitation. A visitor sees only the sign-in form and a made-up example.
- An **operator** sees the lines on which they have a machine, and no others. They report, correct and withdraw the stops of their own machines, including those that a colleague reported.
- A **supervisor** sees every line. Only they set up a line, list its machines in order, set their travel times and assign operators. They also invite and disable operators. They report only for machines that are assigned to them, and can assign themselves.
- An **admin** is a supervisor who also gives out roles.
- Only supervisors see other people's email addresses, and other people's corrections.

### Stops and corrections
- Nobody adds, changes or removes a stop of a machine that isn't assigned to them.
- A machine's stops never overlap. One may begin in the minute that another ends.
- No press is saved twice, and none overrules a report from another screen that its own hadn't shown.
- Carrying a stop on changes no minute that has passed.
- A stop ends after it begins, and is never reported ahead of time.
- A stop is saved in the name of whoever reported it, and stays in that name when a colleague corrects it.
- Nobody changes or withdraws a stop unnoticed. Apart from ending it now, carrying it on by a press, its reporter's giving it a first note, or taking it back in the minute that it began, each change leaves a correction. So a first note from anyone else leaves one.
- Who is charged for a minute of a finished shift never changes without an entry in Corrections, and nor does the name that it's charged to.
- Adding a stop that begins before its line's present shift leaves an entry among the corrections, marked as added late. Adding one that begins in the present shift leaves none. Both go for a stop that's begun by a press for minutes ago too, which is saved either way.
- Moving a machine that has stops to a different place leaves an entry, with the line's order before and after, by the names that the machines had then. On a line that has stops, so does moving one whose travel time is above 0. Moving any other leaves none.
- Renaming a machine that has stops, retired or not, leaves an entry with its names before and after, even if only their capitals differ. Renaming any other leaves none, and nor does saving the same name. Past boards show the present name.
- On a line that has stops, changing a travel time leaves an entry with the minutes before and after. So does changing the shifts or the time zone, with both settings before and after. Renaming the line leaves none, and nor does saving what was there already.
- An entry says who made the change and when, the machine if it's about one, and how things stood before and after. It's filed under its own line, and is never changed. There's none for a change that wasn't made.
- An entry is never lost, and a supervisor can always open its line's Corrections.
- A machine that has stops or an entry of its own is never deleted, and nor is one whose travel time is above 0 on a line that has stops, or a line that has machines or entries. A machine never changes lines.

### Times
- A minute is written as the same time wherever it's shown. Every time and date, on every screen and in the download, goes by the server's rules for the line's zone, as the forms do. The device's rules are never used.

### Charging
- A minute with no bottles coming is charged to the nearest machine upstream that has a fault in that minute.
- A minute with no room to send them on is charged to the nearest machine downstream that has a fault in that minute.
- The trace passes over any machine that has no fault in that minute, whether that's running or waiting.
- Any other minute with no bottles is charged to the nearest machine upstream whose gap is still arriving, and to that machine's latest fault. A gap is still arriving from the fault's end, for as many minutes as the travel to the waiting machine.
- A travel time is the whole minutes, 0 to 60, that bottles take to reach a machine from the one before. The travel between two machines adds up the travel times of the later one and all between them, retired or not.
- Travel times only explain waiting. A minute that's charged when they're all 0 is charged to the same machine whatever they are.
- A waiting minute is unexplained only if there's no such fault or gap.
- A stop that's begun by a press for minutes ago is charged just like any other with the same times.
- No minute is charged twice, and none is lost. The charged and the unexplained minutes add up to all the waiting. A minute is charged alike in every period that shows it.
- No minute is charged to a fault that hadn't begun or whose gap had passed, and no machine is blamed for its own waiting.

## Other rules that a user would notice
- Time is counted in whole minutes. A stop that's over in the minute that it began isn't kept, which also takes back a press of the wrong button. Running again says so just when that press has dropped the stop.
- A stop that's going on counts up to the last whole minute, and goes on until someone ends it, even past the end of a shift.
- If the server's clock is set back to before a stop began, no press ends that stop until the clock has caught up. It can still be corrected or withdrawn, which leaves a correction.
- Pressing another reason ends the stop and begins a new one. To change the reason for a whole stop, edit it.
- With Now, presses on one screen count in the order that they were made, however slow the network. So Running again can be pressed while a reason is still on its way. Each counts from when it arrives, and a second tap on the same button is dropped while the first is on its way. In an outage of over 30 seconds, those that weren't saved are given up, and the screen says so.
- A press is refused with "A newer report for Filler has come in. Check it, and press again." if another screen has changed the machine's status since what its card showed, by a press or a form. Another tab or device of the same person is another screen. A press for what's already reported changes nothing, so with Now it's neither refused nor a new report.
- If a press is refused, or isn't known to have been saved, the message stays until it's dismissed or until the next press on that card. That next press is a new report, and is never taken for another try at the last.
- A running machine's card offers Now, or 1, 2, 5 or 10 min ago, and any other number is refused. With minutes ago, a reason begins a new stop that long before the server's present minute, and never joins it to an earlier one.
- A press for minutes ago saves nothing, and says why, if the machine is reported as stopped for any reason, even by the same screen, or if the new stop would overlap an earlier one. It isn't shortened to fit.
- Each card has its own choice, which starts at Now. It goes back to Now once the machine is stopped, or a minute after it was last tapped. A stopped machine offers none, and its buttons stay where they were.
- With Now, pressing a reason in the minute that the machine's last stop ended, where that stop had the same reason, carries it on, with its start, note and reporter. That's so however that stop was reported or ended. But typing a stop in never joins it to another, and clearing a stop's end on its form is a correction.
- A start that's typed in can't be over 31 days ago. An older stop can still be withdrawn, or corrected in other ways.
- Each line has a time zone, and everyone sees and types its times by that. Its day begins with its first shift, and has from one to four equal shifts. Its week begins with Monday's first shift.
- No minute is in two hours, shifts, days or weeks. An hour begins when the line's clocks show a whole one, so it has 90 minutes on a night when they change by half an hour.
- When the clocks go back and show a time twice, the forms guess which is meant. A corrected time moves by just as much as it was changed on the form, if the stop could have happened that way. Otherwise, and for a new stop, the start is the later one that's possible, and the end is the first one after it. A time that the clocks skip is refused.
- A period's figures count only the minutes inside it. A fault that crosses into another period is counted as a fault in both.
- Waiting for a gap counts in the period in which it was waited. If the fault ended in an earlier one, it adds nothing to the later period's faults or minutes in fault, and isn't among its stops.
- A chosen wait lists the minutes of a gap apart, with when its fault ended, and the download has a row for them.
- Right now and an operator's screen name the culprit by the same rule as the board, even one that's been retired since, and say when its fault ended. With no culprit, the operator's says "No fault upstream explains this wait.", or "downstream" for no room.
- A travel time is 0 until it's set, and applies to past stops too. It moves with its machine, and counts for nothing while that's first. A retired machine's can still be changed.
- A line has stops if any of its machines has one now, retired or not. A stop that was withdrawn doesn't count.
- The ranking goes by the waiting minutes that were charged to a machine. Its own minutes in fault are shown beside those, and only break a tie in the order. Machines that caused equally much waiting share a place.
- Moving a machine is taken to correct the list, so past stops are traced by the new order too. If a line is physically rebuilt, add it as a new line.
- A move's two orders include retired machines, as Set-up does. Beside them, the Machine column has the machine's present name, as it does for every entry. It's blank for a change of shifts.
- Removing a machine that has stops, or an entry of its own in Corrections, retires it. So does removing one whose travel time is above 0 from a line that has stops, even if it's first. Being named in another machine's move doesn't count. A retired machine loses its operators, keeps its minutes, and has a lane only in periods where it has stops or is charged. A machine can't be removed while it's reported as stopped.
- Two lines can't share a name, and nor can two machines on a line, whatever their capitals. People's names needn't be unique.
- A machine can't be added or renamed as "unexplained", whatever its capitals. One that already has that name keeps it, and "Charged to" has "(machine)" after it, in the table of stops and its download.
