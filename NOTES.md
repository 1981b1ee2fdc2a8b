# Notes

## Open questions about the spec
1. **Should a change to a line's shifts or time zone be on record?** Here it isn't, since it moves no minute's blame. But past shifts are cut afresh by it, and "the present shift" goes by the settings of the moment. So a supervisor can make the present shift begin earlier, and a stop that's then added in that stretch leaves no entry.
2. **Should Corrections reach past its latest 1,000 entries?** Here older ones stay saved, but no screen shows them. Stops that are added late count toward the 1,000, so a line gets there sooner than it did.
3. **Should entries be brought back whose machine or line the first version deleted?** Here they stay as they were. Those of a deleted machine say "A removed machine", and nobody can open those of a deleted line.

## Rules that always hold
### Who may see and do what
- Nobody gets in without an invitation. A visitor sees only the sign-in form and a made-up example.
- An **operator** sees the lines on which they have a machine, and no others. They report, correct and withdraw the stops of their own machines, including those that a colleague reported.
- A **supervisor** sees every line. Only they set up a line, list its machines in order and assign operators. They also invite and disable operators. They report only for machines that are assigned to them, and can assign themselves.
- An **admin** is a supervisor who also gives out roles.
- Only supervisors see other people's email addresses, and other people's corrections.

### Stops and corrections
- Nobody adds, changes or removes a stop of a machine that isn't assigned to them.
- A machine's stops never overlap. One may begin in the minute that another ends.
- Carrying a stop on changes no minute that has passed.
- A stop ends after it begins, and is never reported ahead of time.
- A stop is saved in the name of whoever reported it, and stays in that name when a colleague corrects it.
- Nobody changes or withdraws a stop unnoticed. Apart from ending it now, carrying it on by a press, its reporter's giving it a first note, or taking it back in the minute that it began, each change leaves a correction. So a first note from anyone else leaves one.
- Who is charged for a minute of a finished shift never changes without an entry in Corrections.
- Adding a stop that begins before its line's present shift leaves an entry among the corrections, marked as added late. Adding one that begins in the present shift leaves none.
- Moving a machine that has stops to a different place leaves an entry, with the line's order before and after, by the names that the machines had then. Moving one that has no stops leaves none.
- An entry says who made the change and when, the machine, and how things stood before and after. It's filed under the machine's own line, and is never changed. There's none for a change that wasn't made.
- An entry is never lost, and a supervisor can always open its line's Corrections.
- A machine that has stops or an entry of its own is never deleted, and nor is a line that has machines or entries. A machine never changes lines.

### Charging
- A minute with no bottles coming is charged to the nearest machine upstream that has a fault in that minute.
- A minute with no room to send them on is charged to the nearest machine downstream that has a fault in that minute.
- The trace passes over any machine that has no fault in that minute, whether that's running or waiting.
- A waiting minute is unexplained only if there's no such machine. So where a wait outlasts its fault, those minutes are unexplained.
- No minute is charged twice, and none is lost. The charged and the unexplained minutes add up to all the waiting.
- No machine is blamed for a minute in which it had no fault, or for its own waiting.

## Other rules that a user would notice
- Time is counted in whole minutes. A stop that's over in the minute that it began isn't kept, which also takes back a press of the wrong button.
- A stop that's going on counts up to the last whole minute, and goes on until someone ends it, even past the end of a shift.
- If the server's clock is set back to before a stop began, no press ends that stop until the clock has caught up. It can still be corrected or withdrawn, which leaves a correction.
- Pressing another reason ends the stop and begins a new one. To change the reason for a whole stop, edit it.
- Pressing a reason in the minute that the machine's last stop ended, where that stop had the same reason, carries it on, with its start, note and reporter. That's so however that stop was reported or ended. But typing a stop in never joins it to another, and clearing a stop's end on its form is a correction.
- A start that's typed in can't be over 31 days ago. An older stop can still be withdrawn, or corrected in other ways.
- Each line has a time zone, and everyone sees and types its times by that. Its day begins with its first shift, and has from one to four equal shifts. Its week begins with Monday's first shift.
- No minute is in two hours, shifts, days or weeks. An hour begins when the line's clocks show a whole one, so it has 90 minutes on a night when they change by half an hour.
- When the clocks go back and show a time twice, the forms guess which is meant. A corrected time moves by just as much as it was changed on the form, if the stop could have happened that way. Otherwise, and for a new stop, the start is the later one that's possible, and the end is the first one after it. A time that the clocks skip is refused.
- A period's figures count only the minutes inside it. A fault that crosses into another period is counted as a fault in both.
- The ranking goes by the waiting minutes that were charged to a machine. Its own minutes in fault are shown beside those, and only break a tie in the order. Machines that caused equally much waiting share a place.
- Moving a machine is taken to correct the list, so past stops are traced by the new order too. If a line is physically rebuilt, add it as a new line.
- A move's two orders include retired machines, as Set-up does. Beside them, the Machine column has the machine's present name, as it does for every entry.
- Removing a machine that has stops, or an entry of its own in Corrections, retires it. Being named in another machine's move doesn't count. A retired machine loses its operators, keeps its minutes, and has a lane only in periods where it has stops. A machine can't be removed while it's reported as stopped.
- Two lines can't share a name, and nor can two machines on a line, whatever their capitals. People's names needn't be unique.
- A machine can't be added or renamed as "unexplained", whatever its capitals. One that already has that name keeps it, and "Charged to" has "(machine)" after it, in the table of stops and its download.
- A line's Corrections show the latest 1,000.
