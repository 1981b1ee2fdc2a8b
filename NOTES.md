# Notes

## Rules that always hold
### Who may see and do what
- Nobody gets in without an invitation. A visitor sees only the sign-in form and a made-up example.
- An **operator** sees the lines on which they have a machine, and no others.
- A **supervisor** sees every line. Only supervisors set up a line, its machines, their travel times and their operators, who may include themselves. Only they invite and disable operators, and see other people's email addresses and entries in Corrections.
- An **admin** is a supervisor who also gives out roles.
- A machine's stops are added, corrected and withdrawn only by those it's assigned to, whatever their role and whoever reported the stop.

### Stops and presses
- A machine's stops never overlap, though one may begin in the minute that another ends.
- A stop ends after it begins, is never reported ahead of time, and stays in the name of whoever reported it.
- No press is saved twice, and none overrules a report from another screen that its own hadn't shown.
- Carrying a stop on changes no minute that has passed.
- A minute is written as the same time on every screen, on the forms and in the download. That's by the server's rules for the line's time zone, and never by the device's.

### Corrections
- Who is charged for a minute of a finished shift, and the name that it's charged to, never change without an entry in Corrections. Just these changes leave one:
  - Correcting or withdrawing a stop. But ending it now, carrying it on by a press, its reporter's giving it a first note, and taking it back in the minute that it began leave none.
  - Adding a stop that begins before its line's present shift, by a form or by a press for minutes ago. The stop is saved, and its entry is marked as added late.
  - Moving a machine to a different place, if it has stops, or a travel time above 0 on a line that has stops.
  - Renaming a machine that has stops, retired or not, even if only its capitals change.
  - Changing a travel time, the shifts or the time zone, on a line that has stops.
- An entry says who made the change and when, the machine if it's about one, and how things stood before and after. There's none for a change that was refused, or that saved what was there already.
- An entry is filed under its own line, and is never changed or lost. A supervisor can always open that line's Corrections.
- A machine is never deleted if it has stops, an entry of its own, or a travel time above 0 on a line that has stops. Nor is a line that has machines or entries. A machine never changes lines.

### Charging
- A waiting minute is charged to the nearest machine that has a fault in that minute, upstream for no bottles and downstream for no room. The trace passes over any other machine, whether that's running or waiting.
- With no bottles and no such fault, it's charged to the nearest machine upstream whose gap is still arriving, and to that machine's latest fault. A gap is still arriving from the fault's end, for as many minutes as the travel to the waiting machine. A minute is unexplained only if there's no such fault or gap.
- A travel time is the whole minutes, 0 to 60, that bottles take to reach a machine from the one before. The travel between two machines adds up the travel times of the later one and all between them, retired or not.
- Travel times only explain waiting. A minute that's charged when they're all 0 is charged to the same machine whatever they are.
- No minute is charged twice or lost, so the charged and the unexplained minutes add up to all the waiting. A minute is charged alike in every period that shows it.
- No minute is charged to a fault that hadn't begun or whose gap had passed, and no machine is blamed for its own waiting.

## Other rules that a user would notice
### Presses
- Time is counted in whole minutes. A stop that's over in the minute that it began isn't kept, which also takes back a press of the wrong button. Running again says so just when it has dropped the stop.
- Pressing another reason ends the stop and begins a new one. To change the reason for a whole stop, edit it.
- With Now, pressing a reason in the minute that the machine's last stop ended, where that stop had the same reason, carries it on, however it was reported or ended. Neither a press for minutes ago nor a stop that's typed in is ever joined to another, and clearing a stop's end on its form is a correction.
- With Now, presses on one screen count in the order that they were made, each from when it arrives. So Running again can be pressed while a reason is still on its way. In an outage of over 30 seconds, those that weren't saved are given up, and the screen says so.
- A second tap on the same button is dropped while the first is on its way, and for half a second after it's refused.
- A press is refused with "A newer report for Filler has come in. Check it, and press again." if another screen has changed the machine's status since what its card showed, by a press or a form. That's so even if the machine is back to what the card shows. Another tab or device of the same person is another screen. With Now, a press for what's already reported changes nothing, and isn't refused.
- If a press is refused, or isn't known to have been saved, the message stays until it's dismissed or until the next press on that card. That next press is a new report, and is never taken for another try at the last.
- Each running machine's card has its own choice of Now or minutes ago, which starts at Now. It goes back to Now once the machine is stopped, or a minute after it was last tapped. A stopped machine offers none, and its buttons stay where they were.

### Times and periods
- A stop that's going on counts up to the last whole minute, and goes on until someone ends it, even past the end of a shift.
- If the server's clock is set back to before a stop began, no press ends that stop until the clock has caught up. It can still be corrected or withdrawn.
- A start that's typed in can't be over 31 days ago. An older stop can still be withdrawn, or corrected in other ways.
- A line's day begins with its first shift, and has from one to four equal shifts. Its week begins with Monday's first shift.
- No minute is in two hours, shifts, days or weeks. An hour begins when the line's clocks show a whole one, so it has 90 minutes on a night when they change by half an hour.
- When the clocks show a time twice, a corrected time moves by just as much as it was changed on the form, if the stop could have happened that way. Otherwise, and for a new stop, the start is the later one that's possible, and the end is the first one after it. A time that the clocks skip is refused.

### What the screens show
- A period's figures count only the minutes inside it. A fault that crosses into another period is counted as a fault in both. One that ended in an earlier period isn't among this one's stops or minutes in fault, even if its gap is charged here.
- A chosen wait lists the minutes of a gap apart, with when its fault ended, and the download has a row for them.
- Right now and an operator's screen name a culprit even if it has been retired since. With no culprit, the operator's says "No fault upstream explains this wait.", or "downstream" for no room.
- The ranking shows a machine's own minutes in fault beside the waiting that it caused. Machines that caused equally much waiting share a place.
- Past boards and the Machine column of Corrections have a machine's present name, and that column is blank for a change of shifts. A move's two orders have the names of that time, and include retired machines.

### Setting up a line
- A travel time is 0 until it's set, and applies to past stops too. It moves with its machine, and counts for nothing while that's first. A retired machine's can still be changed.
- Moving a machine is taken to correct the list, so past stops are traced by the new order too. If a line is physically rebuilt, add it as a new line.
- A line has stops if any of its machines has one now, retired or not. A stop that was withdrawn doesn't count.
- Removing a machine that can't be deleted retires it, even if that's only for a travel time and it's first. Being named in another machine's move doesn't keep it from being deleted. A retired machine loses its operators and keeps its minutes. A machine can't be removed while it's reported as stopped.
- Two lines can't share a name, and nor can two machines on a line, whatever their capitals.
- A machine can't be added or renamed as "unexplained", whatever its capitals. One that already has that name keeps it, and "Charged to" has "(machine)" after it, in the table of stops and its download.
