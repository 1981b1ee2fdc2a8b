# Who Stopped the Line

When one machine on a bottling line has a fault, the others soon stop too, because no bottles reach them or they have no room to send them on. This web app tells a plant which machine began it. Each operator reports only why their own machine stopped. The app follows each waiting minute up or down the line to a fault, and ranks the machines by the idle minutes that they caused.

- **Operators** press a large button for a fault, for no bottles or for no room, either now or for 1, 2, 5 or 10 minutes ago. They see at once which machine they're waiting for. They can also add a stop afterward, and correct or withdraw one.
- **Supervisors** list a line's machines in order, say how long bottles take to reach each, and assign the operators.
- **The board** draws the stops of an hour, a shift, a day or a week in parallel lanes, with the ranking below them. It keeps up with new reports, and can be downloaded as a spreadsheet.
- **Corrections** has an entry for each change that could move the blame after the event, such as a corrected stop or a moved machine.

A fault leaves a *gap* on the conveyor, so a machine downstream can still be waiting for it after it has ended. NOTES.md has the rules for that, and the other rules that this page doesn't give.

## Trying it
You need Stet, and Node 22.15 or later. Start the server from this folder:

    ADMIN_EMAIL=you@example.com ADMIN_PASSWORD=a-long-password stet run --watch

The first build takes a minute or two. Then report a fault and a wait, and see who is charged:

1. Open http://127.0.0.1:8081, and sign in as `you@example.com` with the password `a-long-password`.
2. Press **New line**, name it `Glass`, and press **Add line**. Its Set-up opens.
3. Press **Add the usual five**, which lists a Rinser, a Filler, a Capper, a Labeler and a Packer.
4. Under the Filler, type `Admin` into **Assign an operator**, and choose Admin, who is you. Do the same under the Packer.
5. Open **My machines**. On the Filler's card, press **10 min ago** and then **Fault**.
6. On the Packer's card, press **5 min ago** and then **No bottles**. The card says "It's waiting for Filler, which has a fault."
7. Press **Glass** on either card to open the board. It says that the Filler stopped the line, with "5 min of waiting".
8. Press the bar in the Packer's lane. The board says "Charged to Filler, upstream" for those minutes.

The waiting grows by one each minute until you press **Running again**. The board opens on the present shift, so if that began in the last five minutes, some of the waiting is under **Earlier**.

In a real plant, you would invite the operators under **People** and assign the machines to them. `stet run` prints each invitation's link in place of mailing it, and saves its data in the folder data/. The page /how-it-works has a made-up shift, and needs no account.

## What's proved and what's only tested
The server's arithmetic of blame is proved: each waiting minute is charged once, to the right machine, and the ranking adds those minutes up. It's also proved that people report only for their own machines, that a machine's stops never overlap, that they get only the boards of lines that they may see, and that changing a saved stop's past minutes leaves an entry in Corrections.

Everything in the browser is only tested. So are time zones, where shifts begin and end, most of accounts and roles, and most of the promise that a good report is accepted and saved as it was entered.

These two commands check it all, and the tests need Chromium and Python 3:

    stet prove --thorough
    stet test --thorough --scripts

### What's proved, in detail
The proofs trust Stet's store and its sign-in, go by the server's clock, and don't rule out a crash. They end at the server's reply, so they don't cover the times that the page writes, its messages or the download. They also take it as given where an hour, a shift, a day or a week begins and ends.

**The board** is proved right for any line, travel times, period and stops. src/charging.stet says who is charged, and src/findings_meaning.stet what each figure means.
- The lanes are the line's machines in their saved order. A retired machine is left out just if it has no stop in the period and isn't charged in it.
- Each lane has just its machine's stops that reach into the period, as they were saved. That includes those that cross an edge or are still going on.
- Each waiting minute that has passed is charged once, to the nearest machine in the proper direction that has a fault in that minute.
- With no bottles and no such fault, it's charged to the nearest machine upstream whose gap is still arriving, and says when that machine's latest fault ended. The travel counts retired machines, and the fault may be in an earlier period. A minute is unexplained only if there's no fault and no gap.
- A minute is charged alike in every period that shows it.
- A minute that's charged when the travel times are all 0 is charged to the same machine whatever they are.
- The ranking and the unexplained minutes are just those that these rules give. They add up to all the waiting in the period, so no minute is lost or charged twice.
- A fault is given all the waiting that's charged to its machine, from its start until that machine's next fault. If it ended before the period, its gap counts in the ranking, but it isn't counted as a fault there.
- The ranking has every lane's machine once, with the most waiting first. Of two that tie, the longer in fault comes first. The machines named as having stopped the line are just those that caused the most waiting, if any caused some.
- The period includes the minute that was asked for, or the present one if that's earlier.

**The line as it is now** is traced by the same rule. The server works out which machine each one is waiting for, when that one's fault ended if it has, and which machines each is holding up. That the replies pass all this on, for every machine in use and in order, is only tested. Each machine that they do list is proved to have its right name and present stop.

**A press** says which report its card was showing, which screen it's from, and its place among that screen's presses. That the page fills those in rightly, and sends presses in order, is only tested.
- It changes no stop unless its card showed the machine's latest change of status, or another press on its own screen made that change. So a press can't follow itself. That it can't follow a later one either is only tested.
- With Now, a press for their own machine is taken if it passes that test, unless the clock has been set back past one of its stops. The machine is then stopped for just the reason that was pressed, or is running.
- The server answers that a stop was dropped just when Running again has removed one.

**A press for 1, 2, 5 or 10 minutes ago** adds one stop and changes no other. That stop is going on, has the reason that was pressed and the presser's name, and begins just that many minutes before the present minute. The board charges it like any other. The press is refused just if the machine isn't theirs, has another report that the card hadn't shown, is reported as stopped, or has a stop that the new one would overlap.

**Every change to what's saved** keeps the rules below, and so will any kind that's added later. They say what can never happen. That any other good report or change is accepted and saved as it was entered is only tested, and so are the times that a press with Now saves.
- Nobody adds, changes or removes a stop of a machine that isn't assigned to them.
- A stop is saved in the name of whoever reports it, and stays in that name.
- No stop is saved that's ahead of time, or that overlaps another of its machine's. The board's proof rests on that, so stops that come any other way, such as by a migration, would have to be checked for overlaps.
- Who is charged for a minute that has passed never changes without an entry in Corrections, unless a stop is added that had begun by that minute.
- Nor does the name that it's charged to, since no machine that has stops is renamed without an entry. No other is given such an entry, and nor is saving the same name.
- No machine stops, runs again or changes its reason without that counting as a newer report, whether a press or a form does it.
- Adding a stop leaves an entry, marked as late, just if it begins before its line's present shift. It's proved that every stop that's judged late gets that entry, and no other does. Judging which are late is only tested, so the promise that a finished shift's blame never changes without an entry rests partly on tests.
- Changing a stop in a way that affects a minute that has passed leaves an entry. So does rewording its note, or a first note from anyone but its reporter.
- Withdrawing a stop leaves an entry, even if the clock has been set back, unless the stop began in this minute and is still going on.
- A stop that's carried on without an entry keeps every minute that has passed, and its start, note and reporter.
- On a line that has stops, no travel time, shift or time zone changes without an entry. Nor do two machines change places, if each has stops or a travel time.
- An entry says who made the change and when, its line, the machine if it's about one, and how things stood before and after. It's never changed or removed. That a move's entry lists the machines' names rightly is only tested.
- Only a supervisor or an admin changes a line, its machines, their travel times or their operators, or anyone else's name.
- A machine never changes lines. It isn't deleted if it has stops, an entry, or a travel time on a line that has stops. Nor is a line that has machines or entries.
- No machine is given the name "unexplained". Which spellings count as that is only tested.

**Who sees what** is proved for the requests that the server takes today.
- A line's heading, board and Corrections are given to supervisors, admins and its own operators, and are refused to everyone else. The list of lines has just the lines that a person may see.
- An operator's screen has only their own machines, and lists only those machines' stops. A stop is opened for editing only by its machine's operators.
- Someone who asks about a line, a machine or a stop that isn't theirs, or tries to report for it, gets the same refusal whatever is saved, even if there's no such thing. src/privacy.stet lists the requests that this covers.
- A line's Corrections has only that line's entries, and an operator gets only those that they made. None is left out, unless it shows 1,000 and says that there are more.
- A request to join without an invitation is always refused.

The compiler also checks that only one function opens an entry for a reply, and that only the supervisors' list of people goes through all the accounts. It checks too that the app's own page code calls none of the library's functions that go by a device's rules for a time zone.

### What's checked as it runs
- The server checks on every call that a machine's stops reach the board earliest first, and each only once, since the proof can't see that in the store's index. The call fails if they don't.
- The rules for every change are also checked before it's saved, apart from the one about who is charged, which follows from the others.

### What's only tested, in detail
- A good report or change to a line is accepted and saved as it was entered, even when people act at once, a reply is lost or the server crashes. Apart from a press, it's proved only that the test for overlaps and future times refuses nothing else.
- No reply about an operator's own line gives away anything from another, through a field that the claims don't mention or an export that's added later. The same goes for email addresses, which only supervisors see. Tests play a scene with and without the secret, and compare the replies.
- Quick presses on a bad network leave the stops that they would on a perfect one, a press after a lost reply is saved, and the screen says when a stop isn't counted. Tests draw such presses, and compare the machine with a twin that had no trouble.
- Every screen and the download write a minute as the forms do, even in zones that the browser has wrong or doesn't know.
- Shifts begin when they should, and a typed time stands for the right minute, even on a night when the clocks change. A start that's over 31 days ago is refused.
- The list of lines shows the present shift's worst machines, and an operator's screen has all their machines and the latest stops of each.
- Corrections has the newest entry first, and names the right machine.
- A move leaves an entry just when the machine ends up in a different place and has stops, or a travel time on a line that has some. A line with no stops gets no entry for its set-up. A press carries a stop on just when it should, with no entry.
- A travel time outside 0 to 60 is refused with a reason, and the screens change by themselves once a gap has passed.
- Any number of minutes ago but 1, 2, 5 or 10 is refused with a reason. Such a press is saved once when people press at once or a reply is lost, and a card's choice goes back to Now.
- What the first two versions saved opens with the same boards and entries.
- The rest of the page, of accounts and of roles is only tested too.

Generated histories of reports, presses for minutes ago, corrections, withdrawals, moves, renamings, retirements, travel times, shift changes and restarts are played on both the server and a plain model. A separate model checks a week of 4,000 stops in the built server, with travel times and without.

## Limits
- Times go by the rules for time zones that the server was built with. If a country changes its clocks, it needs a newer build.
- A machine that an earlier version renamed has no entry for that.
- A long or overstated travel time can charge a wait that had another cause. The app can't see the bottles, so it takes any wait with no bottles during a gap's travel to be for that gap.
- A line's Corrections shows only its latest 1,000 entries. Older ones stay saved, but no screen shows them.
- Entries whose machine or line the first version deleted stay as they were. Those of a deleted machine say "A removed machine", and nobody can open those of a deleted line.
- When the clocks go back and show an hour twice, the forms guess which is meant, and the screens write both alike. So a stop from the first such hour that's typed in after the second is put in the second, where its waiting may be unexplained.
- People's names needn't be unique, and can't be changed. Two people called Ann look the same on stops and entries, and the first admin stays "Admin".
- Names that only look alike count as different, so one line can have both "Capper 1" and the same with two spaces.
- On a phone, a long one-word machine name squeezes every lane.
- A note that a colleague rewords stays under the reporter's name. Only Corrections says who wrote it.
- A wrong press in a stop's first minute loses its note.
- One Backspace too many in Set-up's search unassigns an operator.
- A wait's last minutes say "Unexplained, with no fault upstream" even just after a gap's.
- If the reply to Bring back is lost and the session ends, the next Bring back of that machine on that page may need two clicks.

## Finding your way in the code
The server is in src/, the page is in site/src/, and both use share/.
- src/tracing.stet has the charging rule, and src/board.stet applies it to a line's saved stops.
- src/state.stet says what's saved, src/rules.stet how that may change, and src/access.stet who may do what.
- A press goes from site/src/station_card.stet through site/src/presses.stet to src/reporting.stet. The forms go to src/past_stops.stet. Both use src/saving.stet, and src/corrections.stet leaves the entries.
- The tests are in the .tests files. They start from a plant in src/plant.tests, and share the helpers in src/helpers.tests.

## Parts of Stet that it leaves out
The page uses Stet's look, data tables, sortable list, comboboxes, dialogs, menus, tabs, toasts, tooltips and icons. Stet has no chart, so the lanes and the ranking's bars are drawn here.
- extra/zoomable, extra/gestures and widgets/range_slider could zoom the lanes. But the ranking beside them has to be for a named period that people can compare and link to, so the board steps from a week down to an hour instead.
- locale's functions for time zones go by the device's rules, which may be out of date. So the server sends its own with each reply that needs them.
- widgets/relative_time goes by the device's clock and rounds to hours. A stop's length has to match the minutes that the server charges.

## Putting it online
Stet's pages are experimental.

For a hosting service, run `stet release --verify --target x86_64-linux-gnu` and then `stet deploy docker`, which adds a Dockerfile and out/backup. Ship everything in out/, and give it these settings. `stet doc DEPLOY BACKUPS` has the rest.
- HOST=0.0.0.0 serves other machines, and PORT is 8080 by default. HOSTS lists the names that people call it by, separated by commas, such as notes.example.com or a router's nas.lan or nas.fritz.box. The server refuses any other, apart from an address or a local name such as localhost.
- STET_BEHIND_PROXY=https says that a proxy in front of it handles TLS. With no proxy, as on a local network, set it to `none`. Passwords and cookies then travel unencrypted.
- DATA is the folder that it saves in, which has to be on a disk that lasts. After the first start, set DATA_THERE=1, so that it won't start empty if that disk is missing. Back it up with `out/backup --from FOLDER --to NEW_FOLDER`, and never with cp.
- Back DATA up before you upgrade from an earlier version, which can't read what this one saves.
- ADMIN_EMAIL and ADMIN_PASSWORD add an admin. Use an address that's yours, since its mail can reset the password. Nobody can sign in until there's one, and any admin can demote or disable any other. If no admin can sign in, a new address adds another.
- SMTP is the mail relay's HOST:PORT, and SMTP_LOGIN is user:password@HOST if it needs a login. MAIL_FROM is the sender's address, and SITE_URL is where a mail's links lead.
