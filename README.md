# Who Stopped the Line

Bottling operators each report their own machine's stops: a fault, no bottles coming, or no room to send them on. The app draws the stops in parallel lanes, follows each waiting minute up or down the line to a fault at that time, and ranks the machines by the idle minutes that they caused.

- **Operators** get a large button for each reason, and see at once which machine they're waiting for. They can add a stop afterward, and correct or withdraw one.
- **Supervisors** list a line's machines in order and assign operators. They see every correction, with what the stop was before.
- **The board** shows an hour, a shift, a day or a week, keeps up with new reports, and can be downloaded as a spreadsheet.

NOTES.md has the rules, and the questions that the spec leaves open.

## Starting it
It's written in Stet, and needs Node 22.15 or later.

    ADMIN_EMAIL=you@example.com ADMIN_PASSWORD=a-long-password stet run --watch

Open http://127.0.0.1:8081 and sign in. Add a line, invite operators under People, and assign them machines under the line's Set-up. `stet run` prints each invitation's link in place of mailing it. To try reporting, assign a machine to yourself. /how-it-works has a made-up shift, and needs no account.

The server also starts with no settings, but nobody can sign in until there's an admin. Any admin can demote or disable any other.

    stet prove --thorough             # proves the claims
    stet test --thorough --scripts    # runs the tests, which need Chromium and Python 3

The server is in src/. Start at tracing.stet, which has the charging rule, and at state.stet, rules.stet and access.stet. The page starts in site/src/app.stet.

## What's proved
For any line and any stops:
- A waiting minute is charged to the nearest machine in the proper direction that has a fault in that minute, and is unexplained only if there's none. No machine is blamed without a fault, or for its own wait.
- Each machine's total is just the minutes that trace to it. Those totals and the unexplained minutes add up to all the waiting, so no minute is charged twice or lost.
- The ranking's order has every machine once, with the most waiting first.

Those are proved of the functions that do each step. Finding a period's stops, and passing each step's answer on to the next and to the screen, are only tested.

For every mutation, trusting Stet's store:
- Nobody adds, changes or removes a stop of a machine that isn't assigned to them.
- No stop is saved that overlaps another of its machine's, or is ahead of the server's clock.
- Changing or withdrawing a stop, in a way that affects any minute that has passed, leaves a correction in that person's name, with what the stop was and what it became. A correction is never changed or removed. That rewording a note leaves one too is only tested.
- Only a supervisor or an admin changes a line, its machines or their operators.
- A machine that has stops isn't deleted, and nor is a line that has machines.

It's also proved that a saved correction is opened only for whoever made it, or for a supervisor or an admin.

## What's only tested
- That a good report is accepted and saved as it was entered, including when people act at once, a reply is lost or the server crashes.
- That an operator sees only their own lines, and that only supervisors see email addresses.
- Shifts, time zones, and the nights when the clocks change.
- The board's figures, against a plain model on generated stops, and against a separate one on a week of 4,000 stops in the built server.
- Everything on the page, and accounts.

## Parts of Stet that it leaves out
The page uses Stet's look, data tables, sortable list, comboboxes, dialogs, menus, tabs, toasts, tooltips and icons. Stet has no chart, so the lanes and the ranking's bars are drawn here.
- extra/zoomable, extra/gestures and widgets/range_slider could zoom the lanes. But the ranking beside them has to be for a named period that people can compare and link to, so the board steps from a week down to an hour instead.
- widgets/relative_time goes by the device's clock and rounds to hours. A stop's length has to match the minutes that the server charges.

## Putting it online
Stet's pages are experimental.

For a hosting service, run `stet release --verify --target x86_64-linux-gnu` and then `stet deploy docker`, which adds a Dockerfile and out/backup. Ship everything in out/, and give it these settings. `stet doc DEPLOY BACKUPS` has the rest.
- HOST=0.0.0.0 serves other machines, and PORT is 8080 by default. HOSTS lists the names that people call it by, separated by commas, such as notes.example.com or a router's nas.lan or nas.fritz.box. The server refuses any other, apart from an address or a local name such as localhost.
- STET_BEHIND_PROXY=https says that a proxy in front of it handles TLS. With no proxy, as on a local network, set it to `none`. Passwords and cookies then travel unencrypted.
- DATA is the folder that it saves in, which has to be on a disk that lasts. After the first start, set DATA_THERE=1, so that it won't start empty if that disk is missing. Back it up with `out/backup --from FOLDER --to NEW_FOLDER`, and never with cp.
- ADMIN_EMAIL and ADMIN_PASSWORD add an admin. Use an address that's yours, since its mail can reset the password. If no admin can sign in, a new address adds another.
- SMTP is the mail relay's HOST:PORT, and SMTP_LOGIN is user:password@HOST if it needs a login. MAIL_FROM is the sender's address, and SITE_URL is where a mail's links lead.
