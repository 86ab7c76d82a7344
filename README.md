# Fire Temple Prayer Diary

A diary for a Zoroastrian temple in Mumbai. It turns families' standing remembrance prayers into ordinary dates, and shows where priests are still needed.

- **Families** ask for a monthly or yearly prayer by calendar, day (roj and mah) and period (geh), and see its dates and its priests. The form can find the day from the date of a passing. That's counted with no leap days, so a Fasli family should choose its day by hand.
- **Priests** get a daily list, tick off what they've prayed, and say when they're away.
- **Administrators** enter each calendar's new year, and assign priests to one prayer, to a prayer for a year, or to a whole day. From Needed, they preview and save a rota of up to 62 days, which gives each prayer to its regular priest if he's free and shares out the rest. Needed also offers to undo the last rota. They choose a family's regular priest in People, and a request's on its page. They mend a past day's ticks in the diary. They also take requests on a family's behalf, give roles, and change an invitation's address in People until it's accepted. Any administrator can demote or disable another.

NOTES.md has the rules.

## Starting it

    ADMIN_EMAIL=you@example.com ADMIN_PASSWORD=a-long-password stet run --watch

Open http://127.0.0.1:8081 and sign in. Enter a calendar, such as Shahenshahi with a new year of 15 August 2026, and invite your priests and families from People, since nobody can join by themselves. Until mail is set up, each invitation is printed in the terminal. The server also starts with no settings, but then has no administrator. This and the tests need Node 22.15 or later, and one script needs Python 3.

    stet prove --thorough
    stet test --thorough --scripts

share/ has the calendar's arithmetic, which the page and the server both use. In src/, start with state.stet for the data, rules.stet for how it may change, and access.stet for who may see it. The screens are in site/src/.

## What's proved
The proofs take the word of Stet's store and its sign-in, and say nothing of a call that panics. They stop at what the server replies, so all that the page draws from a reply is only tested. What they say of a day that has passed, or a ceremony that's ticked off, holds only while the server's clock never goes back past a dawn.

The calendar:
- The year begins on the date that was entered, and has twelve months of thirty days and then five Gatha days. Between corrections, no day is skipped or repeated, and a day comes back after exactly 365, whatever leap days lie between.
- A correction that's saved holds from today on, or from tomorrow if one of that calendar's ceremonies has been prayed today, whatever corrections came before. It changes no earlier day and no other calendar. Saving the same new year, or another year's, changes no day at all. What the dialog says beforehand is only tested.
- The page's copy of a calendar gives every date the same day as the server does, corrections included. That each screen uses it rightly is only tested, as in the dates that the request form previews, the day of a passing and a calendar's list of months.
- The prayer that's made from a day of the temple's year falls on that day, and is monthly or yearly as was asked. Only a monthly one on a Gatha day has none. That the form keeps it in step with a passing is only tested.
- The diary turns to a new day at 6:00 in Mumbai, in any year from 1900 to 2199.

These lists are given to whoever may ask for them, and show their prayers just as they're saved:
- Needed has every prayer of its 30 days that has no priest, once, and no others.
- For its month and for the next 30 days, the diary counts each day's prayers, and those without a priest, exactly. So it agrees with Needed. Its chosen day has all of its prayers and no others.
- A daily list has each ceremony that the priest is down for that day, once, and no others.
- A family's list has all of its prayers for 365 days, whether or not they have priests, and no others.

A request's own page and the lists of standing requests, with their next dates, are only tested. So are the order of each list, the weeks that a month shows, a priest's counts for the week, and his next date.

These hold for every change that the server can make, and are also checked as each is saved:
- A priest is never given two ceremonies in one period, or put down for a prayer on a date or in a period that isn't the prayer's. Nobody is given one unless it's still to be prayed, he's on the list of serving priests, and he isn't away. Keeping that list in step with the accounts is only tested.
- A priest's days away stay just as they are when he's taken off duty, while he's off, and when he's put back. While he's off, they can only be removed along with his account.
- A ceremony that's ticked off, or whose day has passed, keeps its priest. None is ticked off early, or by anyone but its priest or an administrator.
- A date that has passed keeps its name, ceremony and note, and so does today while it's ticked off.
- Making, changing or stopping a request never adds or removes a date that has passed.
- Only an administrator can change a calendar, assign a priest, change the list of priests, or enter someone else's days away.
- Only an administrator can choose, change or remove a regular priest, and only a serving priest is chosen. The one exception is for moving a request: a family's new request can take the regular priest of one that it stops at the same time. An account that's removed has no regular priest, and is nobody's.
- Only an administrator can save or undo a rota. An assignment is a rota's only if that rota's saving made it, and it has had the same priest ever since. A rota that has been undone, or replaced by a later one, never comes back.
- Only its family or an administrator can make or change a request, and its calendar always exists.

Mending a tick:
- On a day that has passed, an administrator can tick or untick any ceremony that has a priest, whether or not he still serves. That the diary offers it is only tested.
- Ticking or unticking changes that one tick, and no priest, date or words.

Taking priests off:
- No change leaves a priest down for a prayer that it stops or moves, or for a coming ceremony on a day when he's now away or off duty.
- A correction takes priests off only the prayers that it moves, and days away take a priest off only his own on those days. When a request is stopped or a priest leaves, the step that frees its priests, or his ceremonies, touches no others. Sending an invitation takes nobody off.

It's only tested that nobody is taken off by mistake elsewhere, as by new words or by assigning for a year.

The rota, and sharing out a day:
- Neither takes a prayer from its priest, and a prayer in the range stays flagged only if no priest is free for it.
- A prayer goes to its regular priest, who's the request's own or else the family's, unless he's off duty, away or busy in that period. He's only ever busy with a ceremony that he already had, or one whose regular priest he is too.
- A rota that's saved gives just the assignments that the page sent, and changes no other. That the page sends those that its preview showed, and that a rota which hasn't changed is accepted, are only tested.
- Choosing a regular priest changes no assignment, and a request that's moved keeps its own.

The order of a rota's prayers, which free priest gets one, the limits on its range, and all that its preview says are only tested. So is that a regular priest stays while he's off duty.

Undoing a rota:
- A rota becomes the last just if it assigns anything, with its range and the day on which it was saved. It's offered just while it isn't undone, and one of its ceremonies is yet to be prayed.
- Undoing is accepted just if the rota that the page names is the last, and hasn't been undone. It takes the priests off all of that rota's ceremonies that are yet to be prayed, and changes no other assignment.
- A rota that assigns anything can be undone straight away, and that leaves every request, assignment, calendar and priest as it was before the rota.

The counts that the office is told, the reasons for a refusal, and that the page names the rota that it asked about are only tested. It's also only tested that other changes don't spoil an undoing: a tick or new words leave an assignment the rota's, and sharing out a day leaves the last rota on offer.

Accounts:
- The compiler lets only two functions call those of Stet's that make an account: the invitation, and the one that reads ADMIN_EMAIL. That only the office can invite is tested.
- It lets only one function call Stet's for changing an address. That one refuses an account that has accepted or is disabled, and changes no name, request, assignment, regular priest or day away. That only the office can use it, that the role stays, and that the old links stop working and a new one is mailed are only tested.

Privacy:
- No reply or refusal tells a family or a priest anything of another family's request, who prays it or who its regular priest is, even if he's the one who asks. The exception is a ceremony that a priest is down for, and then he gets only that date's words.
- None tells them anything of the last rota, or of which rota made an assignment, even their own.
- Outside the rules, only two functions can look inside a saved request. One opens it only for its family or an administrator, and the other only for an administrator or the priest who's down for it on that date.

src/privacy.stet proves the first two of these for each call about requests, prayers, daily lists, days away and calendars that's open to families and priests, so a new call needs a proof of its own. That the office's calls, such as the one for the last rota, refuse everyone else is only tested. So are the accounts' calls, and what one call saves for another to reveal.

The proof treats everyone's name, every priest's days away and the calendars as public, so it wouldn't catch a leak of those. A correction's first day does show whether any ceremony by that calendar had been prayed. Nothing covers how long a reply takes, or when an open page is told to refresh.

## What's only tested
The rest is tested. That includes that a valid request, stop, assignment by hand, correction, choice of regular priest or day away is accepted and saved as it was entered, and that a request starts, stops or takes new words on the day that it should.
- Scenes run the real page and server as several people, with stale screens, races, lost replies and crashes.
- Generated histories are played on the server and on a plain diary that shares none of its code. After each step, the lists' dates, words, priests and counts have to agree, and so does what a correction's dialog said would be lost or repeated. So does each rota's preview, whether it can still be saved some steps later, which rota is offered for undoing, and how many that flags.
- Generated entries on a request's form have to keep its day in step with a passing, and to come back whole or not at all after a reload or Back. Generated changes of address are compared with a plain account, and after a generated history every past tick is mended in the diary.
- Scenes are played in two worlds, in one of which a request is made, renamed, moved, stopped, given a priest or a regular priest, or prayed. Another family and a priest with ceremonies of his own have to get the same replies in both.
- A script gives the built server 3,000 requests by two calendars, 40 priests and a correction, and compares its dates and priests with Python's. It does the same for a rota of 62 days, which has to be previewed in two seconds, saved in two and undone in two.

## Stet's parts
The tables are extra/data_table, and the dialogs, toasts, menus and the family picker are Stet's widgets. A day's prayers and a family's dates are short lists in a fixed order, so they don't use data_table, and nor do the dialogs' lists of priests. The month and the week are links with addresses, so they don't use widgets/tabs. Undoing a rota asks in an AlertDialog, since `dialog.confirm` closes if the offer goes meanwhile, and the office has to be told what happened. A request's form doesn't use `drafts.Autosave`, which would bring it back without the family or the date of a passing.

## Putting it online
For a hosting service, run `stet release --verify --target x86_64-linux-gnu` and then `stet deploy docker`, which adds a Dockerfile and out/backup. Ship everything in out/, and give it these settings. `stet doc DEPLOY BACKUPS` has the rest.
- HOST=0.0.0.0 serves other machines, and PORT is 8080 by default. HOSTS lists the names that people call it by, separated by commas, such as notes.example.com or a router's nas.lan or nas.fritz.box. The server refuses any other, apart from an address or a local name such as localhost.
- STET_BEHIND_PROXY=https says that a proxy in front of it handles TLS. With no proxy, as on a local network, set it to `none`. Passwords and cookies then travel unencrypted.
- DATA is the folder that it saves in, which has to be on a disk that lasts. After the first start, set DATA_THERE=1, so that it won't start empty if that disk is missing. Back it up with `out/backup --from FOLDER --to NEW_FOLDER`, and never with cp.
- ADMIN_EMAIL and ADMIN_PASSWORD add an administrator. Use an address that's yours, since its mail can reset the password. If none can sign in, a new address adds another.
- SMTP is the mail relay's HOST:PORT, and SMTP_LOGIN is user:password@HOST if it needs a login. MAIL_FROM is the sender's address, and SITE_URL is where a mail's links lead.
