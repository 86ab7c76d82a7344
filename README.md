# Fire Temple Prayer Diary

Families ask a Zoroastrian fire temple in Mumbai to pray for their dead every month or every year, on a day of the temple's own calendar. This diary turns those standing requests into ordinary dates, and shows where priests are still needed.

A family asks for prayers, and sees their dates and priests. A priest gets a daily list, ticks off what he has prayed, and says when he's away. The temple office, whose accounts are administrators, enters the calendars, invites everyone and assigns the priests. It can also ask for a prayer on a family's behalf. Any administrator can demote or disable another.

## The temple's calendar
- A **roj** is a day of the month. There are thirty, and each has a name, such as Hormazd.
- A **mah** is a month. There are twelve, from Fravardin to Aspandard.
- The five **Gatha days** follow the last month, and bring the year to 365 days. They have no roj, so a monthly prayer comes twelve times a year, but a yearly prayer can be on one.
- A **geh** is one of the day's five prayer periods: Havan, Rapithwin, Uzirin, Aiwisruthrem and Ushahin. The day begins at dawn, so the diary turns to a new day at 6:00 in Mumbai, all year round.

Versions of the calendar, such as Shahenshahi and Kadmi, differ only in the ordinary date of their new year.

The form for a prayer can find the day from the date of a passing. That's counted with no leap days, so a Fasli family should choose its day by hand. The office has to correct a Fasli new year after each 29 February.

## Trying it
You need Stet, and Node 22.15 or later. This starts the diary, and keeps the example's data in tmp/example. Delete that folder to begin again.

    DATA=tmp/example ADMIN_EMAIL=office@example.com ADMIN_PASSWORD=a-long-password stet run

1. **Sign in.** Open http://127.0.0.1:8080, and sign in with that address and password. The diary is empty, and its heading gives today's date at the temple, which may not be yours.
2. **Enter a calendar.** In Calendars, add one named Example, with that date as its new year's day. Its card says "Today is Roj Hormazd, Mah Fravardin". A real temple would enter its own, such as Shahenshahi with 15 August 2026.
3. **Invite a family and a priest.** In People, invite Mistry at mistry@example.com as a family, and Kotwal at kotwal@example.com as a priest. Both are listed as "Invited". No mail is set up, so their links are printed in the terminal.
4. **Ask for a prayer.** In a private window, open Mistry's link, choose a password, and sign in with it. Press "Ask for a prayer". Enter Dinshaw as the name, choose Baj, Example, Every month, the roj "1. Hormazd" and Havan, and press "Add to the diary". You see "Baj for Dinshaw" with twelve dates, beginning today, and each says "Needs a priest".
5. **Staff it.** In the office's window, open Needed, which lists the prayers of the next 30 days that have no priest. Today's is the only one. Press "Assign a priest", and then "Assign" beside Kotwal. Needed now says "Every prayer in the next 30 days has a priest.", and Mistry sees Kotwal's name beside today's date.
6. **Tick it off.** In the private window, open Kotwal's link and sign in as him in the same way. His daily list has "Baj for Dinshaw" under Havan. Once he ticks "Prayed", the family's list says "Prayed by Kotwal".

To staff many prayers at once, press "Preview the rota" in Needed. A rota gives each prayer to its regular priest if he's free, and shares out the rest. The office chooses a family's regular priest in People, and a request's on its page.

## What's proved, and what's only tested
These are the rules in SPEC.md, and what's proved of each.
- **The year has 365 days, and dates convert exactly.** It begins on the date that was entered. Between corrections of that date, no day is skipped or repeated, whatever leap days there are. A correction changes no day that has passed, and no other calendar.
- **A priest is never given two ceremonies in one period,** by any change that the server can make.
- **A prayer without a priest is flagged, and keeps its date.** Needed has just the prayers of its 30 days that have no priest, and the diary's counts agree with it. A family's list has all of its prayers for 365 days, whether or not they have priests.
- **Families see only their own requests.** No reply or refusal about requests, prayers, daily lists, days away or calendars tells a family or a priest anything of another family's request, or of the last rota. The exception is a ceremony that a priest is down for, and then he gets only that date's name, ceremony and note.

These are proved too.
- A priest is only given a real prayer that's still to be prayed, and only if he's on the list of serving priests and isn't away. Keeping that list in step with the accounts is only tested.
- A ceremony that's ticked off, or whose day has passed, keeps its priest, name, ceremony and note.
- Only the office can change a calendar, assign a priest, or save or undo a rota. Apart from the office, only a request's family can change it, and only a ceremony's priest can tick it off.
- A daily list has just the ceremonies that its priest is down for that day.
- Saving a rota gives just the assignments that the page sent. It takes no prayer from its priest, and leaves one of its range flagged only if no priest is free. Undoing it removes only its own assignments.

The proofs have limits.
- They take the word of Stet's store and its sign-in, and say nothing of a call that panics.
- They stop at what the server replies, so all that the page draws or sends is only tested.
- What they say of a day that has passed, or of a tick, holds only while the server's clock never goes back past a dawn.
- Privacy is proved call by call, so a new call needs a proof of its own. That the office's calls refuse everyone else is only tested. So are the accounts' calls, and what one call saves for another to reveal.
- The proof of privacy treats everyone's name, every priest's days away and the calendars as public. Everyone is sent a correction's first day, which shows whether some ceremony by that calendar had been prayed that day, though not whose. Nothing covers how long a reply takes, or when an open page is told to refresh.

The code has some smaller claims too, but take the rest as only tested. That includes that a valid request or assignment is accepted and saved as it was entered, that a request starts, stops or takes new words on the right day, and that no other change takes a priest off by mistake. It also includes the order of each list, a request's own page, the lists of standing requests, what a preview says, which free priest a rota picks, and invitations.

The tests run the real page and server as several people, with stale screens, races, lost replies and crashes. They compare generated histories with a plain diary that shares none of the program's code. A script, which needs Python 3, checks the built server with 3,000 requests. These two commands run the proofs and the tests.

    stet prove --thorough
    stet test --thorough --scripts

NOTES.md has the diary's other rules, and AGENTS.md says where things are in the code.

## Stet's parts
The tables are extra/data_table, and the dialogs, toasts, menus and the family picker are Stet's widgets. A day's prayers and a family's dates are short lists in a fixed order, so they don't use data_table, and nor do the dialogs' lists of priests. The month and the week are links with addresses, so they don't use widgets/tabs. Undoing a rota asks in an AlertDialog, since `dialog.confirm` closes if the offer goes meanwhile, and the office has to be told what happened. A request's form doesn't use `drafts.Autosave`, which would bring it back without the family or the date of a passing.

## Putting it online
For a hosting service, run `stet release --verify --target x86_64-linux-gnu` and then `stet deploy docker`, which adds a Dockerfile and out/backup. Ship everything in out/, and give it these settings. `stet doc DEPLOY BACKUPS` has the rest.
- HOST=0.0.0.0 serves other machines, and PORT is 8080 by default. HOSTS lists the names that people call it by, separated by commas, such as notes.example.com or a router's nas.lan or nas.fritz.box. The server refuses any other, apart from an address or a local name such as localhost.
- STET_BEHIND_PROXY=https says that a proxy in front of it handles TLS. With no proxy, as on a local network, set it to `none`. Passwords and cookies then travel unencrypted.
- DATA is the folder that it saves in, which has to be on a disk that lasts. After the first start, set DATA_THERE=1, so that it won't start empty if that disk is missing. Back it up with `out/backup --from FOLDER --to NEW_FOLDER`, and never with cp.
- ADMIN_EMAIL and ADMIN_PASSWORD add an administrator. Use an address that's yours, since its mail can reset the password. If none can sign in, a new address adds another.
- SMTP is the mail relay's HOST:PORT, and SMTP_LOGIN is user:password@HOST if it needs a login. MAIL_FROM is the sender's address, and SITE_URL is where a mail's links lead.
