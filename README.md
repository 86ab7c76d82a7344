# Fire Temple Prayer Diary

A diary for a Zoroastrian temple in Mumbai. It turns families' standing remembrance prayers into ordinary dates, and shows where priests are still needed.

- **Families** ask for a monthly or yearly prayer by calendar, day (roj and mah) and period (geh), and see its dates and its priests. The form can find the day from the date of a passing.
- **Priests** get a daily list, tick off what they've prayed, and say when they're away.
- **Administrators** enter each calendar's new year, and assign priests to one prayer, to a prayer for a year, or to a whole day. They also take requests on a family's behalf, and give roles. Any administrator can demote or disable another.

NOTES.md has the rules, and the questions that the brief left open.

## Starting it

    ADMIN_EMAIL=you@example.com ADMIN_PASSWORD=a-long-password stet run --watch

Open http://127.0.0.1:8081 and sign in. Enter a calendar, such as Shahenshahi with a new year of 15 August 2026, and invite your priests from People. Families can join by themselves. Until mail is set up, each code and invitation is printed in the terminal. The server also starts with no settings, but then has no administrator. This and the tests need Node 22.15 or later, and one script needs Python 3.

    stet prove --thorough
    stet test --thorough --scripts

share/ has the calendar's arithmetic, which the page and the server both use. In src/, start with state.stet for the data, rules.stet for how it may change, and access.stet for who may see it. The screens are in site/src/.

## What's proved
The calendar, for every date:
- The year begins on the date that was entered, and has twelve months of thirty days and then five Gatha days. No day is skipped or repeated, and a day comes back after exactly 365, whatever leap days lie between.
- Correcting a new year changes no day before the date on which the correction starts. Choosing that date is only tested.
- A request's list of prayers has just the dates on which the request falls, whether or not they have priests, and a prayer has no priest in that list exactly when nobody is down for it. Choosing a request's first and last dates, and the range that each screen asks for, is only tested.

Every change that the server can make, each of which is also checked as it's saved:
- A priest is never given two ceremonies in one period, or put down for a prayer on a date or in a period that isn't the prayer's.
- A ceremony that's ticked off, or whose day has passed, keeps its priest. Which day it is in Mumbai is only tested.
- Only an administrator can change a calendar or assign a priest.
- Only its family or an administrator can make or change a request.

Privacy:
- Outside the rules, only two functions can look inside a saved request. One opens it only for its family or an administrator, and the other only for an administrator or the priest who's down for it on that date. That no reply gives one away by other means, such as a count, is only tested.

## What's only tested
These are checked on every change, but not proved: that no priest stays down for a prayer that has stopped or moved, that nobody has ceremonies while he's away or after he has left, and who may tick off a ceremony or take its priest off it.

The rest is tested by scenes that run the real page and server as several people, with stale screens, races, lost replies and crashes. That includes that valid requests and assignments are accepted, the counts, the sharing out of a day, and all that the page shows. A script compares the dates of 3,000 requests with Python's.

## Stet's parts
The tables are extra/data_table, and the dialogs, toasts, menus and the family picker are Stet's widgets. A day's prayers and a family's dates are short lists in a fixed order, so they don't use data_table. The month and the week are links with addresses, so they don't use widgets/tabs.

## Putting it online
For a hosting service, run `stet release --verify --target x86_64-linux-gnu` and then `stet deploy docker`, which adds a Dockerfile and out/backup. Ship everything in out/, and give it these settings. `stet doc DEPLOY BACKUPS` has the rest.
- HOST=0.0.0.0 serves other machines, and PORT is 8080 by default. HOSTS lists the names that people call it by, separated by commas, such as notes.example.com or a router's nas.lan or nas.fritz.box. The server refuses any other, apart from an address or a local name such as localhost.
- STET_BEHIND_PROXY=https says that a proxy in front of it handles TLS. With no proxy, as on a local network, set it to `none`. Passwords and cookies then travel unencrypted.
- DATA is the folder that it saves in, which has to be on a disk that lasts. After the first start, set DATA_THERE=1, so that it won't start empty if that disk is missing. Back it up with `out/backup --from FOLDER --to NEW_FOLDER`, and never with cp.
- ADMIN_EMAIL and ADMIN_PASSWORD add an administrator. Use an address that's yours, since its mail can reset the password. If none can sign in, a new address adds another.
- SMTP is the mail relay's HOST:PORT, and SMTP_LOGIN is user:password@HOST if it needs a login. MAIL_FROM is the sender's address, and SITE_URL is where a mail's links lead.
