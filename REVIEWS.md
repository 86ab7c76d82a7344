# Reviews

The three bugs below have been fixed. So have two of the questions: an invitation to a mistyped address, and a day of a passing that didn't follow the calendar. The owner has settled the other nine, and wants those things left as they are.

## 9 January 2027, at 18268fd

I found one small bug, and none in the dates, the rota, its undoing or who sees what.

### What I tried
- **The built server,** with 20,000 requests, 1,100 families and 41 priests. A 62-day rota of 12,400 assignments was previewed in 1.5 s and undone in 0.24 s. Of three saves at once, and of three undoings, just one took effect. I also tried a kill after each, corrections of 1, 30 and 182 days, a journal cut short (refused), and a second server on the same data (it waits).
- **Strangers and odd input:** a visitor, a family and a priest calling for what isn't theirs, an invitation used twice, dates in 1900 and 2199, and blank, longest, Gujarati and HTML names.
- **The page, in scenes:** a rota that changes while its preview is offline, signed out or across a restart, an undoing whose reply is lost, repeated and offline ticks, two people editing one request or calendar, Needed left open past dawn, and two families on one browser. I looked at Needed, the undoing and the diary in Chromium.

The examples below start on 1 March 2027, with Shahenshahi's new year on 15 August 2026. Dinshaw's prayer is in Havan and Perin's in Uzirin, both monthly on Roj Fravardin (1 and 31 March).

### Bug: an off-duty priest's past ceremonies can't be ticked off, or unticked, from any screen
- **Input.** Give Kotwal Dinshaw's and Perin's on 1 March. He forgets to tick Dinshaw's, and ticks Perin's by mistake. On 2 March, make him an administrator, or disable him. Then, as the office, try to put the two ticks right.
- **The right answer.** The office can do both. NOTES.md says that a ceremony can be ticked off on its day or later, and the tick taken back, "unless it's today's and its priest is no longer on duty". These are yesterday's.
- **What it did.** The diary's day and the requests' pages have no box to tick. People no longer links to his daily list, and its address gives "Only a serving priest has a daily list." So the record stays wrong unless he's made a serving priest again. The server accepts both changes from the office if `duties/set_prayed` is called directly.

### For the owner to decide
README.md or NOTES.md allows each of these. I tried each, and it could hurt someone.

1. **A ceremony that was prayed today, but isn't yet ticked off, can be lost from the record.** Save a rota from 1 March, and undo it at 20:30 that day. The morning's Havan leaves Dastur's list, so he can't tick it, and next day the family reads "Had no priest". The confirmation doesn't say that today's are among those it flags. Likewise, if the family stops its request on the afternoon of 31 March, that morning's ceremony goes altogether. Should a period that's over be left alone?
2. **A rota can give a priest a period that's already over.** Its range starts today unless the office changes it. Saved at 21:30 on 1 March, it gives that morning's Havan, which had no priest, to Dastur. Next day the family sees his name in place of "Had no priest", and that can't be changed. Should a rota leave those flagged?
3. **A prayer that a correction skips leaves no trace once the dialog closes.** Ask for a yearly prayer on Roj Behram of Mah Meher (2 March), and correct the new year to 13 August. The dialog lists it as skipped. After Save, its page begins at 28 February 2028 with no word of why, and the office can't get the list back. Should it be kept, or the family be told?
4. **An invitation to a mistyped address can't be put right once the office has entered a request for that family.** Withdrawing it is refused, and no address can be changed. Whoever gets the mail can choose a password and read the requests. The office can disable the account, but then has to stop each request and enter it again for a new one. Should an unaccepted invitation's address be changeable?
5. **If the server's clock goes back past a dawn, a prayed ceremony's words can change.** Tick off Dinshaw's on 1 March, set the clock back a day, and rename the request. The ceremony that says "Prayed by kotwal" takes the new name. It needs a wrong clock, so it's the least likely of these.

## 9 January 2027, a second review, at d9927e4

I looked where the first review didn't, and found two small bugs, both in the page. I found none in the dates, in what the server saves or in upgrading old data.

### What I tried
- **The forms, in Chromium against the built server:** asking for and changing a request with reloads, Back, Cancel and double clicks, the family picker, half-typed dates, the day of a passing, searching and paging in Needed, and a prayer that someone else assigns while its dialog is open. I also looked at the office's screens at 360 pixels wide, printed a four-page day in dark mode, and opened nine tabs at once.
- **Upgrades:** data saved by ee7de6f and by 06e4459, each killed while running. Prayers, priests, ticks, days away, sessions and an unused invitation all came through, and a rota could then be saved and undone. Going back to the old build after that is refused.
- **Accounts:** restarts with ADMIN_EMAIL naming a demoted administrator, a family, an invited priest and a new address, and invitations to odd or differently capitalized addresses.
- **Later years:** the family's list and Calendars on 29 February 2028, and on the Gatha days before and after it. With 1,200 monthly requests and 156,000 assignments, a correction took 2.5 s, and the lists, a rota and a restart each took under half a second.
- **Putting it online:** `stet release` passes. This machine lacks the tools for `--verify` and `stet deploy docker`, so backing up and restoring are still untried.

The examples below were run on 9 January 2027, with Shahenshahi's new year on 15 August 2026 and Kadmi's on 16 July 2026.

### Bug: a reload keeps half of a change to a request, without saying so
- **Input.** A family has a yearly prayer on Roj Adar of Mah Dae, by Shahenshahi, in Uzirin. On its Change screen, choose Kadmi, then Every month, Roj Adar and Havan. Reload the page, and press Save.
- **The right answer.** The form comes back with all of those choices or with none, or else says that some were lost. Nobody chose a mixture.
- **What it did.** The form came back with Kadmi, but with Every year and Uzirin, and no notice. Those are on the screen for someone who looks again. Save said "The request has been changed", and moved it to a yearly prayer in Uzirin on 20 April. Following a link and then pressing Back leaves the same mixture. Ask for a prayer also keeps the calendar and loses the day, period, name and note, though it does quote the lost text.

### Bug: assigning for a year says that no priest was free when one is
- **Input.** Dinshaw's prayer is monthly on Roj Zamyad, in Havan (9 January and 8 February). Kotwal is away on 8 February, and Dastur has nothing that day. Assign Kotwal on 9 January, with "Also give him this prayer for the next year".
- **The right answer.** The office is told that Kotwal wasn't free for one of them. Dastur is free for it, so it only needs assigning.
- **What it did.** It said "12 prayers assigned. 1 couldn't be, for want of a free priest." Those are the words that sharing out a day uses when nobody is free. The assignments are right, and 8 February stays flagged. A scene in src/diary.tests expects the same wrong words.

### For the owner to decide
Nothing rules these out. I tried each, and it could hurt someone.

1. **The day of a passing is wrong for a Fasli family, and they aren't warned.** Enter Fasli with a new year of 21 March 2026, and find the day of 21 March 1998, which was that calendar's new year's day. The form says Roj Mareshpand of Mah Aspandard, and offers 14 March 2027, a week early. It follows from the settled rule that no calendar has a leap day, and correcting the new year after each 29 February doesn't mend it. Should the form warn them?
2. **A day that was found from a passing doesn't follow a change of calendar.** Choose Shahenshahi, find 1 March 1998, press "Pray on it yearly", and then choose Kadmi. The form now says that the passing was in Mah Avan, but keeps and saves Mah Meher. So the prayer is on 23 January, and not 22 February. Should it be found again, or the difference be pointed out?
3. **A slip in a priest's days away takes him off everything, with no question first.** Kotwal typed 2072 for 2027, and lost all 11 of his later ceremonies. Removing those days gave none back, as NOTES.md says. Should he be told how many, and asked, as the office is before it takes him off duty?
4. **One click makes a family an administrator.** In People, "Make administrator" is between "Make priest" and "Disable", and for a family it asks nothing. They can at once read every family's requests, and could disable the office. Should it ask?
5. **Inviting a second family at an address whose invitation is still open renames the first.** Invite Wadia and enter Perin's request, and then invite Sethna at the same address. The office is told only that the invitation is on its way, and Perin's is now the Sethnas'. Once the link is used, no screen can change an account's name. Should the office be warned, and be able to mend a name?
6. **Two priests of the same name can't be told apart.** Both invitations are accepted, and the dialog for assigning a priest then has two identical rows. Should a second Kotwal be refused, or shown with his address?
