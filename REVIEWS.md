# Reviews

## 9 January 2027, at 18268fd

I found one small bug, and none in the dates, the rota, its undoing or who sees what.

### What I tried
- **The built server,** with 20,000 requests, 1,100 families and 41 priests. A 62-day rota of 12,400 assignments was previewed in 1.5 s and undone in 0.24 s. Of three saves at once, and of three undoings, just one took effect. I also tried a kill after each, corrections of 1, 30 and 182 days, a journal cut short (refused), and a second server on the same data (it waits).
- **Strangers and odd input:** a visitor, a family and a priest calling for what isn't theirs, an invitation used twice, dates in 1900 and 2199, and blank, longest, Gujarati and HTML names.
- **The page, in scenes:** a rota that changes while its preview is offline, signed out or across a restart, an undoing whose reply is lost, repeated and offline ticks, two people editing one request or calendar, Needed left open past dawn, and two families on one browser. I looked at Needed, the undoing and the diary in Chromium.

The examples below start on 1 March 2027, with Shahenshahi's new year on 15 August 2026. Dinshaw's prayer is in Havan and Perin's in Uzirin, both monthly on Roj Fravardin (1 and 31 March).

### Bug: an off-duty priest's past ceremonies can't be ticked off, or unticked, from any screen
- **Input.** Give Kotwal Dinshaw's and Perin's on 1 March. He forgets to tick Dinshaw's, and ticks Perin's by mistake. On 2 March, make him an administrator, or disable him. Then, as the office, try to put the two ticks right.
- **The right answer.** The office can do both. NOTES.md says that a ceremony can be ticked off on its day or later, and the tick taken back, "unless it's today's and its priest is no longer on duty". These are yesterday's.
- **What it did.** The diary's day and the requests' pages have no box to tick. People no longer links to his daily list, and its address gives "Only a serving priest has a daily list." So the record stays wrong unless he's made a serving priest again. The server accepts both changes from the office if `duties/set_prayed` is called directly.

### For the owner to decide
README.md or NOTES.md allows each of these. I tried each, and it could hurt someone.

1. **A ceremony that was prayed today, but isn't yet ticked off, can be lost from the record.** Save a rota from 1 March, and undo it at 20:30 that day. The morning's Havan leaves Dastur's list, so he can't tick it, and next day the family reads "Had no priest". The confirmation doesn't say that today's are among those it flags. Likewise, if the family stops its request on the afternoon of 31 March, that morning's ceremony goes altogether. Should a period that's over be left alone?
2. **A rota can give a priest a period that's already over.** Its range starts today unless the office changes it. Saved at 21:30 on 1 March, it gives that morning's Havan, which had no priest, to Dastur. Next day the family sees his name in place of "Had no priest", and that can't be changed. Should a rota leave those flagged?
3. **A prayer that a correction skips leaves no trace once the dialog closes.** Ask for a yearly prayer on Roj Behram of Mah Meher (2 March), and correct the new year to 13 August. The dialog lists it as skipped. After Save, its page begins at 28 February 2028 with no word of why, and the office can't get the list back. Should it be kept, or the family be told?
4. **An invitation to a mistyped address can't be put right once the office has entered a request for that family.** Withdrawing it is refused, and no address can be changed. Whoever gets the mail can choose a password and read the requests. The office can disable the account, but then has to stop each request and enter it again for a new one. Should an unaccepted invitation's address be changeable?
5. **If the server's clock goes back past a dawn, a prayed ceremony's words can change.** Tick off Dinshaw's on 1 March, set the clock back a day, and rename the request. The ceremony that says "Prayed by kotwal" takes the new name. It needs a wrong clock, so it's the least likely of these.
