# Notes

## Rules that always hold
Who may see and do what:
- Nobody new gets an account unless the office invites them, apart from the administrator whom ADMIN_EMAIL adds. An attempt to join is refused, and sends no mail.
- Only an administrator can change an invitation's address, and never once it's accepted. No link that was sent to the old address opens the account afterwards.
- A visitor can sign in, is told that a new family should ask the office, and sees nothing else.
- A family sees only its own requests, and no count or refusal gives away another's. Only it or an administrator can make, change or stop them.
- A priest sees the ceremonies that he's been given, and no others, and is sent only the words of those dates. He can tick those off and say when he's away. He can ask for prayers as any family does.
- An administrator sees everything. Only an administrator enters calendars, assigns priests, previews or saves a rota, sees or undoes the last one, chooses regular priests and gives roles.
- Only a serving priest can be chosen as a regular priest. Choosing him assigns nothing, takes nothing away, and shows him nothing of the request.

The calendar:
- In every calendar, even the Fasli, the year has 365 days: twelve months of thirty days, and then five Gatha days.
- Dates convert exactly. 29 February is a day like any other, so after it the temple's days come one ordinary date earlier.
- On a request's form, a day that's taken from a passing follows the calendar, its corrections and that date, still monthly or yearly, until the day or how often is changed by hand.

The diary:
- A ceremony has one priest, and a priest never has two ceremonies in one period.
- A prayer without a priest is flagged, and keeps its date.
- A priest is only ever down for a prayer that really falls on that date and in that period.
- Nobody is given a ceremony unless he's a serving priest, and isn't away that day, whatever has happened to his account since he entered his days away. Nobody is given one whose day has passed.
- While a ceremony is ticked off, and once its day has passed, it stays in the diary with its date, its priest if it had one, and its words: the name, the ceremony and the note. Mending a tick changes none of those.

The rota, which includes sharing out a day:
- Saving a rota gives exactly the assignments that its preview showed, or none.
- A rota never takes a prayer from its priest, and leaves one flagged only if no priest is free for it.
- A rota gives a prayer to someone else only if its regular priest isn't free for it.
- Undoing a rota never removes an assignment that this rota didn't make.
- Saving a rota and undoing it straight away leaves the diary as it was.

## Other rules
Days and calendars:
- Ushahin is listed last under the date before its morning, and says which morning that is. Days away go by the same date, so a priest who's away on the 2nd can still have the Ushahin that's early on the 2nd.
- Any year's new year will do for a calendar. It can be removed only if nobody has ever asked for a prayer by it.

Correcting a new year:
- It moves the prayers from today on, or from tomorrow if one of that calendar's has been prayed today. Those that move lose their priests. The latest correction holds from its first day, even if an earlier one was to start after that. Saving the same new year again, or another year's, moves nothing.
- A prayer that would move into the past, or to before its request starts, is skipped. The dialog lists those first, apart from any whose request still has a prayer on that date, or had one for the same day in the last half year.
- A correction that brings a day back brings its prayers round again, even those that were prayed. The dialog lists them first, apart from the skipped ones, by new date and then period. One is listed if its request doesn't now have that date, and had a prayer for the same roj and mah, or Gatha day, before the correction's first day and at most 182 days before the new date.
- Each of those gives the new date's ceremony and name, the family, the latest such earlier date, whether that was ticked off, and the new date. If the earlier date had another ceremony or name, it gives those too.
- Afterwards, the diary labels each earlier date with the day that it had then. The day of a passing is found by the corrected new year, however long ago it was.

Requests:
- A request counts from the day on which it's made, even if that day's period is over.
- A request that's stopped has no prayers from that day on, unless that day's has been prayed, and then it stays even if the tick is taken back.
- New words count from today, or from tomorrow if that request's ceremony today is ticked off, and the form says which. So they reach one that has been prayed but not ticked off, and a family can mend a name that morning.
- The latest change gives all three of its words to every date from its first day on, even if an earlier change was to start after that. The request keeps its dates and priests. Saving the same words again changes nothing.
- A request goes by its latest words, and its next date in Requests is the next that has them. A family's list gives each date's own words, and so does the request's page if any of them differ.
- A new calendar, day or period stops the request and starts another, which needs priests afresh. That starts tomorrow if today's ceremony has been prayed, however often it's changed again today.
- A family is one account. It can make 300 requests in all, counting stopped ones, and the office can add more. Disabling the account doesn't stop its prayers.

A request's form:
- If a monthly day that follows a passing lands on a Gatha day, its roj is emptied.
- Emptying the date of the passing leaves the day alone, and it follows again once there's a date. A passing that's entered without pressing either button changes no day.
- After a reload, or a link and Back, the form has none of its unsaved entries. A name or note that was typed is quoted in a notice.

Invitations:
- Inviting someone again sends a new link, and is refused if it names another role.
- An invitation can't be withdrawn once the diary has that person's prayers. Withdrawing one removes the account, with any days away that the office had entered for it.
- Changing an invitation's address mails a new invitation, even if the old one had expired or the address is the same, and frees the old address. The account keeps everything else. It's refused, with the reason, if the address isn't valid or is another account's, or the account is disabled. A refusal changes nothing, and sends no mail.

Priests:
- A priest can be assigned as soon as he's invited. Today's priests can be changed until the next dawn.
- When a priest is away, is disabled or gets another role, the ceremonies that he can't now pray are flagged again. He doesn't get them back by returning. His days away are kept meanwhile, and when he serves again, those that haven't ended are listed and count as before. He can have 100 absences to come.
- Assigning for a year never takes another prayer from its priest. The office is told how many he was given, and by name how many he isn't free for.
- A ceremony can be ticked off on its day or later, and the tick can be taken back, unless it's today's and its priest is no longer on duty. On a day that has passed, the office does either in the diary, whether or not he still serves.

Regular priests:
- A family's regular priest is for all its requests, present and future. A request's own replaces him. Any account can have one, since priests and the office can ask for prayers too.
- A request's page names him, to the office and its family, and so does Requests. A request that's moved keeps its own. A stopped one goes on naming its own, who can't then be changed or removed.
- He stays while he's disabled or has another role. Withdrawing his invitation removes him everywhere, so a request that had him as its own goes back to its family's.
- A choice is refused if someone else has changed it since it was shown.

The rota:
- Its range includes both dates, and starts as Needed's 30 days. It's refused if it begins before today, ends before it begins or has more than 62 days, and that's tested again when it's saved.
- It takes the range's prayers that have no priest, by date, then period, then oldest request. A moved request counts as made when it was moved. A priest is free if he's serving, isn't away, and has nothing in that period.
- First, over the whole range, each prayer goes to its regular priest if he's free. If a request's own isn't, the family's gets no preference.
- Then each of the rest goes to the free priest with the fewest ceremonies that day, then the fewest in the range, and then by name, with capitals before small letters. Both counts include what he had, prayed or not, and what the rota has given him so far.
- Where a prayer doesn't get its regular priest, the preview says that he's off duty, away or busy, the first that applies. That goes for one that stays flagged too, and he may be busy with a prayer of the same rota.
- If the rota would now have other prayers, or other priests for them, the office is told why it wasn't saved and sees the new preview. That counts the prayers that stay flagged. No other change stops it.
- An open preview follows other people's changes. If it has changed in that way, the first press of Save only says so, since the office may not have noticed. After saving, the office is back in Needed.
- Sharing out a day is a rota of that day, with no preview.

Undoing the last rota:
- The last rota is the latest that assigned anything. Sharing out a day doesn't count, and nor does a rota from before they could be undone. Needed gives the range that it was saved for, and the diary's day on which it was saved, so one saved before dawn has the date before.
- Undoing it flags the prayers whose assignments are still the rota's and are yet to be prayed, all at once. That includes today's if its tick has been taken back. The office is told how many as it's asked to confirm, and how many it really was afterwards.
- An assignment stops being the rota's when its priest is replaced or taken off in any way, even if he's then put back. New words or a tick don't change whose it is.
- Any administrator can undo it, once, and at any time. It isn't offered while that would flag nothing, and an earlier rota never is.
- Confirming is refused, with the reason, if that rota has been undone or is no longer the last. Nothing else stops it, not even a rota that assigned nothing. If by then there's nothing to flag, it flags none, and the rota counts as undone.
