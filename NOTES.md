# Notes

## Open questions
- **Should new words reach a ceremony that's been prayed, but not yet ticked off?** A change counts from today until today's ceremony is ticked off. So if he prays in the morning, the family changes the name at noon, and he ticks in the evening, the record has a name that he didn't pray. Instead, new words could always count from tomorrow once today has a priest.

## Rules that always hold
Who may see and do what:
- Nobody new gets an account unless the office invites them, apart from the administrator whom ADMIN_EMAIL adds. An attempt to join is refused, and sends no mail.
- A visitor can sign in, is told that a new family should ask the office, and sees nothing else.
- A family sees only its own requests, and no count or refusal gives away another's. Only it or an administrator can make, change or stop them.
- A priest sees the ceremonies that he's been given, and no others, and is sent only the words of those dates. He can tick those off and say when he's away. He can ask for prayers as any family does.
- An administrator sees everything. Only an administrator enters calendars, assigns priests and gives roles.

The calendar:
- The temple's year always has 365 days: twelve months of thirty days, and then five Gatha days.
- Dates convert exactly. 29 February is a day like any other, so after it the temple's days come one ordinary date earlier.

The diary:
- A priest never has two ceremonies in one period.
- A prayer without a priest is flagged, and keeps its date.
- A priest is only ever down for a prayer that really falls on that date and in that period.
- Nobody is given a ceremony unless he's a serving priest, and isn't away that day, whatever has happened to his account since he entered his days away. Nobody is given one whose day has passed.
- A ceremony that has been prayed, or whose day has passed, stays in the diary with its priest. One that never had a priest stays too.
- While a ceremony is ticked off, and once its day has passed, its name, ceremony and note don't change.

## Other rules
The owner has settled these:
- No calendar has a leap day, not even the Fasli. A Fasli new year would have to be corrected after each 29 February.
- The diary turns to a new day at 6:00 in Mumbai, all year round.
- Ushahin is listed last under the date before its morning, and says which morning that is. Days away go by the same date, so a priest who's away on the 2nd can still have the Ushahin that's early on the 2nd.
- A monthly prayer isn't said on a Gatha day, so it comes twelve times a year. A Gatha day can be chosen for a yearly prayer.
- A ceremony has one priest.
- Everyone is sent a correction's first day, which shows whether some ceremony by that calendar had been prayed that day, though not whose.

The rest:
- A request counts from the day on which it's made, even if that day's period is over. Today's priests can be changed until the next dawn.
- A request that's stopped has no prayers from that day on, unless that day's has been prayed, and then it stays even if the tick is taken back. Its earlier dates stay on record.
- A new name, ceremony or note counts from today, or from tomorrow if that request's ceremony today is ticked off, and the form says which. Earlier dates keep their words, even a misspelling. It's still one request, with the same dates and priests.
- The latest change gives all three of its words to every date from its first day on, even if an earlier change was to start after that. Taking a tick back changes no words, and nor does saving the same words again.
- A request goes by its latest words, and its next date in Requests is the next that has them. A family's list gives each date's own words, and so does the request's page if any of them differ.
- A new calendar, day or period stops the request and starts another, which needs priests afresh. That starts tomorrow if today's ceremony has been prayed, however often it's changed again today.
- A family is one account. It can make 300 requests in all, counting stopped ones, and the office can add more. Disabling the account doesn't stop its prayers.
- A priest can be assigned as soon as he's invited. Inviting someone again sends a new link, and is refused if it names another role. An invitation can't be withdrawn once the diary has that person's prayers. Withdrawing one removes the account, with any days away that the office had entered for it.
- When a priest is away, is disabled or gets another role, the ceremonies that he can't now pray are flagged again. He doesn't get them back by returning. His days away are kept meanwhile, and when he serves again, those that haven't ended are listed and count as before. He can have 100 absences to come.
- Assigning for a year, or sharing out a day, never takes another prayer from its priest. A shared-out prayer goes to the free priest who has the fewest ceremonies that day.
- A ceremony can be ticked off on its day or later, and the tick can be taken back, unless it's today's and its priest is no longer on duty.
- Any year's new year will do for a calendar. Correcting it moves the prayers from today on, or from tomorrow if one of today's has been prayed. Those that move lose their priests. One that would move into the past, or to before its request starts, is skipped. The administrator is shown those first, apart from any whose request still has a prayer on that date, or had one for the same day in the last half year. The latest correction holds from its first day, even if an earlier one was to start after that. Saving the same new year again, or another year's, moves nothing.
- A correction that brings a day back brings its prayers round again, even those that were prayed. The dialog lists them first, apart from the skipped ones, by new date and then period. One is listed if its request doesn't now have that date, and had a prayer for the same roj and mah, or Gatha day, before the correction's first day and at most 182 days before the new date.
- Each of those gives the new date's ceremony and name, the family, the latest such earlier date, whether that was ticked off, and the new date. If the earlier date had another ceremony or name, it gives those too.
- After a correction, the diary labels each earlier date with the day that it had then. The day of a passing is found by the corrected new year, however long ago it was.
- A calendar can be removed only if nobody has ever asked for a prayer by it.
