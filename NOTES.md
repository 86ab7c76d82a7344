# Notes

## Open questions
- **Does the temple keep the Fasli calendar?** That one adds a leap day, but the brief says that the year always has 365 days. So no version has one here, and a Fasli new year would have to be corrected after each 29 February.
- **Which date does Ushahin belong to?** It runs from midnight to dawn, and the temple's day begins at dawn. It's listed last under the date on which its day began, and says which morning it falls on.
- **When is dawn?** The diary turns to a new day at 6:00 in Mumbai, all year round.
- **Is a monthly prayer said on the five Gatha days?** They're in no month, so it isn't. It comes twelve times a year, and a Gatha day can be chosen for a yearly prayer.
- **Can a ceremony need several priests?** Each has one here.

## Rules that always hold
Who may see and do what:
- A visitor can join or sign in, and sees nothing else. Whoever joins is a family.
- A family sees only its own requests, and only it or an administrator can make, change or stop them.
- A priest sees the ceremonies that he's been given, and no others. He can tick those off and say when he's away. He can ask for prayers as any family does.
- An administrator sees everything. Only an administrator enters calendars, assigns priests and gives roles.

The calendar:
- The temple's year always has 365 days: twelve months of thirty days, and then five Gatha days.
- Dates convert exactly. 29 February is a day like any other, so after it the temple's days come one ordinary date earlier.

The diary:
- A priest never has two ceremonies in one period.
- A prayer without a priest is flagged, and keeps its date.
- A priest is only ever down for a prayer that really falls on that date and in that period.
- Nobody is given a ceremony unless he's a serving priest, and isn't away that day.
- A ceremony that has been prayed, or whose day has passed, stays in the diary with its priest.
