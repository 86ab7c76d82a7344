// What the page shows of standing requests.
import time { Date }
import server/backend { Now, Staff, User }
import ../share/dates
import ../share/prayer { Named, Prayer }
import ../share/temple_year { days_in_year }
import ./access { Filed }
import ./account
import ./prayers
import ./priests { named }
import ./requests { Details, Standing }
import ./state { State }

// A request's regular priest, who's either its own or its family's.
pub data Regular { priest: Named, is_own: Bool }

// `next` is shown beside the latest words, so it's the next date that has them, if there is one.
pub data Summary {
  standing: Standing,
  family: Text,
  calendar: Text,
  next: Date?,
  stops: Date?,
  regular: Regular?,
}

fn summary(db: State, filed: Filed, year_ahead: [Date]) -> Summary {
  (request, calendar) = (filed.request, db.calendar_of(filed.request))
  Summary {
    standing: Standing { id: filed.id, details: Details(request) },
    family: account.name_of(db, filed.family_id),
    calendar: calendar.name,
    next: year_ahead.first_where(date => {
      request.falls_on(calendar, date) and request.words_on(date) == request.latest_words()
    }),
    stops: request.stops,
    regular: db.regular_priest_of(filed.id)
      .map(id => Regular { priest: named(db, id), is_own: db.request_priests.has(filed.id) }),
  }
}

// Leaves out a request that was stopped as soon as it was made, as a mistyped one does.
fn summaries(db: State, requests: [Filed], today: Date) -> List<Summary> {
  // This includes today's day next year. That's the next date of a yearly request which was prayed
  // today, and then given new words.
  year_ahead = dates.days_from(today, days_in_year + 1)
  requests
    .filter(
      filed => not (filed.request.stops is some(stop) and stop <= filed.request.schedule.starts)
    )
    .map(filed => summary(db, filed, year_ahead))
}

export query mine(user: User, db: State, now: Now) -> List<Summary> {
  summaries(db, access.own_requests(db, user), dates.today(now))
}

export query all(staff: Staff, db: State, now: Now) -> List<Summary> {
  summaries(db, access.all_requests(db, staff), dates.today(now))
}

// `earlier` has the latest first. A change would count from `changes_from`.
pub data RequestPage {
  summary: Summary,
  upcoming: List<Prayer>,
  earlier: List<Prayer>,
  changes_from: Date,
}

export query one(user: User, db: State, now: Now, id: Text) -> RequestPage {
  (filed, today) = (access.request(db, user, id), dates.today(now))
  schedule = filed.request.schedule
  years_ahead = if schedule.recurrence is :monthly(_) { 1 } else { 5 }
  days_ahead = dates.days_from(today, years_ahead * days_in_year)
  days_past = schedule.starts.through(dates.plus_days(today, -1)).reversed()
  RequestPage {
    summary: summary(db, filed, days_ahead),
    upcoming: prayers.of_request(db, filed, days_ahead),
    earlier: prayers.of_request(db, filed, days_past),
    changes_from: requests.changes_from(db, filed, today),
  }
}
