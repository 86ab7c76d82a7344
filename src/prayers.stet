// Turns standing requests into prayers on ordinary dates. Every list of prayers is made here.
import time { Date }
import server/backend { Now, User }
import ../share/dates
import ../share/temple_names { Ceremony, Geh }
import ../share/temple_year { Day }
import ./access { Filed }
import ./account
import ./state { State }

pub data Named { key id: Text, name: Text }

// One date of a request. It's flagged while it has no priest.
pub data Prayer {
  request_id: Text,
  date: Date,
  geh: Geh,
  calendar: Text,
  day: Day,
  ceremony: Ceremony,
  in_memory_of: Text,
  note: Text,
  family: Text,
  priest: Named?,
  is_prayed: Bool,
}

pub fn prayer_on(db: State, filed: Filed, date: Date) -> Prayer {
  claim result.request_id == filed.id and result.date == date
  claim result.priest?.id == db.bookings.row((date, filed.id))?.priest_id

  (request, calendar) = (filed.request, db.calendar_of(filed.request))
  booking = db.bookings.get((date, filed.id))
  Prayer {
    request_id: filed.id,
    date,
    geh: request.schedule.geh,
    calendar: calendar.name,
    day: calendar.day_on(date),
    ceremony: request.ceremony,
    in_memory_of: request.in_memory_of,
    note: request.note,
    family: account.name_of(db, filed.family_id),
    priest: booking.map(it => Named { id: it.priest_id, name: account.name_of(db, it.priest_id) }),
    is_prayed: booking?.is_prayed == true,
  }
}

// A request's prayers on some days.
pub fn of_request(db: State, filed: Filed, days: [Date]) -> List<Prayer> {
  // Whether a prayer has a priest makes no difference to its date, or to whether it's listed.
  claim db.calendars.row(filed.request.schedule.calendar_id) is some(version)
    and result.map(prayer => prayer.date)
      == days.filter(date => filed.request.falls_on(version, date))
  claim every prayer in result {
    (prayer.priest is none) == (db.bookings.row((prayer.date, filed.id)) is none)
  }

  calendar = db.calendar_of(filed.request)
  days
    .filter(date => filed.request.falls_on(calendar, date))
    .map(date => prayer_on(db, filed, date))
}

// The prayers of several requests, in the order in which they're said.
pub fn of_requests(db: State, requests: [Filed], days: [Date]) -> List<Prayer> {
  // Sorting loses no prayer, and repeats none.
  claim is_permutation(result, requests.flat_map(filed => of_request(db, filed, days)))

  var prayers = requests.flat_map(filed => of_request(db, filed, days))
  prayers.sort_by(prayer => (prayer.date, Int(prayer.geh)))
  prayers
}

// The user's own prayers for a whole year, so that each yearly one is there.
export query upcoming(user: User, db: State, now: Now) -> List<Prayer> {
  of_requests(db, access.own_requests(db, user), dates.days_from(dates.today(now), 365))
}
