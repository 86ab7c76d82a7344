// Turns standing requests into prayers on ordinary dates. Every list of prayers is made here.
import time { Date }
import server/backend { Now, User }
import ../share/dates
import ../share/prayer { Named, Prayer }
import ../share/temple_year { days_in_year }
import ./access { Filed }
import ./account
import ./priests { named }
import ./state { State }

// All that the saved rows say about a request on one date.
pub spec fn saved_prayer(db: State, request_id: Text, date: Date) -> Prayer? {
  (request, family_id) = (try db.saved_request(request_id), try db.requests.row(request_id)?.owner)
  calendar = try db.calendars.row(request.schedule.calendar_id)
  (words, booking) = (request.words_on(date), db.bookings.row((date, request_id)))
  Prayer {
    request_id,
    date,
    geh: request.schedule.geh,
    calendar: calendar.name,
    day: calendar.day_on(date),
    ceremony: words.ceremony,
    in_memory_of: words.in_memory_of,
    note: words.note,
    family: db.names.row(family_id) else "",
    priest: if booking is some(it) {
      Named { id: it.priest_id, name: db.names.row(it.priest_id) else "" }
    } else {
      none
    },
    is_prayed: booking?.is_prayed == true,
  }
}

// Whether the diary really has this prayer, just as it's shown.
pub spec fn is_in_diary(db: State, prayer: Prayer) -> Bool {
  db.has_prayer_on(prayer.request_id, prayer.date)
    and saved_prayer(db, prayer.request_id, prayer.date) == prayer
}

pub spec fn lists(listed: [Prayer], request_id: Str, date: Date) -> Bool {
  any it in listed { it.request_id == request_id and it.date == date }
}

pub fn prayer_on(db: State, filed: Filed, date: Date) -> Prayer {
  claim result.request_id == filed.id and result.date == date
  claim if filed.is_saved_in(db) { saved_prayer(db, filed.id, date) == result }
  claim result.priest?.id == db.bookings.row((date, filed.id))?.priest_id

  (request, calendar) = (filed.request, db.calendar_of(filed.request))
  (words, booking) = (request.words_on(date), db.bookings.get((date, filed.id)))
  Prayer {
    request_id: filed.id,
    date,
    geh: request.schedule.geh,
    calendar: calendar.name,
    day: calendar.day_on(date),
    ceremony: words.ceremony,
    in_memory_of: words.in_memory_of,
    note: words.note,
    family: account.name_of(db, filed.family_id),
    priest: booking.map(it => named(db, it.priest_id)),
    is_prayed: booking?.is_prayed == true,
  }
}

// A request's prayers on some days.
pub fn of_request(db: State, filed: Filed, days: [Date]) -> List<Prayer> {
  // Whether a prayer has a priest makes no difference to its date, or to whether it's listed.
  claim db.calendars.row(filed.request.schedule.calendar_id) is some(version)
    and result.map(prayer => prayer.date)
      == days.filter(date => filed.request.falls_on(version, date))
  claim every prayer in result {
    (prayer.priest is none) == (db.bookings.row((prayer.date, filed.id)) is none)
  }

  claim if filed.is_saved_in(db) {
    every prayer in result {
      is_in_diary(db, prayer) and prayer.request_id == filed.id and days.has(prayer.date)
    }
  }

  claim if filed.is_saved_in(db) {
    every date: Date {
      result.count(it => it.date == date)
        == if db.has_prayer_on(filed.id, date) { days.count_of(date) } else { 0 }
    }
  }

  claim if filed.is_saved_in(db) {
    every date: Date {
      result.count(it => it.date == date and it.priest is none)
        == if db.needs_priest_on(filed.id, date) { days.count_of(date) } else { 0 }
    }
  }

  claim if filed.is_saved_in(db) {
    every date in days {
      if db.has_prayer_on(filed.id, date) { lists(result, filed.id, date) }
    }
  }

  calendar = db.calendar_of(filed.request)
  days
    .filter(date => filed.request.falls_on(calendar, date))
    .map(date => prayer_on(db, filed, date))
}

// The prayers of several requests, in the order in which they're said.
pub fn of_requests(db: State, requests: [Filed], days: [Date]) -> List<Prayer> {
  proved require every filed in requests { filed.is_saved_in(db) }

  // Sorting loses no prayer, and repeats none.
  claim is_permutation(result, requests.flat_map(filed => of_request(db, filed, days)))
  claim every prayer in result {
    is_in_diary(db, prayer)
      and days.has(prayer.date)
      and any filed in requests { filed.id == prayer.request_id }
  }

  claim every filed in requests {
    every date in days {
      if db.has_prayer_on(filed.id, date) { lists(result, filed.id, date) }
    }
  }

  claim every date: Date {
    if days.count_of(date) == 1 {
      result.count(it => it.date == date) == requests.count(it => db.has_prayer_on(it.id, date))
    }
  }

  claim every date: Date {
    if days.count_of(date) == 1 {
      result.count(it => it.date == date and it.priest is none)
        == requests.count(it => db.needs_priest_on(it.id, date))
    }
  }

  var prayers = requests.flat_map(filed => of_request(db, filed, days))
  prayers.sort_by(prayer => (prayer.date, Int(prayer.geh)))
  prayers
}

// The user's own prayers for a whole year, so that each yearly one is there. It stops short of
// today's day next year, or one that's today would be there twice.
export query upcoming(user: User, db: State, now: Now) -> List<Prayer> {
  claim succeeds and every prayer in result { is_in_diary(db, prayer) }
  claim succeeds and every id: Text {
    every date: Date {
      lists(result, id, date)
        == (db.requests.row(id)?.owner == user.id
          and db.has_prayer_on(id, date)
          and 0 <= time.days_between(dates.today(now), date) < 365)
    }
  }

  of_requests(db, access.own_requests(db, user), dates.days_from(dates.today(now), days_in_year))
}
