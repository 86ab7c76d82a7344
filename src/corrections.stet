// Correcting a calendar's name or its new year. A new year that moves takes every coming prayer of
// that calendar with it, so the administrator is shown the effect first.
import calls { Edit }
import time { Date }
import server/backend { Now, Staff }
import ../share/dates { DiaryDate }
import ../share/prayer { Prayer }
import ../share/temple_year { Day, days_in_year }
import ./access { Filed }
import ./calendars
import ./prayers
import ./state { Calendar, CalendarName, State }

pub data Entry { name: CalendarName, new_year: DiaryDate }

// A prayer that would come round again, and the latest that its request had for the same day.
pub data Repeat { earlier: Prayer, again: Prayer }

// `days_later` is negative if the dates move earlier. `released` prayers lose their priests, and
// `missed` are those that would move to a date which has passed, or before their request starts.
pub data Effect { days_later: Int, released: Int, missed: List<Prayer>, repeated: List<Repeat> }

export query effect(staff: Staff, db: State, now: Now, id: Text, new_year: DiaryDate) -> Effect {
  (saved, requests) = (calendars.find(db, id), requests_by(db, staff, id))
  from = first_day_reached(db, requests, dates.today(now))
  corrected = with_new_year(saved, new_year, from)
  Effect {
    days_later: shift(saved.new_year, new_year),
    released: stale_bookings(db, requests, corrected).size,
    missed: lost_prayers(db, requests, saved, corrected, from),
    repeated: repeated_prayers(db, requests, saved, corrected, from),
  }
}

// A prayer is lost if its request would have none on that date, nor on a nearby one that has the
// same day. A monthly prayer may keep its date, and a repeated one may have been said already.
fn lost_prayers(
  db: State,
  requests: [Filed],
  saved: Calendar,
  corrected: Calendar,
  from: Date,
) -> List<Prayer> {
  // Later dates move to tomorrow at the soonest, by when every request has started.
  moves = dates.days_from(from, max_shift + 1)
    .map(date => (date, nearby_dates_of(saved.day_on(date), corrected, date)))

  var lost = requests.flat_map(filed => {
    emptied = moves.filter(((date, others)) => {
      not filed.request.falls_on(corrected, date)
        and not others.any(other => filed.request.falls_on(corrected, other))
    })

    prayers.of_request(db, filed, emptied.map(it => it.0))
  })

  lost.sort_by(prayer => (prayer.date, Int(prayer.geh)))
  lost
}

fn nearby_dates_of(day: Day, calendar: Calendar, near: Date) -> List<Date> {
  dates.days_from(dates.plus_days(near, -max_shift), days_in_year)
    .filter(it => calendar.day_on(it) == day)
}

// A prayer comes round again if its date is new to its request, which had one for the same day
// before `from`, and at most half a year earlier.
fn repeated_prayers(
  db: State,
  requests: [Filed],
  saved: Calendar,
  corrected: Calendar,
  from: Date,
) -> List<Repeat> {
  var repeated = List<Repeat>()
  for date in dates.days_from(from, max_shift) {
    same_days = nearby_dates_of(corrected.day_on(date), saved, date).filter(it => it < from)
    for filed in requests {
      request = filed.request
      earlier = same_days.last_where(it => request.falls_on(saved, it)) else continue
      if request.falls_on(corrected, date) and not request.falls_on(saved, date) {
        again = Prayer { ..prayers.prayer_on(db, filed, date), day: corrected.day_on(date) }
        repeated.push(Repeat { earlier: prayers.prayer_on(db, filed, earlier), again })
      }
    }
  }

  repeated.sort_by(it => (it.again.date, Int(it.again.geh)))
  repeated
}

export mutation correct(
  staff: Staff,
  edit db: State,
  now: Now,
  id: Text,
  change: Edit<Entry>,
) -> Entry {
  claim if succeeds {
    (old db).calendars.row(id) is some(was)
      and db.calendars.row(id) is some(corrected)
      and corrected.new_year == result.new_year
      and every date: Date {
        is_moved = time.days_between(was.new_year, result.new_year) % 365 != 0
          and is_reached(old db, id, dates.today(now), date)
        corrected.day_on(date)
          == if is_moved { temple_year.day_on(result.new_year, date) } else { was.day_on(date) }
      }
  }

  // A priest is taken off a ceremony just if it's yet to be prayed, and its prayer has moved.
  claim if succeeds {
    every key: (Date, Text) {
      was = (old db).bookings.row(key)
      is_moved = (old db).saved_request(key.1)?.schedule.calendar_id == id
        and not db.has_prayer_on(key.1, key.0)
      db.bookings.row(key)
        == if is_moved and key.0 >= dates.today(now) and was?.is_prayed == false {
          none
        } else {
          was
        }
    }
  }

  claim db.calendars.differs_only_at((old db).calendars, id)

  (saved, requests, today) = (calendars.find(db, id), requests_by(db, staff, id), dates.today(now))
  entry = change.over(Entry { name: saved.name, new_year: saved.new_year })
  calendars.check_name_is_free(db, entry.name, except_id: id)

  var corrected = with_new_year(saved, entry.new_year, first_day_reached(db, requests, today))
  corrected.name = entry.name
  db.release(stale_bookings(db, requests, corrected), today)
  db.calendars.put(id, corrected)
  entry
}

// A correction reaches every date after today, and today too unless one of that calendar's
// ceremonies has been prayed.
spec fn is_reached(db: State, calendar_id: Str, today: Date, date: Date) -> Bool {
  has_begun = any id: Text {
    db.saved_request(id)?.schedule.calendar_id == calendar_id
      and db.bookings.row((today, id))?.is_prayed == true
  }

  date > today or (date == today and not has_begun)
}

// The same new year, or another year's, is no correction. So a new name never moves a prayer.
fn with_new_year(saved: Calendar, new_year: DiaryDate, from: Date) -> Calendar {
  claim result.new_year == new_year
  claim every date: Date {
    is_moved = time.days_between(saved.new_year, new_year) % 365 != 0 and date >= from
    result.day_on(date)
      == if is_moved { temple_year.day_on(new_year, date) } else { saved.day_on(date) }
  }

  if shift(saved.new_year, new_year) == 0 { return Calendar { ..saved, new_year } }
  saved.corrected(new_year, from)
}

const max_shift = days_in_year / 2

// Whole years make no difference, so this is the shorter way round.
fn shift(from: Date, to: Date) -> Int {
  claim -182 <= result <= 182 and (time.days_between(from, to) - result) % 365 == 0

  (time.days_between(from, to) + max_shift).floor_mod(days_in_year) - max_shift
}

fn requests_by(db: State, staff: Staff, calendar_id: Str) -> List<Filed> {
  claim if succeeds {
    every filed in result { filed.is_saved_in(db) }
  }

  claim if succeeds {
    every id: Text {
      (any filed in result { filed.id == id })
        == (db.saved_request(id)?.schedule.calendar_id == calendar_id)
    }
  }

  access.all_requests(db, staff).filter(it => it.request.schedule.calendar_id == calendar_id)
}

// Once one of today's ceremonies has been prayed, today is left as it is.
fn first_day_reached(db: State, requests: [Filed], today: Date) -> Date {
  claim every date: Date {
    is_prayed = any filed in requests { db.bookings.row((today, filed.id))?.is_prayed == true }
    (date >= result) == (date > today or (date == today and not is_prayed))
  }

  has_begun = requests.any(filed => db.bookings.get((today, filed.id))?.is_prayed == true)
  if has_begun { dates.plus_days(today, 1) } else { today }
}

fn stale_bookings(db: State, requests: [Filed], corrected: Calendar) -> List<(Date, Text)> {
  claim every key: (Date, Text) {
    result.has(key)
      == (db.bookings.row(key) is not none and any filed in requests {
        filed.id == key.1 and not filed.request.falls_on(corrected, key.0)
      })
  }

  var stale = List<(Date, Text)>()
  for done, filed in requests {
    invariant every key: (Date, Text) {
      stale.has(key)
        == (db.bookings.row(key) is not none and any it in requests[..done] {
          it.id == key.1 and not it.request.falls_on(corrected, key.0)
        })
    }

    booked = db.bookings.all_with_key(it => it.request, filed.id).keys()
    prove every key: (Date, Text) {
      booked.has(key) == (key.1 == filed.id and db.bookings.row(key) is not none)
    }

    stale.append(booked.filter(key => not filed.request.falls_on(corrected, key.0)))
  }

  stale
}
