// Correcting a calendar's name or its new year. A new year that moves takes every coming prayer of
// that calendar with it, so the administrator is shown the effect first.
import calls { Edit }
import time { Date }
import server/backend { Now, Staff }
import ../share/dates { DiaryDate }
import ./access { Filed }
import ./calendars
import ./prayers { Prayer }
import ./state { Calendar, CalendarName, State }

pub data Entry { name: CalendarName, new_year: DiaryDate }

// `days_later` is negative if the dates move earlier. `released` prayers lose their priests, and
// `missed` are those that would move to a date which has already passed.
pub data Effect { days_later: Int, released: Int, missed: List<Prayer> }

export query effect(staff: Staff, db: State, now: Now, id: Text, new_year: DiaryDate) -> Effect {
  (saved, requests) = (calendars.find(db, id), requests_by(db, staff, id))
  from = first_open_day(db, requests, dates.today(now))
  days_later = shift(saved.new_year, new_year)
  Effect {
    days_later,
    released: stale_bookings(db, requests, saved.corrected(new_year, from)).size,
    missed: prayers.of_requests(db, requests, dates.days_from(from, max(0, -days_later))),
  }
}

export mutation correct(
  staff: Staff,
  edit db: State,
  now: Now,
  id: Text,
  change: Edit<Entry>,
) -> Entry {
  (saved, requests, today) = (calendars.find(db, id), requests_by(db, staff, id), dates.today(now))
  entry = change.over(Entry { name: saved.name, new_year: saved.new_year })
  calendars.check_name_is_free(db, entry.name, except_id: id)

  var corrected = saved.corrected(entry.new_year, first_open_day(db, requests, today))
  corrected.name = entry.name
  db.release(stale_bookings(db, requests, corrected), today)
  db.calendars.put(id, corrected)
  entry
}

// Whole years make no difference, so this is the shorter way round.
fn shift(from: Date, to: Date) -> Int {
  claim -182 <= result <= 182 and (time.days_between(from, to) - result) % 365 == 0

  (time.days_between(from, to) + 182).floor_mod(365) - 182
}

fn requests_by(db: State, staff: Staff, calendar_id: Str) -> List<Filed> {
  access.all_requests(db, staff).filter(it => it.request.schedule.calendar_id == calendar_id)
}

// Once one of today's ceremonies has been prayed, today is left as it is.
fn first_open_day(db: State, requests: [Filed], today: Date) -> Date {
  has_begun = requests.any(filed => db.bookings.get((today, filed.id))?.is_prayed == true)
  if has_begun { dates.plus_days(today, 1) } else { today }
}

fn stale_bookings(db: State, requests: [Filed], corrected: Calendar) -> List<(Date, Text)> {
  requests.flat_map(filed => {
    booked = db.bookings.all_with_key(it => it.request, filed.id).keys()
    booked.filter(key => not filed.request.falls_on(corrected, key.0))
  })
}
