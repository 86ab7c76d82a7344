// A priest's daily list. An administrator can open any priest's, by giving his `priest_id`.
import calls
import time { Date }
import server/backend { Now, User }
import ../share/dates { DiaryDate }
import ../share/prayer { Named, Prayer }
import ./access
import ./prayers
import ./priests { named }
import ./roles { Role }
import ./state { Booking, State }

pub data DayCount { date: Date, ceremonies: Int }

// `next` is the first later date on which he has a ceremony.
pub data DutyList {
  priest: Named,
  date: Date,
  prayers: List<Prayer>,
  week: List<DayCount>,
  next: Date?,
}

// It has each ceremony that he's down for on that date, once and as it's saved, and no others.
spec fn is_daily_list(listed: [Prayer], db: State, priest_id: Str, date: Date) -> Bool {
  is_exact = every id: Text {
    listed.any(it => it.request_id == id) == (db.bookings.row((date, id))?.priest_id == priest_id)
  }

  is_exact
    and listed.all_distinct(it => it.request_id)
    and every it in listed { prayers.saved_prayer(db, it.request_id, date) == it }
}

// Opens at today if there's no `date`.
export query list(user: User, db: State, now: Now, priest_id: Text?, date: DiaryDate?) -> DutyList {
  spec asked_id = priest_id else user.id
  claim succeeds
    == (db.is_serving(asked_id) and (asked_id == user.id or user.role >= Role.administrator.rank()))
  claim if succeeds {
    result.priest.id == asked_id
      and result.date == (date else dates.today(now))
      and is_daily_list(result.prayers, db, asked_id, result.date)
  }

  id = access.priest_id(db, user, priest_id)
  chosen: Date = date else dates.today(now)
  booked = db.bookings.all_with_key(it => it.priest, id).keys()
  prove every key: (Date, Text) { booked.has(key) == (db.bookings.row(key)?.priest_id == id) }
  that_day = booked.filter(key => key.0 == chosen)
  var listed = ceremonies(db, user, that_day)
  prove every i, it in listed { it.request_id == that_day[i].1 and it.date == chosen }
  prove that_day.all_distinct(key => key.1)
  prove listed.all_distinct(it => it.request_id)
  prove every request_id: Text {
    listed.any(it => it.request_id == request_id) == that_day.has((chosen, request_id))
  }

  listed.sort_by(prayer => Int(prayer.geh))

  DutyList {
    priest: named(db, id),
    date: chosen,
    prayers: listed,
    week: dates.days_from(chosen.monday(), 7)
      .map(day => DayCount { date: day, ceremonies: booked.count(key => key.0 == day) }),
    next: booked.first_where(key => key.0 > chosen).map(key => key.0),
  }
}

// The prayers that some bookings are for.
pub fn ceremonies(db: State, user: User, keys: [(Date, Text)]) -> List<Prayer> {
  claim if succeeds {
    result.size == keys.size
      and every i, key in keys { prayers.saved_prayer(db, key.1, key.0) == result[i] }
  }

  keys.map(key => prayers.prayer_on(db, access.duty(db, user, key.0, key.1), key.0))
}

// A tick can be taken back, in case it was a slip.
export mutation set_prayed(
  user: User,
  edit db: State,
  now: Now,
  request_id: Text,
  date: Date,
  is_prayed: Bool,
) {
  // The office can mend any tick of a day that has passed, whatever has become of its priest.
  claim if user.role >= Role.administrator.rank() and date < dates.today(now) {
    succeeds == ((old db).bookings.row((date, request_id)) is not none)
  }

  // Only that tick changes, so every ceremony keeps its priest, its date and its words.
  claim identical(db, State { ..old db, bookings: db.bookings })
  claim if succeeds {
    every key: (Date, Text) {
      was = (old db).bookings.row(key)
      db.bookings.row(key)
        == if key == (date, request_id) { was.map(it => Booking { ..it, is_prayed }) } else { was }
    }
  }

  var booking = access.booking(db, user, date, request_id)
  today = dates.today(now)
  if date > today {
    fail calls.invalid("A ceremony can't be ticked off before its day.")
  }

  if date == today and not is_prayed and not db.is_present(booking.priest_id, date) {
    fail calls.invalid("That tick has to stay, since its priest is no longer on duty today.")
  }

  booking.is_prayed = is_prayed
  db.bookings.put((date, request_id), booking)
}
