// The whole temple's diary, which shows administrators where priests are still needed.
import time { Date }
import server/backend { Now, Staff }
import ../share/dates { DiaryDate }
import ./access
import ./prayers { Prayer }
import ./state { State }

pub data Tally { date: Date, prayers: Int, flagged: Int }

// `month` has whole weeks, from Monday to Sunday, so it may begin and end in other months.
pub data DiaryPage { date: Date, prayers: List<Prayer>, month: List<Tally> }

// Opens at today if there's no `date`.
export query page(staff: Staff, db: State, now: Now, date: DiaryDate?) -> DiaryPage {
  chosen: Date = date else dates.today(now)
  days = weeks_of_month(chosen)
  in_month = everyones_prayers(db, staff, days)
  DiaryPage {
    date: chosen,
    prayers: in_month.filter(prayer => prayer.date == chosen),
    month: days.map(day => tally(in_month, day)),
  }
}

// The prayers without a priest in the 30 days that begin today.
export query flagged(staff: Staff, db: State, now: Now) -> List<Prayer> {
  days = dates.days_from(dates.today(now), 30)
  everyones_prayers(db, staff, days).filter(prayer => prayer.priest is none)
}

// A tally for each of the same 30 days.
export query outlook(staff: Staff, db: State, now: Now) -> List<Tally> {
  days = dates.days_from(dates.today(now), 30)
  listed = everyones_prayers(db, staff, days)
  days.map(day => tally(listed, day))
}

fn everyones_prayers(db: State, staff: Staff, days: [Date]) -> List<Prayer> {
  prayers.of_requests(db, access.all_requests(db, staff), days)
}

fn weeks_of_month(date: Date) -> List<Date> {
  month = date.year_month()
  month.first_day().monday().through(dates.plus_days(month.last_day().monday(), 6))
}

fn tally(listed: [Prayer], date: Date) -> Tally {
  Tally {
    date,
    prayers: listed.count(prayer => prayer.date == date),
    flagged: listed.count(prayer => prayer.date == date and prayer.priest is none),
  }
}
