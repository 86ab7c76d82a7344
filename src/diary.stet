// The whole temple's diary, which shows administrators where priests are still needed.
import time { Date }
import server/backend { Now, Staff }
import ../share/dates { DiaryDate, days_in_needed }
import ../share/prayer { Prayer }
import ./access
import ./prayers { is_in_diary, lists }
import ./roles { Role }
import ./state { State }

pub data Tally { date: Date, prayers: Int, flagged: Int }

// The month, the outlook and Needed are each claimed to have these counts, so they agree.
spec fn Tally.is_true_to(self, db: State) -> Bool {
  @prayers == db.request_ids().count(id => db.has_prayer_on(id, @date))
    and @flagged == db.request_ids().count(id => db.needs_priest_on(id, @date))
}

// `month` has whole weeks, from Monday to Sunday, so it may begin and end in other months.
pub data DiaryPage { date: Date, prayers: List<Prayer>, month: List<Tally> }

// Opens at today if there's no `date`.
export query page(staff: Staff, db: State, now: Now, date: DiaryDate?) -> DiaryPage {
  claim if staff.role >= Role.administrator.rank() { succeeds }
  claim if succeeds {
    result.date == (date else dates.today(now))
      and result.month.any(it => it.date == result.date)
      and every it in result.month { it.is_true_to(db) }
  }

  // The chosen day has each of its prayers, and no others.
  claim if succeeds {
    every it in result.prayers { is_in_diary(db, it) and it.date == result.date }
  }

  claim if succeeds {
    every id: Text {
      lists(result.prayers, id, result.date) == db.has_prayer_on(id, result.date)
    }
  }

  chosen: Date = date else dates.today(now)
  days = weeks_of_month(chosen)
  in_month = everyones_prayers(db, staff, days)
  DiaryPage {
    date: chosen,
    prayers: in_month.filter(prayer => prayer.date == chosen),
    month: days.map(day => tally(in_month, day)),
  }
}

// The prayers without a priest in Needed's days, which begin today.
export query flagged(staff: Staff, db: State, now: Now) -> List<Prayer> {
  claim if staff.role >= Role.administrator.rank() { succeeds }
  claim if succeeds {
    every id: Text {
      every date: Date {
        lists(result, id, date)
          == (0 <= time.days_between(dates.today(now), date) < 30 and db.needs_priest_on(id, date))
      }
    }
  }

  claim if succeeds {
    every it in result { is_in_diary(db, it) }
  }

  claim if succeeds {
    every date: Date {
      if 0 <= time.days_between(dates.today(now), date) < 30 {
        result.count(it => it.date == date)
          == db.request_ids().count(id => db.needs_priest_on(id, date))
      }
    }
  }

  days = dates.days_from(dates.today(now), days_in_needed)
  listed = everyones_prayers(db, staff, days)
  unassigned = listed.filter(prayer => prayer.priest is none)

  // These steps keep the search short.
  prove every it in listed {
    (it.priest is none) == db.needs_priest_on(it.request_id, it.date)
  }

  prove every date: Date {
    unassigned.count(it => it.date == date)
      == listed.count(it => it.date == date and it.priest is none)
  }

  unassigned
}

// A tally for each of the same days.
export query outlook(staff: Staff, db: State, now: Now) -> List<Tally> {
  claim if staff.role >= Role.administrator.rank() { succeeds }
  claim if succeeds {
    result.size == 30 and every i, it in result {
      time.days_between(dates.today(now), it.date) == i and it.is_true_to(db)
    }
  }

  days = dates.days_from(dates.today(now), days_in_needed)
  listed = everyones_prayers(db, staff, days)
  days.map(day => tally(listed, day))
}

pub fn everyones_prayers(db: State, staff: Staff, days: [Date]) -> List<Prayer> {
  proved require days.all_distinct(date => date)

  claim if staff.role >= Role.administrator.rank() { succeeds }
  claim if succeeds {
    every it in result { is_in_diary(db, it) and days.has(it.date) }
  }

  claim if succeeds {
    every id: Text {
      every date in days {
        if db.has_prayer_on(id, date) { lists(result, id, date) }
      }
    }
  }

  claim if succeeds {
    every date in days {
      result.count(it => it.date == date)
          == db.request_ids().count(id => db.has_prayer_on(id, date))
        and result.count(it => it.date == date and it.priest is none)
          == db.request_ids().count(id => db.needs_priest_on(id, date))
    }
  }

  prayers.of_requests(db, access.all_requests(db, staff), days)
}

fn weeks_of_month(date: Date) -> List<Date> {
  claim result.has(date) and result.all_distinct(it => it)

  month = date.year_month()
  month.first_day().monday().through(dates.plus_days(month.last_day().monday(), 6))
}

fn tally(listed: [Prayer], date: Date) -> Tally {
  Tally {
    date,
    prayers: listed.count(prayer => prayer.date == date),
    flagged: listed.count(prayer => prayer.date == date and prayer.priest is none),
  }
}
