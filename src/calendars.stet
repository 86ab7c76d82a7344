// The versions of the calendar. Everyone may read them, and administrators enter them.
import calls
import time { Date }
import unicode
import server/backend { Now, Staff, Tx, User }
import ../share/dates { DiaryDate }
import ./state { Calendar, CalendarName, State }

pub data Version { key id: Text, name: Text, new_year: DiaryDate }

fn Version.new(id: Str, saved: Calendar) -> Version {
  Version { id, name: saved.name, new_year: saved.new_year }
}

// The page goes by the temple's date, wherever its reader is.
export query today(_user: User, now: Now) -> Date { dates.today(now) }

// The first to be entered comes first.
export query list(_user: User, db: State) -> List<Version> {
  db.calendars.all().map(row => Version(row.key(), row.value()))
}

export mutation add(
  _: Staff,
  edit db: State,
  edit tx: Tx,
  name: CalendarName,
  new_year: DiaryDate,
) {
  check_name_is_free(db, name)
  db.calendars.insert(tx.new_id(), Calendar { name, new_year })
}

// Families choose a calendar by its name, so they have to be able to tell them apart.
fn check_name_is_free(db: State, name: Str) {
  names = db.calendars.all().map(row => unicode.name_key(row.value().name))
  if names.has(unicode.name_key(name)) {
    fail calls.invalid("There's already a calendar with that name.", field: "name")
  }
}
