// The versions of the calendar. Everyone may read them, and administrators enter them.
import calls { Seen }
import time { Date }
import unicode
import server/backend { Now, Staff, Tx, User }
import ../share/dates { DiaryDate }
import ../share/temple_year
import ../share/versions { Version }
import ./state { Calendar, CalendarName, State }

fn version_of(id: Str, saved: Calendar) -> Version {
  // The page gives each date the same day as the server does.
  claim every date: Date { result.day_on(date) == saved.day_on(date) }

  Version { id, name: saved.name, new_year: saved.new_year, superseded: saved.superseded }
}

// The page goes by the temple's date, wherever its reader is.
export query today(_user: User, now: Now) -> Date { dates.today(now) }

// The first to be entered comes first.
export query list(_user: User, db: State) -> List<Version> {
  db.calendars.all().map(row => version_of(row.key(), row.value()))
}

export mutation add(
  _: Staff,
  edit db: State,
  edit tx: Tx,
  name: CalendarName,
  new_year: DiaryDate,
) {
  // It counts every date from the new year that was entered.
  claim if succeeds {
    any id: Text {
      (old db).calendars.row(id) is none
        and db.calendars.row(id) is some(added)
        and added.name == name
        and every date: Date { added.day_on(date) == temple_year.day_on(new_year, date) }
    }
  }

  check_name_is_free(db, name)
  db.calendars.insert(tx.new_id(), Calendar { name, new_year })
}

// For one that was entered by mistake.
export mutation remove(_: Staff, edit db: State, seen: Seen<Version>) {
  (id, saved) = (seen.value.id, find(db, seen.value.id))
  seen.check_unchanged(version_of(id, saved))
  if db.requests.count_by(it => it.calendar, id) > 0 {
    fail calls.invalid("Families have asked for prayers by {saved.name}, so it has to stay.")
  }

  // The rules' proofs need this, to see that no ceremony loses its calendar.
  prove every request_id: Text { db.saved_request(request_id)?.schedule.calendar_id != id }
  db.calendars.remove(id)
}

pub fn find(db: State, id: Str) -> Calendar {
  db.calendars.get(id) else fail calls.not_found("That calendar has been removed.")
}

// Families choose a calendar by its name, so they have to be able to tell them apart.
pub fn check_name_is_free(db: State, name: Str, except_id: Str = "") {
  others = db.calendars.all().keys().filter(id => id != except_id)
  if others.any(id => unicode.name_key(find(db, id).name) == unicode.name_key(name)) {
    fail calls.invalid("There's already a calendar with that name.", field: "name")
  }
}
