// The days on which a priest is away. He enters them, or an administrator does with his
// `priest_id`.
import calls
import time { Date }
import server/backend { Now, User }
import ../share/dates { DiaryDate }
import ./access
import ./state { Priest, State }

// The page gets the type from here, since it can't import state.stet.
pub type Absence = state.Absence

const max_absences = 100

// Those that haven't ended, soonest first.
export query list(user: User, db: State, now: Now, priest_id: Text?) -> List<Absence> {
  current(db, access.priest_id(db, user, priest_id), dates.today(now))
}

fn current(db: State, priest_id: Str, today: Date) -> List<Absence> {
  priest = db.priests.get(priest_id) else panic("access.priest_id has found him")
  priest.absences.filter(it => it.last >= today).sorted_by(it => it.first)
}

// Returns how many ceremonies he was taken off. They keep their dates, and are flagged again.
export mutation add(
  user: User,
  edit db: State,
  now: Now,
  priest_id: Text?,
  first: DiaryDate,
  last: DiaryDate?,
) -> Int {
  // He's taken off the ceremonies that he has yet to pray on those days, and nobody else is.
  claim if succeeds {
    every key: (Date, Text) {
      was = (old db).bookings.row(key)
      is_missed = was?.priest_id == (priest_id else user.id)
        and was?.is_prayed == false
        and max(first, dates.today(now)) <= key.0 <= (last else first)
      db.bookings.row(key) == if is_missed { none } else { was }
    }
  }

  (id, today) = (access.priest_id(db, user, priest_id), dates.today(now))
  absence = Absence { first, last: last else first }
  if absence.last < first {
    fail calls.invalid("The last day can't be before the first.", field: "last")
  }

  if absence.last < today {
    fail calls.invalid("That has already passed.", field: "first")
  }

  var absences = current(db, id, today)
  if absences.size >= max_absences {
    fail calls.invalid("Only {max_absences} absences can be entered at a time.")
  }

  if not absences.has(absence) { absences.push(absence) }
  db.priests.put(id, Priest { absences })

  missed = db.open_bookings_of(id, today).filter(key => absence.covers(key.0))
  db.release(missed, today)
  missed.size
}

// He doesn't get back the ceremonies that he was taken off, since another priest may have them.
export mutation remove(user: User, edit db: State, now: Now, priest_id: Text?, absence: Absence) {
  id = access.priest_id(db, user, priest_id)
  db.priests.put(id, Priest {
    absences: current(db, id, dates.today(now)).filter(it => it != absence),
  })
}
