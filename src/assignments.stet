// Giving prayers to priests, which is the administrator's job.
import calls { Seen }
import time { Date }
import server/backend { Now, Staff, User }
import ../share/dates
import ../share/temple_names { Geh }
import ./access
import ./account
import ./prayers { Named }
import ./state { Availability, Booking, State }

pub data Candidate { priest: Named, availability: Availability, ceremonies: Int }

// Every priest, for one period. Those who are free come first, and then those with the least to do
// that day.
export query candidates(_: Staff, db: State, date: Date, geh: Geh) -> List<Candidate> {
  var all = db.priests.all().keys().map(id => Candidate {
    priest: Named { id, name: account.name_of(db, id) },
    availability: db.availability(id, date, geh),
    ceremonies: Geh.all.count(other => db.is_busy(id, date, other)),
  })

  all.sort_by(it => (Int(it.availability), it.ceremonies, it.priest.name[..]))
  all
}

// One date of a request, and the priest who was down for it when someone looked.
pub data Assignment { request_id: Text, date: Date, priest_id: Text? }

// Takes the place of any priest who had the prayer.
export mutation assign(
  staff: Staff,
  edit db: State,
  now: Now,
  seen: Seen<Assignment>,
  priest_id: Text,
) {
  Assignment { request_id, date, .. } = seen.value
  check_is_open(db, seen, dates.today(now))
  request = access.request(db, User.of_staff(staff), request_id).request
  if not request.falls_on(db.calendar_of(request), date) {
    fail calls.invalid("That prayer has been stopped or moved, so it's no longer on that date.")
  }

  geh = request.schedule.geh
  if not db.priests.has(priest_id) { fail calls.invalid("That person isn't a serving priest.") }
  if db.is_busy(priest_id, date, geh) {
    name = account.name_of(db, priest_id)
    fail calls.invalid("{name} already has a ceremony in {geh.label} on {dates.short(date)}.")
  }

  db.bookings.put((date, request_id), Booking { priest_id, geh })
}

// The prayer keeps its date, and is flagged again.
export mutation release(_: Staff, edit db: State, now: Now, seen: Seen<Assignment>) {
  check_is_open(db, seen, dates.today(now))
  db.bookings.remove((seen.value.date, seen.value.request_id))
}

fn check_is_open(db: State, seen: Seen<Assignment>, today: Date) {
  Assignment { request_id, date, .. } = seen.value
  booking = db.bookings.get((date, request_id))
  if date < today {
    fail calls.invalid("That day has passed, so its priests can't be changed.")
  }

  if booking?.is_prayed == true { fail calls.invalid("That ceremony has already been prayed.") }
  seen.check_unchanged(
    Assignment { request_id, date, priest_id: booking?.priest_id },
    message: "This prayer's priest has changed since you saw it. Please look again.",
  )
}
