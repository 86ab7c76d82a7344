// Giving prayers to priests, which is the administrator's job.
import calls { Seen }
import time { Date }
import server/backend { Now, Staff, User }
import ../share/availability { Availability }
import ../share/dates { DiaryDate }
import ../share/prayer { Assignment, Named, Prayer }
import ../share/temple_names { Geh }
import ../share/temple_year { days_in_year }
import ./access { Filed }
import ./account
import ./priests { serving_priests }
import ./sharing_out
import ./state { State }

pub data Candidate { priest: Named, availability: Availability, ceremonies: Int }

// Every serving priest, for one period. Those who are free come first, and then those with the
// least to do that day. A tie leaves them in the order of their names.
export query candidates(_: Staff, db: State, date: Date, geh: Geh) -> List<Candidate> {
  var all = serving_priests(db).map(priest => Candidate {
    priest,
    availability: db.availability(priest.id, date, geh),
    ceremonies: Geh.all.count(other => db.is_busy(priest.id, date, other)),
  })

  all.sort_by(it => (Int(it.availability), it.ceremonies))
  all
}

// How many prayers have just been given a priest, and how many were tried and still need one.
pub data Outcome { assigned: Int = 0, left: Int = 0 }

pub fn Outcome.of(shared: [Prayer]) -> Outcome {
  left = shared.count(it => it.priest is none)
  Outcome { assigned: shared.size - left, left }
}

fn Outcome.record(edit self, was_assigned: Bool) {
  if was_assigned { @assigned += 1 } else { @left += 1 }
}

// Takes the place of any priest who had the prayer. With `for_a_year`, he also gets its later dates
// wherever it has no priest and he's free. Those include the same day next year, which is a yearly
// prayer's next.
export mutation assign(
  staff: Staff,
  edit db: State,
  now: Now,
  seen: Seen<Assignment>,
  priest_id: Text,
  for_a_year: Bool,
) -> Outcome {
  Assignment { request_id, date, .. } = seen.value
  check_is_open(db, seen, dates.today(now))
  filed = access.request(db, User.of_staff(staff), request_id)
  if not filed.request.falls_on(db.calendar_of(filed.request), date) {
    fail calls.invalid("That prayer has been stopped or moved, so it's no longer on that date.")
  }

  geh = filed.request.schedule.geh
  check_is_free(db, priest_id, date, geh)
  db.bookings.remove((date, request_id))

  var outcome = Outcome {}
  for day in dates.days_from(date, if for_a_year { days_in_year + 1 } else { 1 }) {
    invariant db.new_bookings_are_alone(old db)
    invariant db.new_bookings_can_be_prayed(old db)
    invariant only_assigns_by_hand(old db, db, dates.today(now))

    if needs_priest(db, filed, day) {
      outcome.record(db.book_if_free(filed.id, day, geh, priest_id))
    }
  }

  outcome
}

fn check_is_free(db: State, priest_id: Str, date: Date, geh: Geh) {
  name = account.name_of(db, priest_id)
  match db.availability(priest_id, date, geh) {
    :free => {}
    :busy =>
      fail calls.invalid("{name} already has a ceremony in {geh.label} on {dates.short(date)}.")
    :away => fail calls.invalid("{name} is away on {dates.short(date)}.")
    :off_duty => fail calls.invalid("That person isn't a serving priest.")
  }
}

// Shares out one day's flagged prayers as a rota would, with no preview.
export mutation fill_day(staff: Staff, edit db: State, now: Now, date: DiaryDate) -> Outcome {
  claim if succeeds { sharing_out.is_fair(old db, db, date, date) }

  check_is_to_come(date, dates.today(now))
  Outcome.of(sharing_out.share_out(edit db, staff, date, date))
}

fn needs_priest(db: State, filed: Filed, date: Date) -> Bool {
  filed.request.falls_on(db.calendar_of(filed.request), date)
    and not db.bookings.has((date, filed.id))
}

// The prayer keeps its date, and is flagged again.
export mutation release(_: Staff, edit db: State, now: Now, seen: Seen<Assignment>) {
  check_is_open(db, seen, dates.today(now))
  db.bookings.remove((seen.value.date, seen.value.request_id))
}

fn check_is_open(db: State, seen: Seen<Assignment>, today: Date) {
  Assignment { request_id, date, .. } = seen.value
  booking = db.bookings.get((date, request_id))
  check_is_to_come(date, today)

  if booking?.is_prayed == true { fail calls.invalid("That ceremony has already been prayed.") }
  seen.check_unchanged(
    Assignment { request_id, date, priest_id: booking?.priest_id },
    message: "This prayer's priest has changed since you saw it. Please look again.",
  )
}

fn check_is_to_come(date: Date, today: Date) {
  if date < today {
    fail calls.invalid("That day has passed, so its priests can't be changed.")
  }
}

// ## For the proofs

// Only ceremonies that are yet to be prayed have changed, and none is now ticked off or a rota's.
spec fn only_assigns_by_hand(before: State, after: State, today: Date) -> Bool {
  every key: (Date, Text) {
    (was, now) = (before.bookings.row(key), after.bookings.row(key))
    identical(now, was)
      or (key.0 >= today
        and was?.is_prayed != true
        and now?.is_prayed != true
        and now?.rota is none)
  }
}
