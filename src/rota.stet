// Staffs a range of dates at once. The office is shown the rota first, and saves just that. It can
// undo the last one.
import calls { Seen }
import time { Date }
import server/backend { Now, Staff }
import ../share/dates { DiaryDate }
import ./assignments { Assignment, Outcome }
import ./prayers { Named, Prayer }
import ./sharing_out { Workloads }
import ./state { SavedRota, State }

const max_days = 62

// A serving priest's ceremonies in the range, without the rota and with it.
pub data Load { priest: Named, before: Int, after: Int }

// Whether a prayer gets its regular priest, or else the first reason that it doesn't.
pub type Verdict = given | off_duty | away | busy

pub data Wanted { priest: Named, verdict: Verdict }

// The prayer has its proposed priest, or none if it stays flagged.
pub data Line { prayer: Prayer, regular: Wanted? }

pub data Preview { loads: List<Load>, lines: List<Line> }

export query preview(
  staff: Staff,
  db: State,
  now: Now,
  first: DiaryDate,
  last: DiaryDate,
) -> Preview {
  check_range(first, last, dates.today(now))
  var draft = copy db

  // allow(lost-edit): a preview is the rota, made in a copy that is then dropped.
  shared = sharing_out.share_out(edit draft, staff, first, last)
  (before, after) = (Workloads(db, first, last), Workloads(draft, first, last))
  Preview {
    loads: prayers.serving_priests(db).map(priest => Load {
      priest,
      before: before.in_range(priest.id),
      after: after.in_range(priest.id),
    }),
    lines: shared.map(prayer => Line { prayer, regular: wanted_for(db, prayer) }),
  }
}

fn wanted_for(db: State, prayer: Prayer) -> Wanted? {
  id = try db.regular_priest_of(prayer.request_id)
  Wanted { priest: prayers.named(db, id), verdict: verdict_on(db, id, prayer) }
}

fn verdict_on(db: State, regular_id: Str, prayer: Prayer) -> Verdict {
  if prayer.priest?.id == regular_id { return :given }
  if not db.is_serving(regular_id) { return :off_duty }
  if db.is_present(regular_id, prayer.date) { :busy } else { :away }
}

// All that has to be as it was previewed: each line's prayer and its proposed priest, in order.
pub data Rota { first: DiaryDate, last: DiaryDate, assignments: List<Assignment> }

// It works the rota out afresh, and a refusal then undoes that.
export mutation save(staff: Staff, edit db: State, now: Now, seen: Seen<Rota>) -> Outcome {
  claim if succeeds {
    sharing_out.is_fair(old db, db, seen.value.first, seen.value.last)
  }

  // Each prayer that was shown had no priest, and now has the one that was shown, if any.
  claim if succeeds {
    every it in seen.value.assignments {
      (old db).bookings.row((it.date, it.request_id)) is none
        and db.bookings.row((it.date, it.request_id))?.priest_id == it.priest_id
    }
  }

  // Nothing else is assigned.
  claim if succeeds {
    every key: (Date, Text) {
      identical(db.bookings.row(key), (old db).bookings.row(key))
        or any it in seen.value.assignments { it.date == key.0 and it.request_id == key.1 }
    }
  }

  Rota { first, last, .. } = seen.value
  (number, today) = (db.next_rota_number(), dates.today(now))
  check_range(first, last, today)
  shared = sharing_out.share_out(edit db, staff, first, last, rota: number)
  seen.check_unchanged(
    Rota { first, last, assignments: shared.map(assignment_of) },
    message: "The rota now has other prayers, or other priests for them, so nothing was saved.",
  )

  outcome = Outcome.of(shared)
  if outcome.assigned > 0 {
    db.last_rota = SavedRota { number, first, last, saved_on: today }
  }

  outcome
}

fn assignment_of(prayer: Prayer) -> Assignment {
  Assignment { request_id: prayer.request_id, date: prayer.date, priest_id: prayer.priest?.id }
}

fn check_range(first: Date, last: Date, today: Date) {
  if first < today {
    fail calls.invalid("A rota can't begin before today, which is {dates.long(today)}.")
  }

  if last < first { fail calls.invalid("A rota can't end before it begins.") }
  days = time.days_between(first, last) + 1
  if days > max_days {
    fail calls.invalid("A rota can have up to {max_days} days, and this one has {days}.")
  }
}

// ## Undoing the last rota

pub data Undoable { number: Int, first: Date, last: Date, saved_on: Date, would_flag: Int }

// The last rota, unless it has been undone, or undoing it would flag nothing.
export query undoable(_: Staff, db: State, now: Now) -> Undoable? {
  SavedRota { number, first, last, saved_on, is_undone } = try db.last_rota
  would_flag = db.open_bookings_from(number, dates.today(now)).size
  if is_undone or would_flag == 0 { return none }
  Undoable { number, first, last, saved_on, would_flag }
}

// Returns how many prayers it flagged. The number is that of the rota that the office was asked
// about, and no other change stops it, even one that leaves nothing to flag.
export mutation undo(_: Staff, edit db: State, now: Now, number: Int) -> Int {
  rota = db.last_rota else fail calls.invalid("There's no rota to undo.")
  if rota.number != number {
    fail calls.invalid("Nothing was changed, since another rota has now been saved.")
  }

  if rota.is_undone {
    fail calls.invalid("Nothing was changed, since that rota has already been undone.")
  }

  today = dates.today(now)
  to_flag = db.open_bookings_from(number, today)
  db.release(to_flag, today)
  db.last_rota = SavedRota { ..rota, is_undone: true }
  to_flag.size
}
