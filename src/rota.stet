// Staffs a range of dates at once. The office is shown the rota first, and saves just that. It can
// undo the last one.
import calls { Seen }
import time { Date }
import server/backend { Now, Staff }
import ../share/availability { Verdict }
import ../share/dates { DiaryDate }
import ../share/prayer { Assignment, Named, Prayer, assignment_of }
import ./assignments { Outcome }
import ./priests { named, serving_priests }
import ./sharing_out { Workloads }
import ./state { SavedRota, State }

const max_days = 62

// A serving priest's ceremonies in the range, without the rota and with it.
pub data Load { priest: Named, before: Int, after: Int }

pub data Wanted { priest: Named, verdict: Verdict }

// The prayer has its proposed priest, or none if it stays flagged.
pub data Line { prayer: Prayer, regular: Wanted? }

pub data Preview { loads: List<Load>, lines: List<Line> }

export query preview(
  staff: Staff,
  db: State,
  now: Now,
  first: DiaryDate,
  last: DiaryDate,
) -> Preview {
  check_range(first, last, dates.today(now))
  var draft = copy db

  // allow(lost-edit): a preview is the rota, made in a copy that is then dropped.
  shared = sharing_out.share_out(edit draft, staff, first, last)
  (before, after) = (Workloads(db, first, last), Workloads(draft, first, last))
  Preview {
    loads: serving_priests(db).map(priest => Load {
      priest,
      before: before.in_range(priest.id),
      after: after.in_range(priest.id),
    }),
    lines: shared.map(prayer => Line { prayer, regular: wanted_for(draft, prayer) }),
  }
}

// `draft` has the rota in it, since he may be busy with another of its prayers.
fn wanted_for(draft: State, prayer: Prayer) -> Wanted? {
  id = try draft.regular_priest_of(prayer.request_id)
  verdict: Verdict = if prayer.priest?.id == id {
    :given
  } else {
    :missed(draft.availability(id, prayer.date, prayer.geh))
  }

  Wanted { priest: named(draft, id), verdict }
}

// All that has to be as it was previewed: each line's prayer and its proposed priest, in order.
pub data Rota { first: DiaryDate, last: DiaryDate, assignments: List<Assignment> }

// It works the rota out afresh, and a refusal then undoes that.
export mutation save(staff: Staff, edit db: State, now: Now, seen: Seen<Rota>) -> Outcome {
  spec shown = seen.value
  spec saved_on = dates.today(now)
  claim if succeeds { sharing_out.is_fair(old db, db, shown.first, shown.last) }
  claim if succeeds { assigns_all_that_was_shown(old db, db, shown) }
  claim if succeeds { assigns_nothing_else(old db, db, shown) }
  claim if succeeds {
    becomes_the_last_if_it_assigns(old db, db, shown, result, saved_on)
  }

  claim if succeeds { owns_all_that_it_assigns(old db, db, result, saved_on) }
  claim if succeeds and result.assigned != 0 { leaves_something_to_undo(old db, db, saved_on) }

  Rota { first, last, .. } = seen.value
  (number, today) = (db.next_rota_number(), dates.today(now))
  check_range(first, last, today)
  shared = sharing_out.share_out(edit db, staff, first, last, rota: number)
  seen.check_unchanged(
    Rota { first, last, assignments: shared.map(assignment_of) },
    message: "The rota now has other prayers, or other priests for them, so nothing was saved.",
  )

  outcome = Outcome.of(shared)
  if outcome.assigned > 0 {
    db.last_rota = SavedRota { number, first, last, saved_on: today }
  }

  outcome
}

fn check_range(first: Date, last: Date, today: Date) {
  if first < today {
    fail calls.invalid("A rota can't begin before today, which is {dates.long(today)}.")
  }

  if last < first { fail calls.invalid("A rota can't end before it begins.") }
  days = time.days_between(first, last) + 1
  if days > max_days {
    fail calls.invalid("A rota can have up to {max_days} days, and this one has {days}.")
  }
}

// ## Undoing the last rota

pub data Undoable { number: Int, first: Date, last: Date, saved_on: Date, would_flag: Int }

// The last rota, unless it has been undone, or undoing it would flag nothing.
export query undoable(_: Staff, db: State, now: Now) -> Undoable? {
  claim succeeds
    and (result is not none)
      == (db.last_rota is some(it) and not it.is_undone and any key: (Date, Text) {
        db.bookings.row(key)?.rota == it.number and db.is_open(key, dates.today(now))
      })

  claim if succeeds and result is some(offer) {
    db.last_rota == SavedRota {
      number: offer.number,
      first: offer.first,
      last: offer.last,
      saved_on: offer.saved_on,
    }
  }

  SavedRota { number, first, last, saved_on, is_undone } = try db.last_rota
  would_flag = db.open_bookings_from(number, dates.today(now)).size
  if is_undone or would_flag == 0 { return none }
  Undoable { number, first, last, saved_on, would_flag }
}

// Returns how many prayers it flagged. The number is that of the rota that the office was asked
// about, and no other change stops it, even one that leaves nothing to flag.
export mutation undo(_: Staff, edit db: State, now: Now, number: Int) -> Int {
  claim succeeds == ((old db).last_rota is some(it) and it.number == number and not it.is_undone)
  claim if succeeds {
    db.last_rota?.number == number and db.last_rota?.is_undone == true
  }

  // It takes the priests off that rota's ceremonies that are yet to be prayed, and off no others.
  claim if succeeds {
    every key: (Date, Text) {
      was = (old db).bookings.row(key)
      is_flagged = was?.rota == number and was?.is_prayed == false and key.0 >= dates.today(now)
      identical(db.bookings.row(key), if is_flagged { none } else { was })
    }
  }

  rota = db.last_rota else fail calls.invalid("There's no rota to undo.")
  if rota.number != number {
    fail calls.invalid("Nothing was changed, since another rota has now been saved.")
  }

  if rota.is_undone {
    fail calls.invalid("Nothing was changed, since that rota has already been undone.")
  }

  today = dates.today(now)
  to_flag = db.open_bookings_from(number, today)
  db.release(to_flag, today)
  db.last_rota = SavedRota { ..rota, is_undone: true }
  to_flag.size
}

// ## For the proofs

// Each prayer that was shown had no priest, and now has the one that was shown, if any.
spec fn assigns_all_that_was_shown(before: State, after: State, shown: Rota) -> Bool {
  every it in shown.assignments {
    before.bookings.row((it.date, it.request_id)) is none
      and after.bookings.row((it.date, it.request_id))?.priest_id == it.priest_id
  }
}

spec fn assigns_nothing_else(before: State, after: State, shown: Rota) -> Bool {
  every key: (Date, Text) {
    identical(after.bookings.row(key), before.bookings.row(key))
      or any it in shown.assignments { it.date == key.0 and it.request_id == key.1 }
  }
}

spec fn becomes_the_last_if_it_assigns(
  before: State,
  after: State,
  shown: Rota,
  outcome: Outcome,
  today: Date,
) -> Bool {
  identical(
    after.last_rota,
    if outcome.assigned == 0 {
      before.last_rota
    } else {
      SavedRota {
        number: before.next_rota_number(),
        first: shown.first,
        last: shown.last,
        saved_on: today,
      }
    },
  )
}

// No booking changes unless it says that it assigned something, and each that does is this rota's.
spec fn owns_all_that_it_assigns(
  before: State,
  after: State,
  outcome: Outcome,
  today: Date,
) -> Bool {
  every key: (Date, Text) {
    identical(after.bookings.row(key), before.bookings.row(key))
      or (outcome.assigned > 0 and is_new_from_rota(before, after, key, today))
  }
}

spec fn leaves_something_to_undo(before: State, after: State, today: Date) -> Bool {
  any key: (Date, Text) { is_new_from_rota(before, after, key, today) }
}

spec fn is_new_from_rota(before: State, after: State, key: (Date, Text), today: Date) -> Bool {
  before.bookings.row(key) is none
    and after.bookings.row(key)?.rota == before.next_rota_number()
    and after.is_open(key, today)
}

// Nothing calls this. The result is whether a rota that assigned anything was offered and undone.
// What it requires is true of a new diary, and rules/rotas.stet proves that every change keeps it
// so.
pub fn saving_and_undoing_changes_nothing(
  edit db: State,
  staff: Staff,
  now: Now,
  seen: Seen<Rota>,
) -> ProofOnly<Bool> {
  proved require db.credits_only_saved_rotas()
  claim if succeeds { result }
  claim if succeeds {
    identical(db, State { ..old db, bookings: db.bookings, last_rota: db.last_rota })
      and every key: (Date, Text) { identical(db.bookings.row(key), (old db).bookings.row(key)) }
  }

  if save(staff, edit db, now, seen).assigned == 0 { return proof_only(true) }
  offer = undoable(staff, db, now) else return proof_only(false)
  _ = undo(staff, edit db, now, offer.number) catch _ { return proof_only(false) }
  proof_only(true)
}
