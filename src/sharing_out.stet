// Shares the prayers of some days among the priests, for a rota or for one day of the diary.
import time { Date }
import server/backend { Staff }
import ../share/prayer { Named, Prayer }
import ../share/temple_names { Geh }
import ./diary
import ./prayers
import ./priests { named, serving_priests }
import ./state { State }

// Returns the prayers from `first` to `last` that had no priest, in the order in which they were
// taken. Each has the priest that it was given, if any was free. Its booking has the number
// of the `rota` that's being saved, if one is.
pub fn share_out(
  edit db: State,
  staff: Staff,
  first: Date,
  last: Date,
  rota: Int? = none,
) -> List<Prayer> {
  claim if succeeds { is_fair(old db, db, first, last) }
  claim if succeeds {
    db.new_bookings_are_alone(old db) and db.new_bookings_can_be_prayed(old db)
  }

  claim if succeeds {
    every it in result {
      first <= it.date <= last
        and (old db).bookings.row((it.date, it.request_id)) is none
        and db.bookings.row((it.date, it.request_id))?.priest_id == it.priest?.id
    }
  }

  claim if succeeds { only_books(old db, db, result, rota) }

  needed = unassigned(db, staff, first, last)
  give_to_regular_priests(edit db, needed, rota)
  prove prefers_regular_priests(old db, db, first, last)
  give_to_least_busy(edit db, needed, Workloads(db, first, last), rota)
  prove prefers_regular_priests(old db, db, first, last)
  prove flags_only_if_nobody_is_free(db, first, last)
  needed.map(prayer => {
    booking = db.bookings.get((prayer.date, prayer.request_id))
    Prayer { ..prayer, priest: booking.map(it => named(db, it.priest_id)) }
  })
}

// By date, then by period, and then the oldest request first.
fn unassigned(db: State, staff: Staff, first: Date, last: Date) -> List<Prayer> {
  claim if succeeds { are_real(db, result) }
  claim if succeeds {
    every it in result {
      first <= it.date <= last and db.bookings.row((it.date, it.request_id)) is none
    }
  }

  claim if succeeds {
    every key: (Date, Text) {
      if first <= key.0 <= last and db.needs_priest_on(key.1, key.0) {
        prayers.lists(result, key.1, key.0)
      }
    }
  }

  days = first.through(last)
  listed = diary.everyones_prayers(db, staff, days)
  prove every key: (Date, Text) {
    if days.has(key.0) and db.has_prayer_on(key.1, key.0) { prayers.lists(listed, key.1, key.0) }
  }

  listed.filter(it => it.priest is none)
}

fn give_to_regular_priests(edit db: State, needed: [Prayer], rota: Int?) {
  proved require are_real(db, needed)
  claim only_books(old db, db, needed, rota)
  claim db.new_bookings_are_alone(old db) and db.new_bookings_can_be_prayed(old db)
  claim every key: (Date, Text) {
    if db.bookings.row(key) is some(it) and (old db).bookings.row(key) is none {
      db.regular_priest_of(key.1) == it.priest_id
    }
  }

  claim every prayer in needed { has_tried_regular(db, prayer) }

  for done, prayer in needed {
    invariant only_books(old db, db, needed, rota)
    invariant db.new_bookings_are_alone(old db) and db.new_bookings_can_be_prayed(old db)
    invariant every key: (Date, Text) {
      if db.bookings.row(key) is some(it) and (old db).bookings.row(key) is none {
        db.regular_priest_of(key.1) == it.priest_id
      }
    }

    invariant every earlier in needed[..done] { has_tried_regular(db, earlier) }

    priest_id = db.regular_priest_of(prayer.request_id) else continue
    _ = db.book_if_free(prayer.request_id, prayer.date, prayer.geh, priest_id, rota: rota)
  }
}

fn give_to_least_busy(edit db: State, needed: [Prayer], take workloads: Workloads, rota: Int?) {
  proved require are_real(db, needed)
  claim only_books(old db, db, needed, rota)
  claim db.new_bookings_are_alone(old db) and db.new_bookings_can_be_prayed(old db)
  claim every prayer in needed { has_tried_everyone(db, prayer) }

  by_name = serving_priests(db)
  for done, prayer in needed {
    invariant only_books(old db, db, needed, rota)
    invariant db.new_bookings_are_alone(old db) and db.new_bookings_can_be_prayed(old db)
    invariant every earlier in needed[..done] { has_tried_everyone(db, earlier) }

    if db.bookings.has((prayer.date, prayer.request_id)) { continue }
    priest_id = least_busy(db, by_name, workloads, prayer) else continue
    if db.book_if_free(prayer.request_id, prayer.date, prayer.geh, priest_id, rota: rota) {
      workloads.add(priest_id, prayer.date)
    }
  }
}

// Of those who are free for a prayer. A tie goes to the earlier in the list.
fn least_busy(db: State, priests: [Named], workloads: Workloads, prayer: Prayer) -> Text? {
  claim match result {
    some(id) => is_free(db, id, prayer.date, prayer.geh)
    none => every it in priests { not is_free(db, it.id, prayer.date, prayer.geh) }
  }

  free = priests.filter(it => db.availability(it.id, prayer.date, prayer.geh) is :free)
  free.min_by(it => (workloads.on_day(it.id, prayer.date), workloads.in_range(it.id)))?.id
}

// How many ceremonies each priest has in a range of dates, prayed or not.
pub type Workloads { by_day: Map<(Text, Date), Int> = Map(), totals: Map<Text, Int> = Map() }

pub fn Workloads.new(db: State, first: Date, last: Date) -> Workloads {
  var workloads = Workloads {}
  for (key, booking) in db.bookings.all().from(first).through(last).to_list() {
    workloads.add(booking.priest_id, key.0)
  }

  workloads
}

fn Workloads.add(edit self, priest_id: Str, date: Date) {
  @by_day.get_or_insert((priest_id, date), 0) += 1
  @totals.get_or_insert(priest_id, 0) += 1
}

fn Workloads.on_day(self, priest_id: Str, date: Date) -> Int {
  @by_day.get((priest_id, date)) else 0
}

pub fn Workloads.in_range(self, priest_id: Str) -> Int { @totals.get(priest_id) else 0 }

// ## For the proofs

// What has to hold of any rota, whichever priests it picks.
pub spec fn is_fair(before: State, after: State, first: Date, last: Date) -> Bool {
  takes_nothing_away(before, after)
    and flags_only_if_nobody_is_free(after, first, last)
    and prefers_regular_priests(before, after, first, last)
}

spec fn takes_nothing_away(before: State, after: State) -> Bool {
  every key: (Date, Text) {
    if before.bookings.row(key) is not none {
      identical(after.bookings.row(key), before.bookings.row(key))
    }
  }
}

spec fn flags_only_if_nobody_is_free(db: State, first: Date, last: Date) -> Bool {
  every key: (Date, Text) {
    if first <= key.0 <= last
        and db.needs_priest_on(key.1, key.0)
        and db.saved_request(key.1) is some(request) {
      every priest_id: Text { not is_free(db, priest_id, key.0, request.schedule.geh) }
    }
  }
}

// A prayer misses its regular priest only if he's off duty or away, or has another in that period.
// That has to be one that he already had, or one whose regular priest he is too.
spec fn prefers_regular_priests(before: State, after: State, first: Date, last: Date) -> Bool {
  every key: (Date, Text) {
    if first <= key.0 <= last
        and before.needs_priest_on(key.1, key.0)
        and before.saved_request(key.1) is some(request)
        and before.regular_priest_of(key.1) is some(regular)
        and before.is_present(regular, key.0)
        and after.bookings.row(key)?.priest_id != regular {
      any other: (Date, Text) {
        other.0 == key.0
          and after.bookings.row(other) is some(it)
          and it.priest_id == regular
          and it.geh == request.schedule.geh
          and (before.bookings.row(other) is not none
            or before.regular_priest_of(other.1) == regular)
      }
    }
  }
}

spec fn is_free(db: State, priest_id: Str, date: Date, geh: Geh) -> Bool {
  db.is_present(priest_id, date) and not any key: (Date, Text) {
    key.0 == date
      and db.bookings.row(key) is some(it)
      and it.priest_id == priest_id
      and it.geh == geh
  }
}

spec fn are_real(db: State, listed: [Prayer]) -> Bool {
  every it in listed {
    db.has_prayer_on(it.request_id, it.date)
      and db.saved_request(it.request_id)?.schedule.geh == it.geh
  }
}

// The only change to the bookings is that some of these prayers have got one from this rota, which
// isn't ticked.
spec fn only_books(before: State, after: State, listed: [Prayer], rota: Int?) -> Bool {
  every key: (Date, Text) {
    identical(after.bookings.row(key), before.bookings.row(key))
      or (before.bookings.row(key) is none
        and after.bookings.row(key)?.is_prayed == false
        and after.bookings.row(key)?.rota == rota
        and prayers.lists(listed, key.1, key.0))
  }
}

spec fn has_tried_regular(db: State, prayer: Prayer) -> Bool {
  db.bookings.row((prayer.date, prayer.request_id)) is not none
    or not (db.regular_priest_of(prayer.request_id) is some(id)
      and is_free(db, id, prayer.date, prayer.geh))
}

spec fn has_tried_everyone(db: State, prayer: Prayer) -> Bool {
  db.bookings.row((prayer.date, prayer.request_id)) is not none
    or every id: Text { not is_free(db, id, prayer.date, prayer.geh) }
}
