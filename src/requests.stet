// Families' standing requests: making, changing and stopping them.
import calls { Edit, Seen }
import time { Date }
import server/backend { Tx, User }
import server/private_rows { Private }
import ../share/dates
import ../share/recurrence { Recurrence }
import ../share/temple_names { Ceremony, Geh }
import ./access { Filed }
import ./state { Note, Regulars, Remembered, Request, Schedule, State, Words }

pub type CalendarChoice = Text where not it.is_empty(), "Choose your family's calendar."

// What a family chooses.
pub data Details {
  in_memory_of: Remembered,
  ceremony: Ceremony,
  calendar_id: CalendarChoice,
  recurrence: Recurrence,
  geh: Geh,
  note: Note,
}

pub fn Details.new(request: Request) -> Details {
  Request { in_memory_of, ceremony, note, schedule, .. } = request
  Schedule { calendar_id, recurrence, geh, .. } = schedule
  Details { in_memory_of, ceremony, calendar_id, recurrence, geh, note }
}

fn Details.starting(self, starts: Date) -> Request {
  schedule = Schedule { calendar_id: @calendar_id, recurrence: @recurrence, geh: @geh, starts }
  Request { in_memory_of: @in_memory_of, ceremony: @ceremony, note: @note, schedule }
}

// What someone was looking at when they chose to stop a request.
pub data Standing { id: Text, details: Details }

// Returns the new request's id. With no `family_id`, it's the user's own.
export mutation add(
  user: User,
  edit db: State,
  edit tx: Tx,
  family_id: Text?,
  details: Details,
) -> Text {
  file(edit db, edit tx, user, family_id else user.id, details.starting(dates.today(tx.now)))
}

fn file(edit db: State, edit tx: Tx, user: User, family_id: Str, request: Request) -> Text {
  claim if succeeds {
    (old db).requests.row(result) is none
      and db.requests.differs_only_at((old db).requests, result)
      and db.requests.row(result)?.owner == family_id
      and db.saved_request(result) is some(it)
      and identical(it, request)
  }

  access.check_may_ask_for(db, user, family_id)
  if not db.calendars.has(request.schedule.calendar_id) {
    fail calls.invalid("That calendar has been removed. Please choose another.")
  }

  id = tx.new_id()
  db.requests.insert(id, Private(family_id, request))
  id
}

// A new name, ceremony or note is saved in the same request, beside the words of its earlier dates.
// For a new day, period or calendar, another request takes over from this one, and has its regular
// priest.
export mutation update(
  user: User,
  edit db: State,
  edit tx: Tx,
  id: Text,
  change: Edit<Details>,
) -> Details {
  spec today = dates.today((old tx).now)
  claim identical(db.calendars, (old db).calendars)
  claim if succeeds { keeps_every_requests_earlier_dates(old db, db, today) }
  claim if succeeds { keeps_the_words_on_record(old db, db, today) }
  claim if succeeds { adds_only_requests_to_come(old db, db, today) }
  claim if succeeds { only_carries_over_its_regular_priest(old db, db, id) }
  claim if succeeds { db.has_no_newly_stopped_bookings(old db, today) }

  filed = standing_request(db, user, id)
  details = change.over(Details(filed.request))
  edited = details.starting(filed.request.schedule.starts)
  if edited.schedule != filed.request.schedule {
    stopped_on = end(edit db, filed, dates.today(tx.now))
    new_id = file(edit db, edit tx, user, filed.family_id, details.starting(stopped_on))
    carry_over(edit db.request_priests, id, new_id)
  } else if edited.latest_words() != filed.request.latest_words() {
    reword(edit db, filed, edited.latest_words(), dates.today(tx.now))
  }

  details
}

fn carry_over(edit chosen: Regulars, from_id: Str, to_id: Str) {
  claim every id: Text {
    is_carried = id == to_id and (old chosen).row(from_id) is not none
    identical(chosen.row(id), (old chosen).row(if is_carried { from_id } else { id }))
  }

  if chosen.get(from_id) is some(priest_id) { chosen.put(to_id, priest_id) }
}

fn reword(edit db: State, filed: Filed, words: Words, today: Date) {
  // These keep the search for `update` short.
  claim if filed.is_saved_in(old db) { keeps_every_requests_earlier_dates(old db, db, today) }
  claim if filed.is_saved_in(old db) { keeps_the_words_on_record(old db, db, today) }

  reworded = filed.request.reworded(words, changes_from(db, filed, today))
  db.requests.put(filed.id, Private(filed.family_id, reworded))
}

export mutation stop(user: User, edit db: State, edit tx: Tx, seen: Seen<Standing>) {
  filed = standing_request(db, user, seen.value.id)
  seen.check_unchanged(Standing { id: filed.id, details: Details(filed.request) })
  _ = end(edit db, filed, dates.today(tx.now))
}

pub fn standing_request(db: State, user: User, id: Str) -> Filed {
  filed = access.request(db, user, id)
  if filed.request.stops is not none {
    fail calls.invalid("This request has already been stopped, or moved to another day.")
  }

  filed
}

// Returns the first date on which the request no longer stands.
fn end(edit db: State, filed: Filed, today: Date) -> Date {
  claim db.requests.differs_only_at((old db).requests, filed.id)
  claim db.requests.row(filed.id)?.owner == filed.family_id
  claim db.saved_request(filed.id) is some(it)
    and identical(it.schedule, filed.request.schedule)
    and it.stops == result
    and every date: Date { it.words_on(date) == filed.request.words_on(date) }

  stops = changes_from(db, filed, today)
  db.requests.put(filed.id, Private(filed.family_id, Request { ..filed.request, stops }))
  take_priests_off(edit db, filed.id, today)

  // The rules' proofs need this: a ceremony that keeps its priest comes before the request stops.
  prove every key: (Date, Text) {
    if key.1 == filed.id and db.bookings.row(key) is some(it) {
      key.0 < stops or (it.is_prayed and key.0 > today)
    }
  }

  stops
}

// The first date that a change or a stop can reach. That's today, unless today's ceremony has
// already been prayed, perhaps under the request that this one took over from.
pub fn changes_from(db: State, filed: Filed, today: Date) -> Date {
  claim result >= today and result >= filed.request.schedule.starts
  claim if db.bookings.row((today, filed.id))?.is_prayed == true { result > today }

  is_prayed = db.bookings.get((today, filed.id))?.is_prayed == true
  max(filed.request.schedule.starts, if is_prayed { dates.plus_days(today, 1) } else { today })
}

fn take_priests_off(edit db: State, request_id: Str, today: Date) {
  // They're taken off the ceremonies that they have yet to pray, and nobody else is.
  claim every key: (Date, Text) {
    was = (old db).bookings.row(key)
    is_dropped = key.1 == request_id and key.0 >= today and was?.is_prayed == false
    db.bookings.row(key) == if is_dropped { none } else { was }
  }

  db.release(db.bookings.all_with_key(it => it.request, request_id).keys(), today)
}

// ## For the proofs

// Each keeps its family and its schedule too. At most, it's stopped from today or later.
spec fn keeps_every_requests_earlier_dates(before: State, after: State, today: Date) -> Bool {
  every id: Text {
    if before.saved_request(id) is some(was) {
      after.requests.row(id)?.owner == before.requests.row(id)?.owner
        and after.saved_request(id) is some(now)
        and identical(now.schedule, was.schedule)
        and (identical(now.stops, was.stops)
          or (was.stops is none and now.stops is some(stops) and stops >= today))
    }
  }
}

spec fn keeps_the_words_on_record(before: State, after: State, today: Date) -> Bool {
  every id: Text {
    if before.saved_request(id) is some(was) and after.saved_request(id) is some(now) {
      every date: Date {
        if date < today or (date == today and before.bookings.row((today, id))?.is_prayed == true) {
          now.words_on(date) == was.words_on(date)
        }
      }
    }
  }
}

// One that takes over is standing, and has a calendar and no earlier dates.
spec fn adds_only_requests_to_come(before: State, after: State, today: Date) -> Bool {
  every id: Text {
    if before.requests.row(id) is none and after.saved_request(id) is some(added) {
      added.stops is none
        and added.schedule.starts >= today
        and after.calendars.row(added.schedule.calendar_id) is not none
    }
  }
}

// One that takes over has the changed request's regular priest, if that had one of its own. No
// other request's changes.
spec fn only_carries_over_its_regular_priest(
  before: State,
  after: State,
  changed_id: Text,
) -> Bool {
  every id: Text {
    is_added = before.requests.row(id) is none and after.requests.row(id) is not none
    if is_added and before.request_priests.row(changed_id) is some(priest_id) {
      after.request_priests.row(id) == priest_id
        and after.requests.row(id)?.owner == before.requests.row(changed_id)?.owner
        and before.saved_request(changed_id) is some(was)
        and was.stops is none
        and after.saved_request(changed_id)?.stops is not none
    } else {
      identical(after.request_priests.row(id), before.request_priests.row(id))
    }
  }
}
